// Why the search may skip the epochs that it skips. It goes from late epochs to early ones, and all
// along it knows a bound: no schedule that keeps the tasks placed so far puts the next task any
// later. Each lemma here lowers that bound. At 0, the tasks placed so far lead nowhere.
//
// `placed` has an epoch for each task, or 0 if it has none yet.
import ./bounds { units_in }
import ./policy { Policy }
import ./schedule { Schedule, fits, load, moves_load }
import ./work { Task }

pub spec fn completes(tasks: [Task], policy: Policy, placed: [Int], epochs: [Int]) -> Bool {
  fits(tasks, policy, epochs)
    and placed.size == tasks.size
    and every i in 0..tasks.size { placed[i] == 0 or placed[i] == epochs[i] }
}

// No schedule that completes `placed` has the task `i` after the epoch `last`.
pub spec fn is_bounded(tasks: [Task], policy: Policy, placed: [Int], i: Int, last: Int) -> Bool {
  require 0 <= i < tasks.size

  every schedule: Schedule {
    if completes(tasks, policy, placed, schedule.epochs) { schedule.epochs[i] <= last }
  }
}

// Just the tasks in `path` are placed, and no later epoch is left to try for any of them.
pub spec fn is_frontier(tasks: [Task], policy: Policy, placed: [Int], path: [Int]) -> Bool {
  decreases path.size

  i = path.last() else return placed.all(epoch => epoch == 0)
  if not (0 <= i < tasks.size == placed.size) { return false }
  before = placed.with_item_at(i, 0)
  placed[i] >= 1
    and is_bounded(tasks, policy, before, i, placed[i])
    and is_frontier(tasks, policy, before, path[..path.size - 1])
}

// The bytes that are placed by the epoch `last`, or are yet to be placed and are due by then.
pub spec fn committed(tasks: [Task], placed: [Int], last: Int) -> Int {
  require placed.size == tasks.size

  range_list(0, tasks.size).sum(i => {
    epoch = if placed[i] == 0 { tasks[i].deadline } else { placed[i] }
    if epoch <= last { tasks[i].size } else { 0 }
  })
}

// If the task `next` can go nowhere, the task `i` can't stay where it is.
pub proof fn when_dead_end(tasks: [Task], policy: Policy, placed: [Int], i: Int, next: Int) {
  require 0 <= i < tasks.size == placed.size, 0 <= next < tasks.size
  require is_bounded(tasks, policy, placed.with_item_at(i, 0), i, placed[i])
  require is_bounded(tasks, policy, placed, next, 0)
  claim is_bounded(tasks, policy, placed.with_item_at(i, 0), i, placed[i] - 1)
}

pub proof fn when_full(tasks: [Task], policy: Policy, placed: [Int], i: Int, epoch: Int) {
  require 0 <= i < tasks.size == placed.size, placed[i] == 0, epoch >= 1
  require is_bounded(tasks, policy, placed, i, epoch)
  require load(tasks, placed, epoch) + tasks[i].size > policy.budget_bytes
  claim is_bounded(tasks, policy, placed, i, epoch - 1)

  prove every schedule: Schedule {
    if completes(tasks, policy, placed, schedule.epochs) { schedule.epochs[i] != epoch }
  } by {
    moves_load(tasks, placed, i, epoch, epoch)
    prove if schedule.epochs[i] == epoch {
      load(tasks, placed.with_item_at(i, epoch), epoch) <= load(tasks, schedule.epochs, epoch)
    }
  }
}

pub proof fn when_out_of_slack(tasks: [Task], policy: Policy, placed: [Int], i: Int, last: Int) {
  require 0 <= i < tasks.size == placed.size, placed[i] == 0, 1 <= last < tasks[i].deadline
  require is_bounded(tasks, policy, placed, i, last)
  require committed(tasks, placed, last) + tasks[i].size > last * policy.budget_bytes
  claim is_bounded(tasks, policy, placed, i, 0)

  prove every schedule: Schedule { not completes(tasks, policy, placed, schedule.epochs) } by {
    if completes(tasks, policy, placed, schedule.epochs) {
      moves_commitment(tasks, placed, i, schedule.epochs[i], last)
      bounds.budgets_add_up(tasks, policy, schedule.epochs, last, 1)
    }
  }
}

// A schedule with the task `i` after its twin would give one with the twin later, by a swap.
pub proof fn when_after_twin(tasks: [Task], policy: Policy, placed: [Int], i: Int, twin: Int) {
  require 0 <= i < tasks.size == placed.size, 0 <= twin < tasks.size
  require placed[i] == 0, placed[twin] >= 1
  require tasks[i] == tasks[twin], is_free(tasks, i), is_free(tasks, twin)
  require is_bounded(tasks, policy, placed.with_item_at(twin, 0), twin, placed[twin])
  claim is_bounded(tasks, policy, placed, i, placed[twin])

  prove every schedule: Schedule {
    if completes(tasks, policy, placed, schedule.epochs) { schedule.epochs[i] <= placed[twin] }
  } by {
    epochs = schedule.epochs
    halfway = epochs.with_item_at(i, epochs[twin])
    swapped = Schedule { epochs: halfway.with_item_at(twin, epochs[i]) }
    prove every epoch in 1..=policy.max_age {
      load(tasks, swapped.epochs, epoch) == load(tasks, epochs, epoch)
    } by {
      moves_load(tasks, epochs, i, epochs[twin], epoch)
    }

    // The twin's own bound applies to this schedule.
    prove completes(tasks, policy, placed.with_item_at(twin, 0), swapped.epochs)
  }
}

pub spec fn is_free(tasks: [Task], i: Int) -> Bool {
  require 0 <= i < tasks.size

  not tasks[i].clashes and not (i + 1 < tasks.size and tasks[i + 1].clashes)
}

// A schedule with the task `i` in `epoch` would give one with it in the next epoch, by exchanging
// all that's yet to be placed in the two.
pub proof fn when_mirrored(tasks: [Task], policy: Policy, placed: [Int], i: Int, epoch: Int) {
  require 0 <= i < tasks.size == placed.size, placed[i] == 0, 1 < epoch < policy.max_age
  require every task in tasks { task.deadline != epoch }
  require load(tasks, placed, epoch) == load(tasks, placed, epoch + 1)
  require is_bounded(tasks, policy, placed, i, epoch)
  claim is_bounded(tasks, policy, placed, i, epoch - 1)

  prove every schedule: Schedule {
    if completes(tasks, policy, placed, schedule.epochs) { schedule.epochs[i] != epoch }
  } by {
    mirror = Schedule { epochs: mirrored(placed, schedule.epochs, epoch) }
    prove every other in 1..=policy.max_age {
      load(tasks, mirror.epochs, other) <= policy.budget_bytes
    } by {
      prove load(tasks, mirror.epochs, other) - load(tasks, placed, other)
        == load(tasks, schedule.epochs, exchanged(other, epoch))
          - load(tasks, placed, exchanged(other, epoch))
    }

    prove completes(tasks, policy, placed, mirror.epochs)
  }
}

spec fn exchanged(epoch: Int, first: Int) -> Int {
  if epoch == first { first + 1 } else if epoch == first + 1 { first } else { epoch }
}

spec fn mirrored(placed: [Int], epochs: [Int], first: Int) -> [Int] {
  require placed.size == epochs.size

  range_list(0, epochs.size)
    .map(i => if placed[i] == 0 { exchanged(epochs[i], first) } else { epochs[i] })
}

pub proof fn moves_commitment(tasks: [Task], placed: [Int], i: Int, to: Int, last: Int) {
  require 0 <= i < tasks.size == placed.size, placed[i] == 0, 1 <= to <= tasks[i].deadline
  claim committed(tasks, placed.with_item_at(i, to), last)
    == committed(tasks, placed, last)
      + if to <= last < tasks[i].deadline { tasks[i].size } else { 0 }
}
