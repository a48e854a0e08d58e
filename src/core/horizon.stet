// A search that leaves out the epochs that a few tasks can't need. The plain one steps through
// them all, so with thousands of epochs it may give up on just eight tasks.
import ./policy { Policy }
import ./schedule { Schedule, fits, load, none_fits }
import ./search { Outcome }
import ./work { Task }

// Searches only as many epochs as there are tasks, which is enough for each to have its own.
pub fn run(tasks: [Task], policy: Policy, max_steps: Int) -> Outcome {
  proved require every task in tasks { task.deadline <= policy.max_age }
  claim if result is :impossible { none_fits(tasks, policy) }
  claim if result is :found(epochs) { fits(tasks, policy, epochs) }
  claim if result is :gave_up { max_steps < Int.max_value() }

  sooner = tasks.map(task => Task { ..task, deadline: min(task.deadline, tasks.size) })
  prove every epochs: List<Int> {
    if epochs.size == tasks.size {
      every epoch in 1..=policy.max_age {
        load(sooner, epochs, epoch) == load(tasks, epochs, epoch)
      }
    }
  }

  prove every schedule: Schedule {
    if fits(tasks, policy, schedule.epochs) { not none_fits(sooner, policy) }
  } by {
    fits_sooner(tasks, sooner, policy, schedule.epochs, tasks.size)
  }

  search.run(sooner, policy, max_steps)
}

// Only the first `count` tasks may still be past the horizon. Each can move to an empty epoch.
proof fn fits_sooner(tasks: [Task], sooner: [Task], policy: Policy, epochs: [Int], count: Int) {
  require fits(tasks, policy, epochs), 0 <= count <= tasks.size == sooner.size
  require every i, task in tasks {
    sooner[i].size == task.size
      and sooner[i].clashes == task.clashes
      and sooner[i].deadline == min(task.deadline, tasks.size)
  }

  require every i in count..tasks.size { epochs[i] <= tasks.size }
  claim not none_fits(sooner, policy)
  decreases count

  if count == 0 {
    prove every epoch in 1..=policy.max_age {
      load(sooner, epochs, epoch) == load(tasks, epochs, epoch)
    }
  } else if epochs[count - 1] <= tasks.size {
    fits_sooner(tasks, sooner, policy, epochs, count - 1)
  } else {
    i = count - 1
    empty = first_empty(epochs, 1)

    // The other tasks are too few to fill every epoch up to the horizon.
    pigeonhole(range_list(1, empty), epoch => epoch, epochs.without(i))
    schedule.moves_load(tasks, epochs, i, empty, epochs[i])
    moved = epochs.with_item_at(i, empty)
    fits_sooner(tasks, sooner, policy, moved, count - 1)
  }
}

// The first epoch, from `from` on, that no task is in. It looks no further than there are tasks.
spec fn first_empty(epochs: [Int], from: Int) -> Int {
  claim result >= from
    and every epoch in from..result { epochs.has(epoch) and epoch <= epochs.size }
  claim result > epochs.size or not epochs.has(result)
  decreases epochs.size + 1 - from

  if from > epochs.size or not epochs.has(from) { from } else { first_empty(epochs, from + 1) }
}
