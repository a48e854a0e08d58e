// Choosing which of the adjacent objects that share a tag are retagged in the first epoch.
import ./bounds { units_due, units_in }
import ./policy { Epoch, Policy }
import ./schedule { Schedule, are_in_budget, are_in_time, fits, load, meets_deadlines }
import ./work { Task, has_clash }

// What a choice costs. The fields are compared in this order.
data Cost is Ordered { added_by_focus: Int = 0, added_to_first: Int = 0, epochs_early: Int = 0 }

fn Cost.with_hurried(self, task: Task, focus: Epoch) -> Cost {
  Cost {
    added_by_focus: @added_by_focus + if task.deadline > focus { task.size } else { 0 },
    added_to_first: @added_to_first + if task.deadline > 1 { task.size } else { 0 },
    epochs_early: @epochs_early + task.deadline - 1,
  }
}

// Returns the tasks with their clashes settled, by making one of each pair due in epoch 1. No other
// choice leaves fewer bytes due by the epoch `focus`.
pub fn settle(tasks: [Task], focus: Epoch) -> List<Task> {
  claim are_settled(result, tasks)
  claim every schedule: Schedule {
    if meets_deadlines(tasks, schedule.epochs) {
      units_due(result, focus, 1) <= units_in(tasks, schedule.epochs, 1, focus, 1)
    }
  } by {
    least_due_is_least(tasks, schedule.epochs, focus)
  }

  // The least cost of the tasks so far, if the last is hurried and if it isn't.
  var if_hurried = Cost {}, if_not = Cost {}, is_better_hurried = List<Bool>()
  for at, task in tasks {
    invariant if_hurried.added_by_focus == least_added(tasks[..at], focus, true)
    invariant if_not.added_by_focus == least_added(tasks[..at], focus, false)
    invariant is_better_hurried.size == at
    invariant every i in 0..at {
      least_added(tasks[..i + 1], focus, is_better_hurried[i]) == best_added(tasks[..i + 1], focus)
    }

    invariant every i in 0..at {
      if is_better_hurried[i] { tasks[i].clashes }
    }

    best = if if_hurried < if_not { if_hurried } else { if_not }
    if_not = if task.clashes { if_hurried } else { best }
    if_hurried = best.with_hurried(task, focus)
    is_better_hurried.push(if_hurried < if_not)
  }

  var settled = copy tasks, is_needed = false
  for i in reverse 0..tasks.size {
    invariant if is_needed { i < tasks.size and tasks[i].clashes }
    invariant if i < tasks.size and tasks[i].clashes { is_needed or settled[i].deadline == 1 }
    invariant units_due(settled[i..], focus, 1)
        - units_due(tasks[i..], focus, 1)
        + (if is_needed {
          least_added(tasks[..i], focus, true)
        } else {
          best_added(tasks[..i], focus)
        })
      == best_added(tasks, focus)

    is_hurried = is_needed or is_better_hurried[i]
    is_needed = tasks[i].clashes and not is_hurried
    settled[i] = settled_task(tasks[i], is_hurried)
  }

  settled
}

// One of each pair that clashes is now due in epoch 1, and nothing else has changed.
pub spec fn are_settled(settled: [Task], tasks: [Task]) -> Bool {
  settled.size == tasks.size
    and (every i in 0..tasks.size { is_settled(settled, tasks, i) })
    and every i in 1..tasks.size {
      if tasks[i].clashes { settled[i - 1].deadline == 1 or settled[i].deadline == 1 }
    }
}

pub spec fn is_settled(settled: [Task], tasks: [Task], i: Int) -> Bool {
  require 0 <= i < tasks.size == settled.size

  settled[i].size == tasks[i].size
    and (settled[i].deadline == tasks[i].deadline
      or (settled[i].deadline == 1
        and (tasks[i].clashes or (i + 1 < tasks.size and tasks[i + 1].clashes))))
}

// Returns the tasks with their clashes settled as they are in `epochs`.
pub fn settle_as(tasks: [Task], epochs: [Epoch]) -> List<Task> {
  proved require meets_deadlines(tasks, epochs)
  claim are_settled(result, tasks)
  claim every i in 0..tasks.size { epochs[i] <= result[i].deadline }

  List.filled_by(tasks.size, i => settled_task(tasks[i], epochs[i] == 1 and has_clash(tasks, i)))
}

// Returns the tasks with their clashes settled by hurrying those that are proposed. If neither of a
// pair is, the second goes.
pub fn settle_like(tasks: [Task], is_proposed: [Bool]) -> List<Task> {
  require is_proposed.size == tasks.size
  claim are_settled(result, tasks)

  List.filled_by(tasks.size, i => {
    is_needed = i > 0 and tasks[i].clashes and not is_proposed[i - 1]
    settled_task(tasks[i], is_needed or (is_proposed[i] and has_clash(tasks, i)))
  })
}

fn settled_task(task: Task, is_hurried: Bool) -> Task {
  Task { size: task.size, deadline: if is_hurried { 1 } else { task.deadline } }
}

// The fewest bytes that settling the clashes can add to those due by `focus`, given whether the
// last task is hurried.
spec fn least_added(tasks: [Task], focus: Epoch, is_hurried: Bool) -> Int {
  task = tasks.last() else return 0
  rest = tasks[..tasks.size - 1]
  best = min(least_added(rest, focus, true), least_added(rest, focus, false))
  if is_hurried {
    return best + if task.deadline > focus { task.size } else { 0 }
  }

  if task.clashes { least_added(rest, focus, true) } else { best }
}

spec fn best_added(tasks: [Task], focus: Epoch) -> Int {
  min(least_added(tasks, focus, true), least_added(tasks, focus, false))
}

proof fn least_due_is_least(tasks: [Task], epochs: [Int], focus: Epoch) {
  require meets_deadlines(tasks, epochs)
  claim units_due(tasks, focus, 1) + least_added(tasks, focus, epochs.last() == 1)
    <= units_in(tasks, epochs, 1, focus, 1)

  if tasks.size > 0 {
    last = tasks.size - 1
    least_due_is_least(tasks[..last], epochs[..last], focus)
  }
}

// Settling leaves the sizes alone, and only makes deadlines sooner.
pub proof fn settled_fit(tasks: [Task], settled: [Task], policy: Policy, epochs: [Int]) {
  require are_settled(settled, tasks), epochs.size == tasks.size
  require every task in tasks { task.deadline <= policy.max_age }
  claim are_in_budget(settled, policy, epochs) == are_in_budget(tasks, policy, epochs)
  claim if are_in_time(settled, policy, epochs) and are_in_budget(settled, policy, epochs) {
    fits(tasks, policy, epochs)
  }

  prove every epoch in 1..=policy.max_age {
    load(tasks, epochs, epoch) == load(settled, epochs, epoch)
  }
}
