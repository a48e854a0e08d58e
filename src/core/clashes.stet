// Choosing which of the adjacent objects that share a tag are retagged in the first epoch.
import ./snapshot { Epoch }
import ./work { Task, has_clash }

// What a choice costs. The fields are compared in this order.
data Cost is Ordered { added_by_focus: Int = 0, added_to_first: Int = 0, epochs_early: Int = 0 }

fn Cost.with_hurried(self, task: Task, focus: Epoch) -> Cost {
  Cost {
    added_by_focus: @added_by_focus + if task.deadline > focus { task.size } else { 0 },
    added_to_first: @added_to_first + if task.deadline > 1 { task.size } else { 0 },
    epochs_early: @epochs_early + task.deadline - 1,
  }
}

// Returns the tasks with their clashes settled, by making one of each pair due in epoch 1. No other
// choice leaves fewer bytes due by the epoch `focus`.
pub fn settle(tasks: [Task], focus: Epoch) -> List<Task> {
  // The least cost of the tasks so far, if the last is hurried and if it isn't.
  var if_hurried = Cost {}, if_not = Cost {}, is_better_hurried = List<Bool>()
  for task in tasks {
    best = if if_hurried < if_not { if_hurried } else { if_not }
    if_not = if task.clashes { if_hurried } else { best }
    if_hurried = best.with_hurried(task, focus)
    is_better_hurried.push(if_hurried < if_not)
  }

  var settled = copy tasks, is_needed = false
  for i in reverse 0..tasks.size {
    is_hurried = is_needed or is_better_hurried[i]
    is_needed = tasks[i].clashes and not is_hurried
    settled[i] = settled_task(tasks[i], is_hurried)
  }

  settled
}

// Returns the tasks with their clashes settled as they are in `epochs`.
pub fn settle_as(tasks: [Task], epochs: [Epoch]) -> List<Task> {
  List.filled_by(tasks.size, i => settled_task(tasks[i], epochs[i] == 1 and has_clash(tasks, i)))
}

fn settled_task(task: Task, is_hurried: Bool) -> Task {
  Task { size: task.size, deadline: if is_hurried { 1 } else { task.deadline } }
}
