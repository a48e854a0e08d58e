import ./heaps { SmallObject, small_heap }
import ./policy { Policy }
import ./work

fn due_by(tasks: [Task], epoch: Int) -> Int {
  tasks.sum(task => if task.deadline <= epoch { task.size } else { 0 })
}

fn leaves_no_clash(tasks: [Task], settled: [Task]) -> Bool {
  for i, task in tasks {
    if task.clashes and settled[i - 1].deadline > 1 and settled[i].deadline > 1 { return false }
  }

  true
}

test "the ends of a run go first if they're lighter than its middle" {
  (middle, deadlines) = each((3, [5, 1, 5]), (5, [1, 5, 1]))
  tasks = [
    Task { size: 2, deadline: 5 },
    Task { size: middle, deadline: 5, clashes: true },
    Task { size: 2, deadline: 5, clashes: true },
  ]

  expect settle(tasks, 1).map(task => task.deadline) == deadlines
}

test "no other choice leaves fewer bytes due" (rows: List<SmallObject>) {
  focus = each(1, 3)
  tasks = work.tasks_for(small_heap(rows.first_items(8)), Policy { budget_bytes: 1, max_age: 5 })
  settled = settle(tasks, focus)
  expect leaves_no_clash(tasks, settled)
  for i, task in tasks {
    expect settled[i].deadline == 1 or settled[i].deadline == task.deadline
  }

  for choice in 0..(1 << tasks.size) {
    other = List.filled_by(tasks.size, i => settled_task(tasks[i], (choice >> i) % 2 == 1))
    if leaves_no_clash(tasks, other) { expect due_by(settled, focus) <= due_by(other, focus) }
  }
}
