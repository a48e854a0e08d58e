import random

fn loads_of(tasks: [Task], policy: Policy, epochs: [Epoch]) -> List<Int> {
  var loads = List.filled(policy.max_age, 0)
  for i, task in tasks { loads[epochs[i] - 1] += task.size }
  loads
}

fn spread_loads(tasks: [Task], policy: Policy) -> List<Int> {
  packed = pack(tasks, policy)
  expect packed.left_over.is_empty()
  var epochs = copy packed.epochs
  spread(tasks, policy, edit epochs)
  for i, task in tasks { expect epochs[i] <= task.deadline }
  loads_of(tasks, policy, epochs)
}

test "a task that can wait leaves the early epochs to one that can't" {
  tasks = [Task { size: 9, deadline: 2 }, Task { size: 2, deadline: 1 }]
  expect pack(tasks, Policy { budget_bytes: 10, max_age: 2 })
    == Packing { epochs: [2, 1], left_over: [] }
}

test "the tasks that find no room are named" {
  tasks = [5, 6, 4, 6].map(size => Task { size, deadline: 2 })
  expect pack(tasks, Policy { budget_bytes: 10, max_age: 3 }).left_over == [0]
}

test "work is spread evenly, even after a heavy first epoch" {
  tasks = List.filled(9, Task { size: 10, deadline: 4 }) + [Task { size: 500, deadline: 1 }]
  expect spread_loads(tasks, Policy { budget_bytes: 1000, max_age: 4 }) == [500, 30, 30, 30]
}

test "the busiest epoch of a mixed heap is within 1% of the least that it could be" {
  var rng = random.new(1)
  policy = Policy { budget_bytes: each(1_500_000, 1 << 40), max_age: 20 }
  soonest = each(1, 10, 20)
  tasks = List.filled_by(5_000, _ => Task {
    size: 16 << rng.below(11),
    deadline: soonest + rng.below(21 - soonest),
  })

  // By each epoch, all that's due has been shared among that many epochs.
  var least = 0
  for epoch in 1..=20 {
    least =
      max(least, tasks.sum(task => if task.deadline <= epoch { task.size } else { 0 }) / epoch)
  }

  expect spread_loads(tasks, policy).all(load => load <= least + least / 100)
}
