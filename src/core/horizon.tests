import ./heaps { SmallObject, small_heap }

// The three small tasks can't share two epochs, but the search first tries the others everywhere.
test "eight tasks with thousands of epochs take few steps" {
  tasks = List.filled_by(5, i => Task { size: 99 - i, deadline: 10_000 - 1_000 * i })
    + List.filled(3, Task { size: 60, deadline: 2 })

  policy = Policy { budget_bytes: 100, max_age: 10_000 }
  expect search.run(tasks, policy, 1_000_000) is :gave_up
  expect run(tasks, policy, 1_000_000) is :impossible
}

type SmallBudget = Int where 5 <= it <= 16

test "it finds epochs just when the plain search does" (
  rows: List<SmallObject>,
  budget_bytes: SmallBudget,
) {
  policy = Policy { budget_bytes, max_age: each(5, 9) }
  tasks = work.tasks_for(small_heap(rows.first_items(6)), policy)
  expect (run(tasks, policy, search.usual_max_steps) is :found(_))
    == (search.run(tasks, policy, search.usual_max_steps) is :found(_))
}
