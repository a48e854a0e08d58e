import random
import ./heaps { SmallObject, has_plan, keeps_rules, small_heap }
import ./plan { Plan }

// These heaps have just enough room in all, or very nearly, which is where a search has work to do.
test "the search finds a plan just when trying everything does" {
  var rng = random.new(3), found = 0, impossible = 0
  for _ in 0..1_500 {
    rows = List.filled_by(6, _ => SmallObject {
      size: 2 + rng.below(4),
      tag: 1 + rng.below(3),
      age: rng.below(5) / 4 + rng.below(9) / 8,
      follows_gap: rng.below(2) == 0,
    })

    heap = small_heap(rows)
    policy = Policy { budget_bytes: rows.sum(row => row.size) / 3 + rng.below(3), max_age: 3 }
    match run(work.tasks_for(heap, policy), policy, usual_max_steps) {
      :found(epochs) => {
        expect Plan(heap, policy, epochs) is some(plan) and keeps_rules(heap, policy, plan.retags)
        found += 1
      }
      :impossible => {
        expect not has_plan(heap, policy)
        impossible += 1
      }
      :gave_up => panic("six objects take few steps")
    }
  }

  expect found > 300 and impossible > 300
}

test "it fills every epoch to the byte, when the tasks were cut from full epochs" {
  var rng = random.new(each(0..20)), tasks = List<Task>()
  for epoch in 1..=6 {
    (a, b) = (200 + rng.below(200), 200 + rng.below(200))
    for size in [a, b, 1000 - a - b] {
      tasks.push(Task { size, deadline: epoch + rng.below(7 - epoch) })
    }
  }

  expect run(tasks, Policy { budget_bytes: 1000, max_age: 6 }, usual_max_steps) is :found(_)
}
