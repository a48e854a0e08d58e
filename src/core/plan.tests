import ./heaps { SmallObject, heap_of, keeps_rules, packed_heap, small_heap, small_pinned_heap }

const small_policy = Policy { budget_bytes: 10, max_age: 3 }

test "a proposal is refused if it's late, over budget, or leaves a clash or a tag 0" {
  heap = packed_heap([(4, 1, 0), (4, 1, 0), (6, 2, 1), (1, 0, 0)])
  expect Plan(heap, small_policy, [1, 2, 2, 1]) is some(plan) and plan.peak_bytes() == 10
  expect Plan(heap, small_policy, [1, 2, 3, 1]) is none
  expect Plan(heap, small_policy, [1, 2, 1, 1]) is none
  expect Plan(heap, small_policy, [3, 2, 2, 1]) is none
  expect Plan(heap, small_policy, [1, 2, 2, 3]) is none
}

type SmallEpoch = Int where 1 <= it <= 4

test "a proposal is accepted just when the model accepts it" (
  rows: List<(SmallObject, SmallEpoch)>,
) {
  few = rows.first_items(4)
  heap = small_heap(few.map(row => row.0))
  epochs: List<Epoch> = few.map(row => row.1)
  retags = with_new_tags(heap, epochs)
  is_valid = epochs.all(epoch => epoch <= 3) and keeps_rules(heap, small_policy, retags)
  expect (Plan(heap, small_policy, epochs) is not none) == is_valid
}

test "tags go round from 15 to 1, and skip the neighbors' tags" {
  heap = packed_heap([(1, 14, 0), (1, 15, 0), (1, 2, 0)])
  expect with_new_tags(heap, [1, 2, 3]).map(retag => retag.tag) == [1, 3, 4]
}

test "with pinned objects too, a proposal is accepted just when the model accepts it" (
  rows: List<(SmallObject, Bool)>,
  choices: [SmallEpoch; 5],
) {
  heap = small_pinned_heap(rows.first_items(5)) else return
  epochs: List<Epoch> = choices[..heap.unpinned.size].map(epoch => Epoch(min(epoch, 3)))
  expect (Plan(heap, small_policy, epochs) is not none)
    == keeps_rules(heap, small_policy, with_new_tags(heap, epochs))
}

test "a new tag skips a pinned neighbor's, even across a gap, and not the tags beyond it" {
  gap: u64 = each(0, 1)
  heap = heap_of([
    (0, 8, 6, 0, false),
    (8, 16 - gap, 4, 0, true),
    (16, 24, 3, 0, false),
    (24 + gap, 32, 5, 0, true),
    (32, 40, 6, 0, false),
  ])

  expect with_new_tags(heap, [1, 1, 1]).map(retag => retag.tag) == [7, 6, 7]
}
