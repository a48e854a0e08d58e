import ./heaps { SmallObject, keeps_rules, packed_heap, small_heap }

const policy = Policy { budget_bytes: 10, max_age: 3 }

test "a proposal is refused if it's late, over budget, or leaves a clash or a tag 0" {
  heap = packed_heap([(4, 1, 0), (4, 1, 0), (6, 2, 1), (1, 0, 0)])
  expect Plan(heap, policy, [1, 2, 2, 1]) is some(plan) and plan.peak_bytes() == 10
  expect Plan(heap, policy, [1, 2, 3, 1]) is none
  expect Plan(heap, policy, [1, 2, 1, 1]) is none
  expect Plan(heap, policy, [3, 2, 2, 1]) is none
  expect Plan(heap, policy, [1, 2, 2, 3]) is none
}

type SmallEpoch = Int where 1 <= it <= 4

test "a proposal is accepted just when the model accepts it" (
  rows: List<(SmallObject, SmallEpoch)>,
) {
  few = rows.first_items(4)
  heap = small_heap(few.map(row => row.0))
  epochs: List<Epoch> = few.map(row => row.1)
  retags = with_new_tags(heap.unpinned, epochs)
  is_valid = epochs.all(epoch => epoch <= 3) and keeps_rules(heap.unpinned, policy, retags)
  expect (Plan(heap, policy, epochs) is not none) == is_valid
}

test "tags go round from 15 to 1, and skip the neighbors' tags" {
  heap = packed_heap([(1, 14, 0), (1, 15, 0), (1, 2, 0)])
  expect with_new_tags(heap.unpinned, [1, 2, 3]).map(retag => retag.tag) == [1, 3, 4]
}
