import ./heaps { FewEpochs, SmallObject, has_plan, packed_heap, small_heap }
import ./snapshot { Snapshot, Tag }

fn floor_of(heap: Snapshot, max_age: Epoch) -> Int {
  find(work.tasks_for(heap, Policy { budget_bytes: 1, max_age }), max_age)
}

test "a floor holds the largest object, what's due, and what clashes" {
  expect floor_of(packed_heap([]), 3) == 0
  expect floor_of(packed_heap([(9, 1, 0), (2, 2, 0)]), 3) == 9
  expect floor_of(packed_heap([(4, 1, 1), (4, 2, 1), (3, 3, 1), (1, 4, 0)]), 3) == 6
  expect floor_of(packed_heap([(5, 1, 0), (4, 1, 0), (5, 2, 0), (3, 2, 0)]), 9) == 7
}

// Epoch 1 alone could do with 420,000 bytes, and the first two with 490,000 each. But both only fit
// if the 1000 is hurried in 400 of the pairs, and then each has 580,000.
test "a floor counts that a clash can't be settled to suit two epochs at once" {
  var rows = List<(Int, Tag, Int)>()
  for _ in 0..700 { rows.extend([(600, 1, 0), (1000, 1, 8), (400, 2, 8)]) }

  expect 579_000 <= floor_of(packed_heap(rows), 10) <= 580_000
}

test "no budget below a floor has a plan" (rows: List<SmallObject>, max_age: FewEpochs) {
  heap = small_heap(rows.first_items(5))
  floor = floor_of(heap, max_age)
  if floor > 1 {
    expect not has_plan(heap, Policy { budget_bytes: floor - 1, max_age })
  }
}
