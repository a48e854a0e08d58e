import ./heaps { FewEpochs, SmallObject, SmallSize, has_plan, small_heap, spaced_heap }

// Returns whether the budget is ruled out for 10 epochs of objects of 64 bytes, and some odd ones.
fn is_ruled_out(usual_count: Int, odd: [Int], budget_bytes: Int) -> Bool {
  policy = Policy { budget_bytes, max_age: 10 }
  heap = spaced_heap(List.filled(usual_count, (64, 0)) + odd.map(size => (size, 0)))
  rules_out(work.tasks_for(heap, policy), policy, 64)
}

test "a budget is ruled out until there's a place for each object" {
  (usual_count, odd, least) = each(
    (31, [24][..], 4 * 64),
    (30, [24][..], 3 * 64 + 24),
    (28, [150][..], 3 * 64 + 22),
    (29, [32, 32, 32][..], 3 * 64 + 32),
  )

  expect is_ruled_out(usual_count, odd, least - 1) and not is_ruled_out(usual_count, odd, least)
}

type SmallBudget = Int where 1 <= it <= 20

test "no budget that's ruled out has a plan" (
  rows: List<SmallObject>,
  budget_bytes: SmallBudget,
  max_age: FewEpochs,
  usual_size: SmallSize,
) {
  (heap, policy) = (small_heap(rows.first_items(5)), Policy { budget_bytes, max_age })
  if rules_out(work.tasks_for(heap, policy), policy, usual_size) {
    expect not has_plan(heap, policy)
  }
}
