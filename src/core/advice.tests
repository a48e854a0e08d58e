import random
import ./heaps { SmallObject, has_plan, keeps_rules, packed_heap, small_heap }
import ./snapshot { Epoch, Tag }

fn is_planned(heap: Snapshot, budget_bytes: Budget, max_age: Epoch) -> Bool {
  answer(heap, Policy { budget_bytes, max_age }) is :planned(_)
}

fn advice_for(heap: Snapshot, budget_bytes: Budget, max_age: Epoch) -> Advice {
  :infeasible(_, advice) =
    answer(heap, Policy { budget_bytes, max_age }) else panic("it was planned")

  advice
}

type SmallBudget = Int where 1 <= it <= 16
type FewEpochs = Int where 1 <= it <= 4

test "a small heap gets the planner's own answer, and its advised budget is exact" (
  rows: List<SmallObject>,
  budget_bytes: SmallBudget,
  max_age: FewEpochs,
) {
  (heap, policy) = (small_heap(rows.first_items(5)), Policy { budget_bytes, max_age })
  match answer(heap, policy) {
    :planned(plan) => expect planner.answer(heap, policy) == :planned(plan)
    :infeasible(report, advice) => {
      expect planner.answer(heap, policy) == :infeasible(report)
      expect advice.budget_bytes == advice.floor_bytes and advice.floor_bytes > budget_bytes
      expect is_planned(heap, advice.floor_bytes, max_age)
      expect not has_plan(heap.objects, Policy { budget_bytes: advice.floor_bytes - 1, max_age })
    }
  }
}

test "50,000 objects get one piece of advice whatever stopped them, and it works" {
  var rng = random.new(5)
  heap = packed_heap(List.filled_by(50_000, _ => {
    (16 * (1 + rng.below(64)), Tag(1 + rng.below(15)), rng.below(100))
  }))

  advice = advice_for(heap, 1, 100)
  advised = advice.budget_bytes else panic("no budget was found")
  expect advice.floor_bytes <= advised <= advice.floor_bytes + advice.floor_bytes / 100
  for budget_bytes in [2_000, 500_000, advice.floor_bytes - 1] {
    expect advice_for(heap, budget_bytes, 100).budget_bytes == advised
  }

  for extra in [0, 1, 15, 10_000] { expect is_planned(heap, advised + extra, 100) }
}

// With three objects to an epoch, it's partly luck which budgets the planner finds a plan for.
test "a budget that the planner gives up on gets a plan, if it's no less than the advised one" {
  var rng = random.new(3), rescued = 0
  for _ in 0..3 {
    heap = packed_heap(List.filled_by(60, i => (1_000 + rng.below(1_000), Tag(1 + i % 15), 0)))
    advised = advice_for(heap, 1, 20).budget_bytes else panic("no budget was found")
    for budget_bytes in advised..advised + 2 {
      policy = Policy { budget_bytes, max_age: 20 }
      :planned(plan) = answer(heap, policy) else panic("it wasn't planned")
      expect plan.policy == policy and keeps_rules(heap.objects, policy, plan.retags)
      if planner.answer(heap, policy) is :infeasible(_) { rescued += 1 }
    }
  }

  expect rescued > 0
}
