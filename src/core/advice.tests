import random
import ./heaps {
  FewEpochs, SmallObject, has_plan, heap_of, keeps_rules, packed_heap, small_heap,
  small_pinned_heap, spaced_heap,
}
import ./snapshot { Object, Tag }

fn is_planned(heap: Snapshot, budget_bytes: Budget, max_age: Epoch) -> Bool {
  answer(heap, Goal { budget_bytes, max_age }) is :planned(_, _)
}

fn advice_for(heap: Snapshot, budget_bytes: Budget, max_age: Epoch) -> Advice {
  :infeasible(_, advice) = answer(heap, Goal { budget_bytes, max_age }) else panic("it was planned")

  advice
}

type SmallBudget = Int where 1 <= it <= 16

test "a small heap gets the planner's own verdict, and its advised budget is exact" (
  rows: List<SmallObject>,
  budget_bytes: SmallBudget,
  max_age: FewEpochs,
) {
  (heap, policy) = (small_heap(rows.first_items(5)), Policy { budget_bytes, max_age })
  match answer(heap, Goal { budget_bytes, max_age }) {
    :planned(plan, _) => expect planner.decide(heap, policy) == :planned(plan)
    :infeasible(report, advice) => {
      expect planner.decide(heap, policy) == :infeasible(report)
      expect advice.budget_bytes == advice.floor_bytes and advice.floor_bytes > budget_bytes
      expect is_planned(heap, advice.floor_bytes, max_age)
      expect not has_plan(heap, Policy { budget_bytes: advice.floor_bytes - 1, max_age })
    }
  }
}

test "50,000 objects get one piece of advice whatever stopped them, and it works" {
  var rng = random.new(5)
  heap = packed_heap(List.filled_by(50_000, _ => {
    (16 * (1 + rng.below(64)), Tag(1 + rng.below(15)), rng.below(100))
  }))

  advice = advice_for(heap, 1, 100)
  advised = advice.budget_bytes else panic("no budget was found")
  expect advice.floor_bytes <= advised <= advice.floor_bytes + advice.floor_bytes / 100
  for budget_bytes in [2_000, 500_000, advice.floor_bytes - 1] {
    expect advice_for(heap, budget_bytes, 100).budget_bytes == advised
  }

  for extra in [0, 1, 15, 10_000] { expect is_planned(heap, advised + extra, 100) }

  expect answer(heap, Goal { budget_bytes: none, max_age: 100 }) is :planned(plan, floor_bytes)
    and plan.peak_bytes() == advised
    and floor_bytes == advice.floor_bytes
}

// With three objects to an epoch, it's partly luck which budgets the planner finds a plan for.
test "a budget that the planner gives up on gets a plan, if it's no less than the advised one" {
  set_time_limit(2m)
  var rng = random.new(3), rescued = 0
  for _ in 0..3 {
    heap = packed_heap(List.filled_by(60, i => (1_000 + rng.below(1_000), Tag(1 + i % 15), 0)))
    advised = advice_for(heap, 1, 20).budget_bytes else panic("no budget was found")
    for budget_bytes in advised..advised + 2 {
      policy = Policy { budget_bytes, max_age: 20 }
      :planned(plan, none) =
        answer(heap, Goal { budget_bytes, max_age: 20 }) else panic("it wasn't planned")
      expect plan.policy == policy and keeps_rules(heap, policy, plan.retags)
      if planner.decide(heap, policy) is :infeasible(_) { rescued += 1 }
    }
  }

  expect rescued > 0
}

test "a max_age is advised only if the budget holds each object" {
  heap = heap_of([(0, 60, 1, 0, false), (100, 160, 1, 0, false), (200, 260, 1, 0, false)])
  expect advice_for(heap, 50, 2) == Advice { budget_bytes: 120, floor_bytes: 120 }
  expect advice_for(heap, 100, 2) == Advice { budget_bytes: 120, floor_bytes: 120, max_age: 3 }
}

test "no max_age helps with clashes and tags of 0" {
  heap = heap_of([(0, 40, 5, 0, false), (40, 90, 5, 0, false), (200, 230, 0, 0, false)])
  expect answer(heap, Goal { budget_bytes: 60, max_age: 4 })
    is :infeasible(Report { reason: :clashes, epoch: 1, .. }, _)

  expect advice_for(heap, 60, 4) == Advice { budget_bytes: 70, floor_bytes: 70 }
}

test "the advised max_age gets past the objects' ages, up to 10,000" {
  (age, max_age) = each((9, some(Epoch(12))), (9_997, some(Epoch(10_000))), (9_998, none))
  heap = heap_of([(0, 40, 1, age, false), (100, 140, 1, age, false), (200, 240, 1, age, false)])
  expect answer(heap, Goal { budget_bytes: 40, max_age: 4 })
    is :infeasible(Report { reason: :too_much_due, epoch: 1, .. }, _)

  expect advice_for(heap, 40, 4) == Advice { budget_bytes: 120, floor_bytes: 120, max_age }
  expect advice_for(heap, 39, 10_000).max_age is none
}

// Ages are 4 at most, so by a max_age of 8 each of four objects could have its own epoch.
test "a small heap's advised max_age is the least that has a plan" (
  rows: List<SmallObject>,
  budget_bytes: SmallBudget,
  max_age: FewEpochs,
) {
  heap = small_heap(rows.first_items(4))
  :infeasible(_, advice) = answer(heap, Goal { budget_bytes, max_age }) else return
  higher = List.filled_by(8 - max_age, i => Epoch(max_age + 1 + i))
  expect advice.max_age
    == higher.first_where(age => has_plan(heap, Policy { budget_bytes, max_age: age }))

  if advice.max_age is some(age) { expect is_planned(heap, budget_bytes, age) }
}

test "a large heap's advised max_age gets a plan, and the one before it doesn't" {
  var rng = random.new(6)
  old_percent = each(0, 55)
  heap = packed_heap(List.filled_by(20_000, _ => {
    age = if rng.below(100) < old_percent { 88 } else { 0 }
    (16 * (1 + rng.below(64)), Tag(1 + rng.below(15)), age)
  }))

  budget_bytes = advice_for(heap, 1, 100).budget_bytes else panic("no budget was found")
  max_age = advice_for(heap, budget_bytes, 5).max_age else panic("no max_age was found")
  expect max_age <= 100 and is_planned(heap, budget_bytes, max_age)
  expect not is_planned(heap, budget_bytes, max_age - 1)
}

test "with pinned objects, a small heap gets a plan if there is one, and else exact advice" {
  var rng = random.new(8), planned = 0, clashing = 0, aged = 0
  for _ in 0..2_000 {
    rows = List.filled_by(6, i => {
      object = SmallObject {
        size: 1 + rng.below(9),
        tag: 1 + rng.below(3),
        age: rng.below(3),
        follows_gap: rng.below(4) == 0,
      }

      (object, i % 3 == 1 or rng.below(5) == 0)
    })

    heap = small_pinned_heap(rows) else continue
    policy = Policy { budget_bytes: 5 + rng.below(10), max_age: 2 + rng.below(3) }
    match answer(heap, Goal { budget_bytes: policy.budget_bytes, max_age: policy.max_age }) {
      :planned(plan, _) => {
        expect keeps_rules(heap, policy, plan.retags)
        planned += 1
      }
      :infeasible(report, advice) => {
        expect report.is_certain and report.objects.all(object => not object.is_pinned)
        expect advice.budget_bytes == advice.floor_bytes
          and advice.floor_bytes > policy.budget_bytes
        expect is_planned(heap, advice.floor_bytes, policy.max_age)
        expect not has_plan(heap, Policy { ..policy, budget_bytes: advice.floor_bytes - 1 })
        if report.reason is :clashes { clashing += 1 }
        if advice.max_age is some(max_age) {
          expect is_planned(heap, policy.budget_bytes, max_age)
          expect not has_plan(heap, Policy { ..policy, max_age: max_age - 1 })
          aged += 1
        }
      }
    }
  }

  expect planned > 100 and clashing > 100 and aged > 20
}

test "a large heap's advice works, and is within 1%, when many objects clash with pinned ones" {
  var rng = random.new(9), objects = List<Object>(), start: u64 = 0
  for i in 0..30_000 {
    end = start + u64(16 * (1 + rng.below(64)))
    objects.push(Object {
      start,
      end,
      tag: 1 + rng.below(15),
      age: rng.below(100),
      is_pinned: i % 3 == 0,
    })

    start = end
  }

  (heap, max_age) = (Snapshot(objects), each(10, 120))
  advice = advice_for(heap, 1, max_age)
  advised = advice.budget_bytes else panic("no budget was found")
  expect advised <= advice.floor_bytes + advice.floor_bytes / 100
  expect is_planned(heap, advised, max_age)
  older = advice_for(heap, advised, 2).max_age else panic("no max_age was found")
  expect older <= max_age and is_planned(heap, advised, older)
}

// Returns the floor and the peak of the plan for the least budget.
fn least_for(heap: Snapshot, max_age: Epoch) -> (Int, Int) {
  :planned(plan, some(floor_bytes)) =
    answer(heap, Goal { budget_bytes: none, max_age }) else panic("it wasn't planned")

  (floor_bytes, plan.peak_bytes())
}

test "a floor that takes another way of settling a clash is the least budget" {
  set_time_limit(2m)
  sizes = [
    1083, 3560, 1842, 2781, 3599, 3843, 4064, 3971, 3925, 2060, 2814, 4033, 2882, 3818, 3101, 3120,
    3922, 3610, 2745, 3587, 2827, 4072, 4017, 3613, 3578, 4049, 3155, 3917, 2846, 3062, 3325, 3823,
  ]

  ages = [
    11, 8, 26, 15, 7, 24, 9, 13, 0, 25, 10, 6, 10, 23, 21, 12,
    19, 2, 28, 5, 13, 4, 14, 17, 23, 19, 3, 0, 22, 1, 0, 20,
  ]

  heap = Snapshot(List.filled_by(32, i => {
    start = u64(if i < 3 { sizes[..i].sum() } else { 10_000 * i })
    Object { start, end: start + u64(sizes[i]), tag: 3, age: ages[i] }
  }))

  expect least_for(heap, 30) == (4072, 4072)
  expect is_planned(heap, 4700, 30) and is_planned(heap, 4804, 30)
  expect answer(heap, Goal { budget_bytes: 4071, max_age: 30 })
      is :infeasible(Report { reason: :too_large, .. }, advice)
    and advice == Advice { budget_bytes: 4072, floor_bytes: 4072 }
}

test "a floor that takes a long repair is the least budget" {
  set_time_limit(2m)
  dozens =
    spaced_heap(List.filled_by(90_000, i => (if i % 4 == 3 { 48 } else { 64 }, i / 4 % 1803)))
  expect least_for(dozens, 3607) == (1504, 1504)
  expect advice_for(dozens, 1503, 3607).budget_bytes == 1504

  few = spaced_heap(List.filled_by(26_000, i => (if i % 2 == 0 { 48 } else { 64 }, i / 2 % 2500)))
  expect least_for(few, 10_000) == (160, 160)
}

// These heaps take more steps than each try for the least budget has, but often fewer than a
// request does. So a report may rule out more than that search did, and raise the floor.
test "a floor that's below the advised budget gets no plan, and nor does the floor in its report" {
  set_time_limit(2m)
  var rng = random.new(each(0..12))
  (heap, max_age) =
    (spaced_heap(List.filled_by(21, _ => (400 + rng.below(3_600), 0))), 4 + rng.below(2))
  (least_floor, peak) = least_for(heap, max_age)
  var floor = least_floor
  while floor < peak {
    advice = advice_for(heap, floor, max_age)
    expect advice.budget_bytes == peak
    if advice.floor_bytes == floor { break }
    floor = advice.floor_bytes
  }
}

test "a heap that's nearly all one size has a floor within 1%, and a budget below that is ruled out" {
  (count, odd_every, budget_bytes, peak) =
    each((24_500, 24_500, 1580, 1600), (30_200, 1_000, 1960, 1984))
  heap = spaced_heap(List.filled_by(count, i => (if i % odd_every == 0 { 24 } else { 64 }, 0)))
  (floor, found) = least_for(heap, 1_000)
  expect found == peak and peak <= floor + floor / 100
  expect answer(heap, Goal { budget_bytes, max_age: 1_000 }) is :infeasible(report, advice)
    and advice.budget_bytes == peak
    and advice.floor_bytes == floor
    and report.is_certain
}

fn heap_at_intervals(interval: Int, sizes: [Int]) -> Snapshot {
  heap_of(List.filled_by(sizes.size, i => {
    (u64(interval * i), u64(interval * i + sizes[i]), Tag(1 + i % 15), 0, false)
  }))
}

// Expects the least budget to be exactly `bytes`, and one byte less to be ruled out.
fn expect_exact_least(heap: Snapshot, max_age: Epoch, bytes: Budget) {
  expect least_for(heap, max_age) == (bytes, bytes)
  expect answer(heap, Goal { budget_bytes: bytes - 1, max_age })
      is :infeasible(Report { reason: :no_room, is_certain: true, .. }, advice)
    and advice == Advice { budget_bytes: bytes, floor_bytes: bytes, max_age: max_age + 1 }
}

test "a heap that has to be packed by its places gets the exact least budget" {
  sizes =
    List.filled_by(2_401, i => if i % 200 == 0 { 7 } else if i % 200 == 100 { 134 } else { 64 })
  expect_exact_least(heap_at_intervals(256, sizes), 100, 1543)
}

test "a heap whose floor takes a long search gets the exact least budget" {
  set_time_limit(2m)
  sizes = [
    400, 753, 1738, 3355, 2004, 1285, 1198, 1743, 2920, 1129,
    3570, 3043, 3148, 3885, 1654, 3655, 2688, 2353, 2650,
  ]

  expect_exact_least(heap_at_intervals(4096, sizes), 5, 8645)
}
