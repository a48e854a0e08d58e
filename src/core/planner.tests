import random
import ./heaps { FewEpochs, SmallObject, has_plan, heap_of, keeps_rules, packed_heap, small_heap }
import ./obstacles { Reason }
import ./snapshot { Tag }

// Returns the report's reason, its epoch and where its objects start.
fn report_on(rows: [(Int, Tag, Int)], budget_bytes: Int, max_age: Int) -> (Reason, Int, List<u64>) {
  :infeasible(report) =
    decide(packed_heap(rows), Policy { budget_bytes, max_age }) else panic("it was planned")

  expect report.is_certain
  (report.reason, report.epoch, report.objects.map(object => object.start))
}

fn epochs_for(rows: [(Int, Tag, Int)], budget_bytes: Int, max_age: Int) -> List<Epoch> {
  (heap, policy) = (packed_heap(rows), Policy { budget_bytes, max_age })
  :planned(plan) = decide(heap, policy) else panic("it wasn't planned")
  expect keeps_rules(heap, policy, plan.retags)
  plan.retags.map(retag => retag.epoch)
}

test "a heap that takes the whole budget is planned, and so is an empty one" {
  expect epochs_for([(10, 1, 0), (10, 2, 1), (10, 3, 2)], 10, 3) == [3, 2, 1]
  expect epochs_for([], 1, 1).is_empty()
}

test "an overdue object, a tag 0 and one side of a clash go first" {
  expect epochs_for([(2, 1, 99), (2, 0, 0), (2, 3, 0), (3, 3, 0)], 6, 2) == [1, 1, 1, 2]
}

test "a report names every object that's larger than the budget" {
  expect report_on([(11, 1, 0), (10, 2, 0), (12, 3, 2)], 10, 5) == (:too_large, 3, [0, 21])
}

test "a report names the first epoch by which too much is due, and what's due" {
  rows: List<(Int, Tag, Int)> = [(7, 1, 3), (7, 2, 0), (7, 3, 4), (7, 4, 3)]
  expect report_on(rows, 10, 5) == (:too_much_due, 2, [0, 14, 21])
}

test "a report names the objects that clashes force into the first epoch" {
  expect report_on([(7, 1, 0), (6, 1, 0), (5, 2, 0), (8, 2, 0)], 10, 9) == (:clashes, 1, [7, 13])
  expect report_on([(4, 1, 0), (5, 1, 0), (9, 2, 7), (9, 3, 7)], 10, 9) == (:clashes, 2, [0, 9, 18])
}

test "a clash is settled by the larger object if that one is due soon anyway" {
  expect epochs_for([(4, 1, 0), (9, 1, 7), (9, 2, 7)], 10, 9)[1..] == [1, 2]
}

test "a report is certain if equal objects leave room that none of them can use" {
  (size, per_epoch) = each((60, 1), (3, 33))
  rows = List.filled_by(per_epoch * 50 + 1, i => (size, Tag(i % 15 + 1), 0))
  expect report_on(rows, 100, 50) == (:no_room, 50, [u64(size * per_epoch * 50)])
}

test "a plan is found where packing the largest first finds none" {
  rows: List<(Int, Tag, Int)> = [(4, 1, 0), (4, 2, 0), (3, 1, 0), (3, 2, 0), (3, 1, 0), (3, 2, 0)]
  epochs = epochs_for(rows, 10, 2)
  expect epochs[0] != epochs[1]

  // A search that gives up doesn't claim that there's no plan.
  cut_short = decide(packed_heap(rows), Policy { budget_bytes: 10, max_age: 2 }, max_steps: 3)
  expect cut_short is :infeasible(Report { reason: :no_room, epoch: 2, is_certain: false, .. })
}

type SmallBudget = Int where 5 <= it <= 16

test "a small heap gets a valid plan if there is one, and else a certain report" (
  rows: List<SmallObject>,
  budget_bytes: SmallBudget,
  max_age: FewEpochs,
) {
  (heap, policy) = (small_heap(rows.first_items(5)), Policy { budget_bytes, max_age })
  match decide(heap, policy) {
    :planned(plan) => expect keeps_rules(heap, policy, plan.retags)
    :infeasible(report) => expect report.is_certain and not has_plan(heap, policy)
  }
}

test "a heap that packs at once gets a plan with no steps spent on searching" (
  rows: List<SmallObject>,
  budget_bytes: SmallBudget,
  max_age: FewEpochs,
) {
  (heap, policy) = (small_heap(rows.first_items(8)), Policy { budget_bytes, max_age })
  if packs_at_once(heap, policy) { expect decide(heap, policy, max_steps: 0) is :planned(_) }
}

// Returns a heap that has a plan with no byte to spare, since each epoch's budget was cut into
// objects that can wait until then. Some of those from epoch 1 clash with a neighbor.
fn heap_with_plan(edit rng: random.Rng, policy: Policy) -> Snapshot {
  var pieces = List<(Int, Int)>()
  for epoch in 1..=policy.max_age {
    var left: Int = policy.budget_bytes
    while left > 0 {
      size = min(1 + rng.below(policy.budget_bytes / 2), left)
      pieces.push((size, epoch))
      left -= size
    }
  }

  rng.shuffle(edit pieces)
  var rows = List<(Int, Tag, Int)>(), tag: Tag = 1
  for i, (size, epoch) in pieces {
    may_clash = epoch == 1 or (i > 0 and pieces[i - 1].1 == 1)
    if not may_clash or rng.below(2) == 0 { tag = tag % 15 + 1 }
    rows.push((size, tag, rng.below(policy.max_age - epoch + 1)))
  }

  packed_heap(rows)
}

test "a heap of some thirty objects that only just has a plan is never ruled out" (seed: u64) {
  var rng = random.new(seed)
  policy = Policy { budget_bytes: 20, max_age: 7 }
  heap = heap_with_plan(edit rng, policy)
  match decide(heap, policy, max_steps: 100_000) {
    :planned(plan) => expect keeps_rules(heap, policy, plan.retags)
    :infeasible(report) => expect not report.is_certain
  }
}

test "the search is seldom cut short on those heaps" {
  var rng = random.new(1), planned = 0
  policy = Policy { budget_bytes: 20, max_age: 7 }
  for _ in 0..200 {
    if decide(heap_with_plan(edit rng, policy), policy, max_steps: 100_000) is :planned(_) {
      planned += 1
    }
  }

  expect planned >= 190
}

test "50,000 objects are reported for their clashes, and planned once the budget holds those" {
  var rng = random.new(5)
  heap =
    packed_heap(List.filled_by(50_000, _ => (16 * (1 + rng.below(64)), Tag(1 + rng.below(15)), 0)))
  :infeasible(report) =
    decide(heap, Policy { budget_bytes: 600_000, max_age: 100 }) else panic("it was planned")
  expect report.reason is :clashes and report.epoch == 1 and report.is_certain

  needed = report.objects.sum(object => object.size())
  expect decide(heap, Policy { budget_bytes: needed, max_age: 100 }) is :planned(_)
  expect decide(heap, Policy { budget_bytes: needed - 1, max_age: 100 }) == :infeasible(report)
}

test "50,000 objects find no room for certain, until the budget holds one more in each epoch" {
  heap = packed_heap(List.filled_by(50_000, i => (48, Tag(1 + i % 15), 0)))
  expect decide(heap, Policy { budget_bytes: 167 * 48, max_age: 300 }) is :planned(_)

  :infeasible(report) =
    decide(heap, Policy { budget_bytes: 167 * 48 - 1, max_age: 300 }) else panic("it was planned")
  expect report.reason is :no_room and report.is_certain
  expect report.epoch == 300 and report.objects.size == 50_000 - 166 * 300
}

test "a mixed heap is planned on a budget that's 0.1% over its average" {
  var rng = random.new(7)
  rows = List.filled_by(
    20_000,
    _ => (16 * (1 + rng.below(1 << rng.below(12))), Tag(1 + rng.below(15)), 0),
  )
  average = rows.sum(row => row.0) / 20
  policy = Policy { budget_bytes: average + average / 1000, max_age: 20 }
  expect decide(packed_heap(rows), policy) is :planned(_)
}

test "a heap with no small objects to fill the gaps is planned on 0.2% over its average" {
  var rng = random.new(each(0..5))
  rows = List.filled_by(200, i => (100 + rng.below(900), Tag(1 + i % 15), rng.below(5)))
  average = rows.sum(row => row.0) / 20
  expect epochs_for(rows, average + average / 500, 20).size == 200
}

// Hurrying the 2 would leave no epoch with room for the 3.
test "a plan is found when the lightest way to settle a clash leads to none" {
  epochs = epochs_for([(2, 1, 0), (3, 1, 0), (6, 2, 2), (8, 3, 0), (8, 4, 0)], 10, 3)
  expect epochs[0] > 1 and epochs[1] == 1
}

test "a report is certain once every way of packing has been tried" {
  expect report_on([(4, 1, 0), (4, 2, 0), (4, 3, 0), (7, 4, 0)], 10, 2) == (:no_room, 2, [8])
}

// Hurrying each 16, and the 1000 beside each 990, takes 1,016,000 bytes in epoch 1. That leaves a
// million for epoch 2.
test "a plan is found when some clashes have to be settled one way, and some the other" {
  var rows = List<(Int, Tag, Int)>()
  for _ in 0..1_000 {
    rows.extend([(990, 1, 0), (1000, 1, 8), (16, 2, 0), (1000, 2, 8)])
  }

  policy = Policy { budget_bytes: each(1_270_000, 1_030_000), max_age: 10 }
  expect decide(packed_heap(rows), policy) is :planned(_)
}

// Returns a heap that's all runs of one tag, in which objects that can wait take turns with larger
// ones that are due by `last_due`, and the least budget of some plans that it's known to have. Each
// of those hurries a run's urgent objects if they're under some multiple of the others' size, and
// otherwise the others. The urgent ones that are left go when they're due.
fn heap_of_runs(edit rng: random.Rng, run_count: Int, last_due: Int) -> (Snapshot, Int) {
  var rows = List<(Int, Tag, Int)>(), loads = List.filled(40, List.filled(last_due + 1, 0))
  for number in 0..run_count {
    run = List.filled_by(2 + rng.below(3), i => {
      size = 16 * (1 + rng.below(16))
      if i % 2 == 0 { (size, 100) } else { (size + 256, 2 + rng.below(last_due - 1)) }
    })

    for (size, due) in run { rows.push((size, Tag(1 + number % 15), 100 - due)) }

    (waiting, urgent) = (run.filter(row => row.1 == 100), run.filter(row => row.1 < 100))
    (waiting_bytes, urgent_bytes) = (waiting.sum(row => row.0), urgent.sum(row => row.0))
    for quarters in 0..loads.size {
      if 4 * urgent_bytes < quarters * waiting_bytes {
        loads[quarters][1] += urgent_bytes
      } else {
        loads[quarters][1] += waiting_bytes
        for (size, due) in urgent { loads[quarters][due] += size }
      }
    }
  }

  peaks = loads.map(by_epoch => by_epoch.max() else panic("there's an epoch"))
  (packed_heap(rows), peaks.min() else panic("there's a plan"))
}

test "a heap that's full of clashes is planned on 3% more than a known plan takes" {
  var rng = random.new(each(0..10))
  (heap, known_bytes) = heap_of_runs(edit rng, each(30, 300, 3_000), each(2, 3, 4))
  policy = Policy { budget_bytes: known_bytes + known_bytes * 3 / 100, max_age: 100 }
  expect decide(heap, policy, max_steps: 100_000) is :planned(_)
}

test "an object that shares a pinned neighbor's tag goes first, however large it is" {
  heap = heap_of([
    (0, 9, 1, 0, false),
    (9, 10, 1, 0, true),
    (10, 18, 1, 0, false),
    (18, 19, 1, 0, false),
  ])
  policy = Policy { budget_bytes: 17, max_age: 9 }
  :planned(plan) = decide(heap, policy) else panic("it wasn't planned")
  expect keeps_rules(heap, policy, plan.retags)
  expect plan.retags.map(retag => retag.epoch == 1) == [true, true, false]

  // It's a clash, and doesn't make the object due.
  expect decide(heap, Policy { ..policy, budget_bytes: 16 })
    == :infeasible(Report { reason: :clashes, epoch: 1, objects: copy heap.unpinned[..2] })
  expect decide(heap, Policy { ..policy, budget_bytes: 8 })
    == :infeasible(Report { reason: :too_large, epoch: 9, objects: [heap.unpinned[0]] })
}
