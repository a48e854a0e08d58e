import random
import ./core/heaps { packed_heap }
import ./core/obstacles { Reason }
import ./core/policy { Goal, Policy }
import ./core/snapshot { Snapshot, Tag }
import ./summary

test "a report's explanation says whether a plan may exist" {
  (reason, is_certain, expected) = each(
    (
      Reason.clashes,
      true,
      "Counting those that share a neighbor's tag, 2 objects (30 bytes) must be retagged by epoch 2, but the budget allows 20 bytes by then.",
    ),
    (
      Reason.no_room,
      true,
      "2 objects (30 bytes) found no room once the rest were packed. The most urgent is due by epoch 2. No other packing has room for everything.",
    ),
    (
      Reason.no_room,
      false,
      "2 objects (30 bytes) found no room once the rest were packed. The most urgent is due by epoch 2. The search for a better packing gave up, so a plan may exist.",
    ),
  )

  saved = ReportSummary {
    reason,
    epoch: 2,
    is_certain,
    object_count: 2,
    total_bytes: 30,
    largest: [],
  }

  shown = describe_report(saved, budget_bytes: 10)
  expect shown.explanation == expected and shown.is_certain == is_certain
}

test "an explanation ends with the advice, if the report was saved with any" {
  (would_work, ending) = each(
    (none, ""),
    (
      some(Advice { budget_bytes: 16, floor_bytes: 15 }),
      " A budget of 16 bytes would work, and none below 15 can.",
    ),
    (
      some(Advice { budget_bytes: none, floor_bytes: 15, max_age: 4 }),
      " No budget up to 281474976710656 bytes was found to work, and none below 15 can. Keeping your budget, a max_age of 4 would work.",
    ),
  )

  saved = ReportSummary {
    reason: :too_much_due,
    epoch: 2,
    is_certain: true,
    object_count: 2,
    total_bytes: 30,
    largest: [],
    would_work,
  }

  expect describe_report(saved, budget_bytes: 10).explanation
    == "2 objects (30 bytes) must be retagged by epoch 2, but the budget allows 20 bytes by then.{ending}"
}

fn report_on(heap: Snapshot, policy: Policy) -> ReportResponse? {
  goal = Goal { budget_bytes: policy.budget_bytes, max_age: policy.max_age }
  :infeasible(saved) = summary.plan_heap(heap, goal).summary else return none
  describe_report(saved, policy.budget_bytes)
}

test "an object that's only urgent for its clash isn't said to be due" {
  heap = packed_heap([(3, 1, 0), (4, 1, 0), (8, 2, 7), (8, 3, 7)])
  shown = report_on(heap, Policy { budget_bytes: 10, max_age: 9 }) else panic("it was planned")
  expect shown.epoch == 1 and shown.largest_objects.map(object => object.age) == [0]
  expect shown.explanation
    == "1 object (3 bytes) found no room once the rest were packed. The most urgent was to go in epoch 1, since it's due then or shares a neighbor's tag. No other packing has room for everything. A budget of 11 bytes would work, and no smaller one can. Keeping your budget, a max_age of 10 would work."
}

test "what an explanation says is due, is due then by its age" {
  var rng = random.new(2), first_dues = 0, overloads = 0, others = 0
  policy = Policy { budget_bytes: 10, max_age: 4 }
  for _ in 0..3_000 {
    rows = List.filled_by(5, _ => (2 + rng.below(8), Tag(1 + rng.below(3)), rng.below(4)))
    shown = report_on(packed_heap(rows), policy) else continue
    dues = shown.largest_objects.map(object => policy.max_age - object.age)
    if shown.explanation.contains("neighbor's tag") {
      others += 1
    } else if shown.explanation.contains("The most urgent is due by epoch {shown.epoch}.") {
      expect dues.min() == shown.epoch
      first_dues += 1
    } else {
      expect shown.explanation.contains("must be retagged by epoch {shown.epoch},")
      expect dues.all(due => due <= shown.epoch)
      overloads += 1
    }
  }

  expect first_dues > 50 and overloads > 50 and others > 50
}
