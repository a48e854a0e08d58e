import ./core/planner { Reason }

test "a report's explanation says whether a plan may exist" {
  (reason, is_certain, expected) = each(
    (
      Reason.clashes,
      true,
      "Counting those that share a neighbor's tag, 2 objects (30 bytes) must be retagged by epoch 2, but the budget allows 20 bytes by then.",
    ),
    (
      Reason.no_room,
      true,
      "2 objects (30 bytes) found no room once the rest were packed. The most urgent is due by epoch 2. No other packing has room for everything.",
    ),
    (
      Reason.no_room,
      false,
      "2 objects (30 bytes) found no room once the rest were packed. The most urgent is due by epoch 2. The search for a better packing gave up, so a plan may exist.",
    ),
  )

  saved = ReportSummary {
    reason,
    epoch: 2,
    is_certain,
    object_count: 2,
    total_bytes: 30,
    largest: [],
  }

  shown = describe_report(saved, budget_bytes: 10)
  expect shown.explanation == expected and shown.is_certain == is_certain
}
