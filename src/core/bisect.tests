test "it finds the least that passes, or else `high`" {
  first = each(0..12)
  expect least_passing(2, 10, 5, n => n >= first) == first.clamp(2, 10)
}

test "when the tries run out, it returns the least that has passed" {
  expect [0, 1, 2].map(tries => least_passing(0, 101, tries, n => n >= 7)) == [101, 101, 51]
}
