test "it finds the least that passes, or else `high`" {
  first = each(0..12)
  expect least_passing(2, 10, 5, n => n >= first) == first.clamp(2, 10)
}

test "when the tries run out, it returns the least that has passed" {
  expect [0, 1, 2].map(tries => least_passing(0, 101, tries, n => n >= 7)) == [101, 101, 51]
}

test "if the tries run out, the answer is between the two ends that are left" (
  answer: u8,
  max_tries: u8,
) {
  below = above_failing(0, 255, max_tries % 12, number => number >= answer)
  above = least_passing(0, 255, max_tries % 12, number => number >= answer)
  expect below <= answer <= above and (below == above or max_tries % 12 < 9)
}
