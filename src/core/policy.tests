test "an object is due when it reaches the greatest age, or at once if it's overdue or has tag 0" {
  (tag, age, deadline) = each((1, 0, 5), (1, 3, 2), (1, 4, 1), (1, 5, 1), (1, 99, 1), (0, 0, 1))
  policy = Policy { budget_bytes: 1, max_age: 5 }
  expect policy.deadline(Object { start: 0, end: 1, tag, age }) == deadline
}
