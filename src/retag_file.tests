import ./core/snapshot { Object, Policy, Snapshot }

test "retags read back in order of epoch and then address, at the largest values" {
  last = u64.max_value()
  heap = Snapshot([
    Object { start: 0, end: 8, tag: 1, age: 0 },
    Object { start: 16, end: 24, tag: 0, age: 0 },
    Object { start: last - (1 << 40), end: last, tag: 14, age: 0 },
  ])

  policy = Policy { budget_bytes: 1 << 48, max_age: 10_000 }
  plan = Plan(heap, policy, [10_000, 1, 10_000]) else panic("that keeps the rules")
  expect decode(encode(plan)) == [
    Row { epoch: 1, start: 16, end: 24, old_tag: 0, new_tag: 3 },
    Row { epoch: 10_000, start: 0, end: 8, old_tag: 1, new_tag: 2 },
    Row { epoch: 10_000, start: last - (1 << 40), end: last, old_tag: 14, new_tag: 15 },
  ]
}
