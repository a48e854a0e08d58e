import ./core/policy { Epoch, Policy }
import ./core/snapshot { Object, Snapshot }

test "retags read back in order of epoch and then address, at the largest values" {
  last = u64.max_value()
  heap = Snapshot([
    Object { start: 0, end: 8, tag: 1, age: 0 },
    Object { start: 16, end: 24, tag: 0, age: 0 },
    Object { start: last - (1 << 40), end: last, tag: 14, age: 0 },
  ])

  policy = Policy { budget_bytes: 1 << 48, max_age: 10_000 }
  plan = Plan(heap, policy, [10_000, 1, 10_000]) else panic("that keeps the rules")
  expect batches_of(plan)[0].rows == [
    Row { epoch: 1, start: 16, end: 24, old_tag: 0, new_tag: 3 },
    Row { epoch: 10_000, start: 0, end: 8, old_tag: 1, new_tag: 2 },
    Row { epoch: 10_000, start: last - (1 << 40), end: last, old_tag: 14, new_tag: 15 },
  ]
}

test "each epoch's rows are found, wherever the batches end" {
  count = each(0, 1, batch_size, batch_size + 1, 3 * batch_size)
  objects =
    List.filled_by(count, i => Object { start: u64(2 * i), end: u64(2 * i + 1), tag: 1, age: 0 })
  epochs = List.filled_by(count, i => Epoch([1, 2, 2, 2, 4, 4][i % 6]))
  plan = Plan(Snapshot(objects), Policy { budget_bytes: 1 << 20, max_age: 5 }, epochs)
    else panic("that keeps the rules")
  batches = batches_of(plan)
  for epoch in 1..=5 {
    page = read_page(count, Selection { epoch }, number => batches[number])
    expect page.rows.map(row => row.start)
      == plan.retags.filter(retag => retag.epoch == epoch).map(retag => retag.object.start)
  }
}
