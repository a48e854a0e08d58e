import random
import ./heaps { FewEpochs, SmallObject, has_plan, keeps_rules, packed_heap, small_heap }
import ./snapshot { Object, Tag }

fn plan_of(found: Least) -> Plan {
  found.plan(found.budget_bytes() else panic("it has no plan"))
}

// Returns the floor and the least budget.
fn range_for(heap: Snapshot, max_age: Epoch) -> (Int, Int) {
  found = find(heap, max_age)
  (found.floor_bytes, plan_of(found).peak_bytes())
}

test "an empty heap needs no bytes" { expect range_for(packed_heap([]), 5) == (0, 0) }

test "a small heap's least budget has a plan, and one byte less has none" (
  first: SmallObject,
  rest: List<SmallObject>,
  max_age: FewEpochs,
) {
  heap = small_heap([first] + rest.first_items(4))
  found = find(heap, max_age)
  plan = plan_of(found)
  bytes = found.floor_bytes
  expect plan.peak_bytes() == bytes
  expect keeps_rules(heap, Policy { budget_bytes: bytes, max_age }, plan.retags)
  expect bytes == 1 or not has_plan(heap, Policy { budget_bytes: bytes - 1, max_age })
}

test "eight objects are exact, even with huge sizes and thousands of epochs" {
  var rng = random.new(each(0..30))
  rows = List.filled_by(8, i => {
    age = if i < 3 { rng.below(9_000) } else { 10_000 - rng.below(4) }
    ((1 << 39) + rng.below(1 << 39), Tag(1 + rng.below(5)), age)
  })

  (floor, bytes) = range_for(packed_heap(rows), 10_000)
  expect floor == bytes
}

test "a floor rules out the room that equal objects can't use" {
  heap = packed_heap(List.filled_by(50_000, i => (48, Tag(1 + i % 15), 0)))
  expect range_for(heap, 300) == (167 * 48, 167 * 48)
}

test "there's no plan if the largest budget has none" {
  heap = packed_heap(List.filled_by(257, i => (1 << 40, Tag(1 + i % 2), 0)))
  found = find(heap, 1)
  expect found.floor_bytes == 257 << 40 and found.budget_bytes() is none
  expect range_for(heap, 2) == (129 << 40, 129 << 40)
}

// Where some objects are old and the rest are young, two epochs may be tight at once.
test "an ordinary heap's least budget is within 1% of its floor" {
  set_time_limit(2m)
  (max_age, old_percent, old_age) =
    each((1, 0, 0), (23, 0, 0), (10_000, 0, 0), (100, 5, 98), (100, 27, 94), (100, 55, 88))

  var rng = random.new(4)
  heap = packed_heap(List.filled_by(20_000, _ => {
    age = if rng.below(100) < old_percent { old_age } else { rng.below(max_age / 10 + 1) }
    (16 * (1 + rng.below(64)), Tag(1 + rng.below(15)), age)
  }))

  (floor, bytes) = range_for(heap, max_age)
  expect floor <= bytes <= floor + floor / 100
}

test "any heap's least budget is within README.md's limit" {
  set_time_limit(2m)
  var rng = random.new(each(0..20))
  (max_age, has_clashes) = (2 + rng.below(12), rng.below(2) == 0)
  rows = List.filled_by(9 + rng.below(20), i => {
    tag = if has_clashes { 1 + rng.below(4) } else { 1 + i % 15 }
    (1 + rng.below(1 << (1 + rng.below(12))), Tag(tag), rng.below(max_age))
  })

  (floor, bytes) = range_for(packed_heap(rows), max_age)
  largest = rows.map(row => row.0).max() else panic("there are rows")
  expect floor <= bytes <= floor + largest + if has_clashes { floor / 2 } else { 0 }
}

// Returns some two dozen objects of one size for each epoch, and up to 1% of other sizes. The usual
// ones leave about as many places free as the others need, which is when it's hardest.
fn nearly_even_heap(edit rng: random.Rng, max_age: Epoch) -> Snapshot {
  (usual, per_epoch) = (16 * (1 + rng.below(16)), 24 + rng.below(8))
  odd_sizes = List.filled_by([1, 2, 50][rng.below(3)], _ => 1 + rng.below(3 * usual))
  odd = List.filled_by(
    1 + rng.below(per_epoch * max_age / 110),
    _ => odd_sizes[rng.below(odd_sizes.size)],
  )
  places = per_epoch * max_age - odd.sum(size => size / usual) - rng.below(1 + rng.below(odd.size))
  var sizes = odd + List.filled(places, usual)
  rng.shuffle(edit sizes)

  // An object may be due at any time after its turn. A few from the first epoch clash.
  (has_ages, has_clashes) = (rng.below(2) == 0, rng.below(2) == 0)
  var rows = List<(Int, Tag, Int)>(), tag: Tag = 1, bytes = 0
  for i, size in sizes {
    bytes += size
    turn = min(bytes.ceil_div(per_epoch * usual), max_age)
    if not has_clashes or i % 2 == 0 or turn > 1 { tag = tag % 15 + 1 }
    rows.push((size, tag, if has_ages { rng.below(max_age - turn + 1) } else { 0 }))
  }

  packed_heap(rows)
}

test "a heap that's nearly all one size has a least budget within 1% of its floor" {
  set_time_limit(2m)
  var rng = random.new(each(0..40))
  (floor, bytes) = range_for(nearly_even_heap(edit rng, 200), 200)
  expect floor <= bytes <= floor + floor / 100
}
