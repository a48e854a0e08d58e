type EpochCount = Int where 1 <= it <= 11

test "the searches agree with a plain list" (
  count: EpochCount,
  additions: List<(u8, i8)>,
  limit: i8,
) {
  var loads = EpochLoads(count), plain = List.filled(count, 0)
  for (at, bytes) in additions {
    loads.add(Int(at) % count + 1, bytes)
    plain[Int(at) % count] += bytes
  }

  for last in 1..=count {
    expect loads.of(last) == plain[last - 1]
    expect loads.least_through(last) == plain[..last].min()
    latest = plain[..last].find_last_where(load => load <= limit)
    expect loads.latest_within(last, limit) == latest.map(at => at + 1)
  }
}
