pub const no_limit = Int.max_value()

// Returns the least number from `low` up to `high` that passes the test, or else `high`, which
// isn't tried. If the test isn't monotonic or the tries run out, a smaller one may pass too.
pub fn least_passing(low: Int, high: Int, max_tries: Int, passes: fn(Int) -> Bool) -> Int {
  claim result == high or (low <= result < high and passes(result))
  claim if max_tries >= high - low { result <= low or not passes(result - 1) }

  range_left(low, high, max_tries, passes).1
}

// Returns `low`, or else one more than a number that was found to fail the test. If the tries don't
// run out, that's the same number as above.
pub fn above_failing(low: Int, high: Int, max_tries: Int, passes: fn(Int) -> Bool) -> Int {
  claim result == low or (low < result <= high and not passes(result - 1))

  range_left(low, high, max_tries, passes).0
}

fn range_left(low: Int, high: Int, max_tries: Int, passes: fn(Int) -> Bool) -> (Int, Int) {
  claim result.0 == low or (low < result.0 <= result.1 and not passes(result.0 - 1))
  claim result.1 == high or (low <= result.1 < high and passes(result.1))
  claim if max_tries >= high - low { result.0 >= result.1 }

  var from = low, least = high
  for tries in 0..max_tries {
    // Only `from` is backed by a failed test, so only it can serve as a floor.
    invariant from == low or (low < from <= least and not passes(from - 1))
    invariant least - from <= high - low - tries

    if from >= least { break }
    middle = next_try(from, least, tries)
    if passes(middle) { least = middle } else { from = middle + 1 }
  }

  (from, least)
}

// `low` goes first, since it comes from a bound that's often met.
pub fn next_try(low: Int, high: Int, earlier_tries: Int) -> Int {
  if earlier_tries == 0 { low } else { low + (high - low) / 2 }
}
