// The bytes that are scheduled in each epoch, with searches that take logarithmic time.
import ./policy { Epoch }

// `least` is a binary tree whose root is at 1. Its last `width` nodes are the epochs' loads, and
// every other node has the lesser of its two children.
pub type EpochLoads { pub readonly width: Int, least: List<Int> }
  claim is_power_of_two(@width) and @least.size == 2 * @width
  claim every node in 1..@width { @least[node] == min(@least[2 * node], @least[2 * node + 1]) }

pub fn EpochLoads.new(last: Epoch) -> EpochLoads {
  claim result.width >= last and every epoch in 1..=result.width { result.load(epoch) == 0 }

  var width = 1
  while width < last { width *= 2 }

  EpochLoads { width, least: List.filled(2 * width, 0) }
}

fn EpochLoads.leaf(self, epoch: Epoch) -> Int { @width + epoch - 1 }

pub fn EpochLoads.of(self, epoch: Epoch) -> Int { @least[@leaf(epoch)] }

pub spec fn EpochLoads.load(self, epoch: Int) -> Int {
  require 1 <= epoch <= @width

  @least[@width + epoch - 1]
}

pub fn EpochLoads.add(edit self, epoch: Epoch, bytes: Int) {
  claim every other in 1..=@width {
    @load(other) == (old self).load(other) + if other == epoch { bytes } else { 0 }
  }

  var node = @leaf(epoch)
  @least[node] += bytes
  while node > 1 {
    invariant every other in 1..@width {
      other == node / 2 or @least[other] == min(@least[2 * other], @least[2 * other + 1])
    }

    node /= 2
    @least[node] = min(@least[2 * node], @least[2 * node + 1])
  }
}

// The least load of the epochs up to `last`.
pub fn EpochLoads.least_through(self, last: Epoch) -> Int {
  var node = @leaf(last), least = @of(last)
  while node > 1 {
    if node % 2 == 1 { least = min(least, @least[node - 1]) }
    node /= 2
  }

  least
}

// The latest epoch up to `last` whose load is at most `limit`.
pub fn EpochLoads.latest_within(self, last: Epoch, limit: Int) -> Epoch? {
  require last <= @width
  claim if result is some(epoch) {
    epoch <= last and @load(epoch) <= limit
  } else {
    every epoch in 1..=last { @load(epoch) > limit }
  }

  // The node is in the row that begins at `row`, and has `span` leaves, from `node * span` on.
  var node = @leaf(last)
  spec var row = @width
  spec var span = 1
  while @least[node] > limit {
    invariant every leaf in ((node + 1) * span)..(@width + last) { @least[leaf] > limit }

    proof is_least_of_its_leaves(self, node, row, span)
    spec first_leaf = node * span

    // Climb until there's a subtree on the left, and try that one.
    while node % 2 == 0 {
      invariant is_level(@width, row, span) and row <= node < 2 * row and node * span == first_leaf

      node /= 2
      spec row /= 2
      spec span *= 2
    }

    if node == 1 { return none }
    node -= 1
  }

  while node < @width {
    invariant is_level(@width, row, span) and row <= node < 2 * row
    invariant (node + 1) * span <= @width + last <= 2 * @width and @least[node] <= limit

    node = if @least[2 * node + 1] <= limit { 2 * node + 1 } else { 2 * node }
    spec row *= 2
    spec span /= 2
  }

  node - @width + 1
}

spec fn is_power_of_two(n: Int) -> Bool {
  claim if result { n >= 1 }

  n == 1 or (n > 1 and n % 2 == 0 and is_power_of_two(n / 2))
}

spec fn is_level(width: Int, row: Int, span: Int) -> Bool {
  is_power_of_two(row) and is_power_of_two(span) and row * span == width
}

proof fn is_least_of_its_leaves(loads: EpochLoads, node: Int, row: Int, span: Int) {
  require is_level(loads.width, row, span), row <= node < 2 * row
  claim loads.width <= node * span and (node + 1) * span <= 2 * loads.width
  claim every leaf in (node * span)..((node + 1) * span) { loads.least[node] <= loads.least[leaf] }
  decreases span

  if span > 1 {
    is_least_of_its_leaves(loads, 2 * node, 2 * row, span / 2)
    is_least_of_its_leaves(loads, 2 * node + 1, 2 * row, span / 2)
  }
}
