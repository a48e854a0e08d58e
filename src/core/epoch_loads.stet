// The bytes that are scheduled in each epoch, with searches that take logarithmic time.
import ./snapshot { Epoch }

// `least` is a binary tree whose root is at 1. Its last `width` nodes are the epochs' loads, and
// every other node has the lesser of its two children.
pub type EpochLoads { width: Int, least: List<Int> }

pub fn EpochLoads.new(last: Epoch) -> EpochLoads {
  var width = 1
  while width < last { width *= 2 }
  EpochLoads { width, least: List.filled(2 * width, 0) }
}

fn EpochLoads.leaf(self, epoch: Epoch) -> Int { @width + epoch - 1 }

pub fn EpochLoads.of(self, epoch: Epoch) -> Int { @least[@leaf(epoch)] }

pub fn EpochLoads.add(edit self, epoch: Epoch, bytes: Int) {
  var node = @leaf(epoch)
  @least[node] += bytes
  while node > 1 {
    node /= 2
    @least[node] = min(@least[2 * node], @least[2 * node + 1])
  }
}

// The least load of the epochs up to `last`.
pub fn EpochLoads.least_through(self, last: Epoch) -> Int {
  var node = @leaf(last), least = @of(last)
  while node > 1 {
    if node % 2 == 1 { least = min(least, @least[node - 1]) }
    node /= 2
  }

  least
}

// The latest epoch up to `last` whose load is at most `limit`.
pub fn EpochLoads.latest_within(self, last: Epoch, limit: Int) -> Epoch? {
  var node = @leaf(last)
  while @least[node] > limit {
    // Climb until there's a subtree on the left, and try that one.
    while node % 2 == 0 { node /= 2 }
    if node == 1 { return none }
    node -= 1
  }

  while node < @width {
    node = if @least[2 * node + 1] <= limit { 2 * node + 1 } else { 2 * node }
  }

  node - @width + 1
}
