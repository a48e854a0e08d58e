// Mends a schedule that's a little over the budget, by moving and swapping tasks at random. Unlike
// the search, this can't show that there's no plan, but it finds one among many more tasks.
import random
import ./snapshot { Epoch, Policy }
import ./work { Task }

// Returns whether it got every epoch within the budget. The tasks' clashes have to be settled.
pub fn run(tasks: [Task], policy: Policy, edit epochs: List<Epoch>, max_tries: Int) -> Bool {
  var loads = List.filled(policy.max_age + 1, 0)
  for i, task in tasks { loads[epochs[i]] += task.size }

  // The seed is fixed, so that a snapshot gets the same answer every time.
  var rng = random.new(0), excess = loads.sum(load => excess_of(load, policy))
  for attempt in 0..max_tries {
    if excess == 0 { break }
    i = rng.below(tasks.size)
    other = if attempt % 4 == 0 { none } else { some(rng.below(tasks.size)) }
    from = epochs[i]
    to = if other is some(j) { epochs[j] } else { Epoch(1 + rng.below(tasks[i].deadline)) }
    if to == from or to > tasks[i].deadline { continue }

    var bytes: Int = tasks[i].size
    if other is some(j) {
      if from > tasks[j].deadline { continue }
      bytes -= tasks[j].size
    }

    // A change that makes no difference is kept too, since it may open the way for one that does.
    before = excess_of(loads[from], policy) + excess_of(loads[to], policy)
    after = excess_of(loads[from] - bytes, policy) + excess_of(loads[to] + bytes, policy)
    if after > before { continue }

    excess += after - before
    loads[from] -= bytes
    loads[to] += bytes
    epochs[i] = to
    if other is some(j) { epochs[j] = from }
  }

  excess == 0
}

fn excess_of(load: Int, policy: Policy) -> Int { max(load - policy.budget_bytes, 0) }
