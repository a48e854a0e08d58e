// Mends a schedule that's a little over the budget, by moving and swapping tasks at random. Unlike
// the search, this can't show that there's no plan, but it finds one among many more tasks.
import random
import ./policy { Epoch, Policy }
import ./schedule { are_in_budget, are_in_time, load }
import ./work { Task }

// Returns whether it got every epoch within the budget. The tasks' clashes have to be settled.
pub fn run(tasks: [Task], policy: Policy, edit epochs: List<Epoch>, max_tries: Int) -> Bool {
  proved require are_in_time(tasks, policy, epochs)
  claim are_in_time(tasks, policy, epochs)
  claim if result { are_in_budget(tasks, policy, epochs) }

  var loads = List.filled(policy.max_age + 1, 0)
  for i, task in tasks {
    invariant loads.size == policy.max_age + 1
      and every epoch in 1..=policy.max_age { loads[epoch] == load(tasks[..i], epochs[..i], epoch) }

    loads[epochs[i]] += task.size
  }

  // The seed is fixed, so that a snapshot gets the same answer every time.
  var rng = random.new(0), excess = loads.sum(bytes => excess_of(bytes, policy))
  for attempt in 0..max_tries {
    invariant every epoch in 1..=policy.max_age { loads[epoch] == load(tasks, epochs, epoch) }
    invariant excess == loads.sum(bytes => max(bytes - policy.budget_bytes, 0))

    if excess == 0 { break }
    i = rng.below(tasks.size)
    other = if attempt % 4 == 0 { none } else { some(rng.below(tasks.size)) }
    from = epochs[i]
    to = if other is some(j) { epochs[j] } else { Epoch(1 + rng.below(tasks[i].deadline)) }
    if to == from or to > tasks[i].deadline { continue }

    var bytes: Int = tasks[i].size
    if other is some(j) {
      if from > tasks[j].deadline { continue }
      bytes -= tasks[j].size
    }

    // A change that makes no difference is kept too, since it may open the way for one that does.
    before = excess_of(loads[from], policy) + excess_of(loads[to], policy)
    after = excess_of(loads[from] - bytes, policy) + excess_of(loads[to] + bytes, policy)
    if after > before { continue }

    excess += after - before
    loads[from] -= bytes
    loads[to] += bytes
    spec unmoved = epochs
    epochs[i] = to
    if other is some(j) { epochs[j] = from }
    prove every epoch in 1..=policy.max_age { loads[epoch] == load(tasks, epochs, epoch) } by {
      schedule.moves_load(tasks, unmoved, i, to, epoch)
      if other is some(j) {
        schedule.moves_load(tasks, unmoved.with_item_at(i, to), j, from, epoch)
      }
    }
  }

  excess == 0
}

fn excess_of(bytes: Int, policy: Policy) -> Int { max(bytes - policy.budget_bytes, 0) }
