// Ruling out a budget by counting the places that each epoch has for objects of one size.
//
// A budget holds some whole units, and has a rest. Say that a size is worth its whole units, and
// the share of another by which its own rest goes past the budget's. Then sizes that fit in an
// epoch are never worth more than the budget's whole units, so a floor for their worths rules the
// budget out.
import ./floors
import ./policy { Policy }
import ./schedule { Schedule, fits, load, none_fits }
import ./snapshot { ObjectSize }
import ./work { Task }

// The place that one object leaves may hold a few smaller ones, and finer units count those.
const max_parts = 4

pub fn rules_out(tasks: [Task], policy: Policy, usual_size: ObjectSize) -> Bool {
  claim if result { none_fits(tasks, policy) }

  for parts in 1..=min(max_parts, usual_size) {
    if rules_out_in(tasks, policy, usual_size / parts) { return true }
  }

  false
}

fn rules_out_in(tasks: [Task], policy: Policy, unit: Int) -> Bool {
  require unit >= 1
  claim if result { none_fits(tasks, policy) }

  if unit > policy.budget_bytes { return false }
  rest = policy.budget_bytes % unit
  rounded = tasks.map(task => Task { ..task, size: worth(task.size, unit, rest) })
  allowed = Policy { ..policy, budget_bytes: worth(policy.budget_bytes, unit, rest) }
  prove every schedule: Schedule {
    if fits(tasks, policy, schedule.epochs) { fits(rounded, allowed, schedule.epochs) }
  } by {
    prove every epoch in 1..=policy.max_age {
      load(rounded, schedule.epochs, epoch) <= allowed.budget_bytes
    } by {
      loads_round_down(tasks, rounded, schedule.epochs, epoch, unit, rest)
    }
  }

  floors.find(rounded, policy.max_age, max_rounds: 1) > allowed.budget_bytes
}

// A whole unit is worth `unit - rest`, so that every share of one is a whole number.
fn worth(bytes: Int, unit: Int, rest: Int) -> Int {
  require bytes >= 0 and 0 <= rest < unit
  claim result == worth_of(bytes, unit, rest) and 0 <= result <= bytes

  bytes / unit * (unit - rest) + max(bytes % unit - rest, 0)
}

spec fn worth_of(bytes: Int, unit: Int, rest: Int) -> Int {
  require unit >= 1

  bytes / unit * (unit - rest) + max(bytes % unit - rest, 0)
}

proof fn worths_add_up(a: Int, b: Int, unit: Int, rest: Int) {
  require a >= 0, b >= 0, 0 <= rest < unit
  claim worth_of(a, unit, rest) + worth_of(b, unit, rest) <= worth_of(a + b, unit, rest)

  spec carry = if a % unit + b % unit >= unit { 1 } else { 0 }
  prove (a + b) / unit == a / unit + b / unit + carry
}

proof fn loads_round_down(
  tasks: [Task],
  rounded: [Task],
  epochs: [Int],
  epoch: Int,
  unit: Int,
  rest: Int,
) {
  require epochs.size == tasks.size == rounded.size, 0 <= rest < unit
  require every i, task in tasks { rounded[i].size == worth_of(task.size, unit, rest) }
  claim load(rounded, epochs, epoch) <= worth_of(load(tasks, epochs, epoch), unit, rest)

  if tasks.size > 0 {
    last = tasks.size - 1
    loads_round_down(tasks[..last], rounded[..last], epochs[..last], epoch, unit, rest)
    worths_add_up(load(tasks[..last], epochs[..last], epoch), tasks[last].size, unit, rest)
  }
}
