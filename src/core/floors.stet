// Floors, which are budgets below which tasks can't fit.
//
// Give each epoch a weight, with none heavier than the one before. A schedule's bytes, weighted by
// their epochs, are at most the budget times all the weights. So the lightest that any schedule
// could be gives a floor. Any weights will do for that, and the rest of this looks for good ones.
import ./balance
import ./bounds
import ./clashes
import ./policy { Epoch, Policy, max_epochs }
import ./schedule { Schedule, fits, load, meets_deadlines, none_fits }
import ./work { Task }

pub spec fn is_floor(tasks: [Task], max_age: Epoch, bytes: Int) -> Bool {
  every policy: Policy {
    if policy.max_age == max_age and policy.budget_bytes < bytes { none_fits(tasks, policy) }
  }
}

const max_weight = 1 << 32
type Weight = Int where 0 <= it <= max_weight

// Returns the highest floor that it finds. More rounds than the default gain very little.
pub fn find(tasks: [Task], max_age: Epoch, max_rounds: Int = 24) -> Int {
  claim is_floor(tasks, max_age, result)

  // `due` is a blend of ways to settle the clashes, and each round weighs the epochs where that's
  // above the floor. Then either the floor rises, or the lightest way shows how to lower the blend.
  var due = balance.bytes_due(clashes.settle(tasks, focus: 1), max_age)
  var floor = size_floor(tasks, max_age)
  for last in [1, tightest_epoch(balance.bytes_due(tasks, max_age))] {
    floor = max(floor, weighted_floor(tasks, flat_weights(last, max_age)))
  }

  for _ in 0..max_rounds {
    invariant is_floor(tasks, max_age, floor) and due.size == max_age

    floor = max(floor, weighted_floor(tasks, flat_weights(tightest_epoch(due), max_age)))
    excesses = balance.excesses(due, F64(floor))
    if balance.penalty(excesses) == 0.0 { break }

    floor = max(floor, weighted_floor(tasks, weights_for(excesses)))
    due = best_blend(due, lightest_due(tasks, excesses), floor)
  }

  floor
}

// No budget is enough that can't hold the largest task.
fn size_floor(tasks: [Task], max_age: Epoch) -> Int {
  claim is_floor(tasks, max_age, result)

  i = tasks.find_max_by(task => task.size) else return 0
  prove every policy: Policy {
    if policy.budget_bytes < tasks[i].size { none_fits(tasks, policy) }
  } by {
    bounds.too_large_rules_out(tasks, policy, i)
  }

  tasks[i].size
}

// The first weight is for epoch 1.
fn weighted_floor(tasks: [Task], weights: [Weight]) -> Int {
  require weights.first() is some(first) and first > 0 and weights.size <= max_epochs
  require every at in 1..weights.size { weights[at] <= weights[at - 1] }
  require every task in tasks { task.deadline <= weights.size }
  claim is_floor(tasks, weights.size, result)

  // The least weight of the tasks so far, if the last goes in epoch 1 and if it waits.
  var if_first: i128 = 0, if_not: i128 = 0
  for at, task in tasks {
    invariant if_first == lightest(tasks[..at], weights, true)
    invariant if_not == lightest(tasks[..at], weights, false)

    best = min(if_first, if_not)
    before = if task.clashes { if_first } else { best }
    if_not = before + i128(task.size) * weights[task.deadline - 1]
    if_first = best + i128(task.size) * weights[0]
  }

  (least, total) = (min(if_first, if_not), weights.sum())
  prove every policy: Policy {
    every schedule: Schedule {
      if policy.max_age == weights.size and fits(tasks, policy, schedule.epochs) {
        least <= policy.budget_bytes * total
      }
    }
  } by {
    lightest_is_least(tasks, weights, schedule.epochs)
    weights_add_up(tasks, policy, weights, schedule.epochs, weights.size)
  }

  Int((least + total - 1) / total)
}

// These count just the bytes that are due by `last`.
fn flat_weights(last: Int, max_age: Epoch) -> List<Weight> {
  List.filled_by(max_age, at => if at < last { Weight(1) } else { Weight(0) })
}

// The epoch with the highest pace.
fn tightest_epoch(due: [Int]) -> Int {
  1 + (balance.excesses(due, 0.0).find_max_by(pace => pace) else panic("there's an epoch"))
}

// A byte in one epoch adds to the pace of that epoch and of all the later ones.
fn weights_for(excesses: [F64]) -> List<Weight> {
  var sums = List.filled(excesses.size, 0.0), sum = 0.0
  for at, excess in reverse excesses {
    sum += excess / F64(at + 1)
    sums[at] = sum
  }

  sums.map(part => Weight((part / sum * F64(max_weight)).to_int_clamped(0, max_weight)))
}

// The bytes that are due in each epoch, once the clashes are settled so as to weigh the least.
fn lightest_due(tasks: [Task], excesses: [F64]) -> List<Int> {
  var due = List.filled(excesses.size, 0)
  for i, settled in clashes.settle(balance.priced(tasks, excesses), focus: 1) {
    due[settled.deadline - 1] += tasks[i].size
  }

  due
}

// Moves `due` as far toward `other` as brings its paces nearest to `floor`.
fn best_blend(due: [Int], other: [Int], floor: Int) -> List<Int> {
  blends = List.filled_by(12, halvings => {
    List.filled_by(due.size, at => due[at] + (other[at] - due[at]) / (1 << halvings))
  })

  blends.min_by(blend => balance.penalty(balance.excesses(blend, F64(floor))))
    else panic("there are blends")
}

spec fn weight_of(weights: [Weight], epoch: Int) -> Int { weights.get(epoch - 1) else 0 }

// The least that the tasks can weigh, given whether the last goes in epoch 1.
spec fn lightest(tasks: [Task], weights: [Weight], is_first: Bool) -> Int {
  task = tasks.last() else return 0
  rest = tasks[..tasks.size - 1]
  best = min(lightest(rest, weights, true), lightest(rest, weights, false))
  if is_first { return best + task.size * weight_of(weights, 1) }

  before = if task.clashes { lightest(rest, weights, true) } else { best }
  before + task.size * weight_of(weights, task.deadline)
}

// The weight of what's scheduled in the epochs up to `last`.
spec fn weight_through(tasks: [Task], weights: [Weight], epochs: [Int], last: Int) -> Int {
  require epochs.size == tasks.size

  range_list(0, tasks.size)
    .sum(i => if epochs[i] <= last { tasks[i].size * weight_of(weights, epochs[i]) } else { 0 })
}

proof fn lightest_is_least(tasks: [Task], weights: [Weight], epochs: [Int]) {
  require meets_deadlines(tasks, epochs), every task in tasks { task.deadline <= weights.size }
  require every at in 1..weights.size { weights[at] <= weights[at - 1] }
  claim lightest(tasks, weights, epochs.last() == 1)
    <= weight_through(tasks, weights, epochs, weights.size)

  if tasks.size > 0 {
    last = tasks.size - 1
    lightest_is_least(tasks[..last], weights, epochs[..last])
    prove weight_of(weights, tasks[last].deadline) <= weight_of(weights, epochs[last])
  }
}

proof fn weights_add_up(
  tasks: [Task],
  policy: Policy,
  weights: [Weight],
  epochs: [Int],
  last: Int,
) {
  require fits(tasks, policy, epochs), 0 <= last <= weights.size == policy.max_age
  claim weight_through(tasks, weights, epochs, last) <= policy.budget_bytes * weights[..last].sum()

  if last > 0 {
    weights_add_up(tasks, policy, weights, epochs, last - 1)
    sum_scaled(
      range_list(0, tasks.size),
      weight_of(weights, last),
      i => if epochs[i] == last { tasks[i].size } else { 0 },
      i => if epochs[i] == last { tasks[i].size * weight_of(weights, last) } else { 0 },
    )
    prove weight_through(tasks, weights, epochs, last)
      == weight_through(tasks, weights, epochs, last - 1)
        + weight_of(weights, last) * load(tasks, epochs, last)
  }
}
