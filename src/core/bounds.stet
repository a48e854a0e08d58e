// Quick ways to show that tasks can't fit the budget.
import ./policy { Epoch, Policy }
import ./schedule { Schedule, fits, load, none_fits }
import ./work { Task }

// Returns the first epoch by which more is due than the epochs so far can hold. Sizes and the
// budget are counted in whole `unit`s of bytes, so a large unit shows room that can't be used.
pub fn first_overload(tasks: [Task], policy: Policy, unit: Int = 1) -> Epoch? {
  require unit >= 1
  claim if result is some(epoch) {
    epoch <= policy.max_age and is_overloaded(tasks, policy, epoch, unit)
  }

  claim every epoch in 1..(result else policy.max_age + 1) {
    not is_overloaded(tasks, policy, epoch, unit)
  }

  var due = List.filled(policy.max_age, 0)
  for at, task in tasks {
    invariant every epoch in 1..=policy.max_age {
      due[epoch - 1]
        == units_due(tasks[..at], epoch, unit) - units_due(tasks[..at], epoch - 1, unit)
    }

    due[task.deadline - 1] += task.size / unit
  }

  var total = 0
  for epoch in 1..=policy.max_age {
    invariant total == units_due(tasks, epoch - 1, unit)

    total += due[epoch - 1]
    if total > epoch * (policy.budget_bytes / unit) { return epoch }
  }

  none
}

// Whether tasks are sure not to fit because they can't be split, as when each takes just over half
// of the budget, or all sizes are multiples of 16 and the budget isn't.
pub fn are_too_coarse(tasks: [Task], policy: Policy) -> Bool {
  claim if result { none_fits(tasks, policy) }

  var common = 0
  for task in tasks { common = common.gcd(task.size) }
  if common > 1 and has_overload(tasks, policy, common) { return true }

  for parts in 2..=16 {
    if has_overload(tasks, policy, policy.budget_bytes / parts + 1) { return true }
  }

  false
}

fn has_overload(tasks: [Task], policy: Policy, unit: Int) -> Bool {
  require unit >= 1
  claim if result { none_fits(tasks, policy) }

  epoch = first_overload(tasks, policy, unit) else return false
  proof overload_rules_out(tasks, policy, epoch, unit)
  true
}

pub spec fn is_overloaded(tasks: [Task], policy: Policy, epoch: Int, unit: Int) -> Bool {
  require unit >= 1

  units_due(tasks, epoch, unit) > epoch * (policy.budget_bytes / unit)
}

pub spec fn units_due(tasks: [Task], epoch: Int, unit: Int) -> Int {
  require unit >= 1

  tasks.sum(task => if task.deadline <= epoch { task.size / unit } else { 0 })
}

// What's scheduled in the epochs from `first` to `last`.
pub spec fn units_in(tasks: [Task], epochs: [Int], first: Int, last: Int, unit: Int) -> Int {
  require epochs.size == tasks.size, unit >= 1

  range_list(0, tasks.size)
    .sum(i => if first <= epochs[i] <= last { tasks[i].size / unit } else { 0 })
}

pub proof fn too_large_rules_out(tasks: [Task], policy: Policy, i: Int) {
  require 0 <= i < tasks.size, tasks[i].size > policy.budget_bytes
  claim none_fits(tasks, policy)

  prove every schedule: Schedule {
    if schedule.epochs.size == tasks.size {
      tasks[i].size <= load(tasks, schedule.epochs, schedule.epochs[i])
    }
  }
}

pub proof fn overload_rules_out(tasks: [Task], policy: Policy, epoch: Int, unit: Int) {
  require 1 <= epoch <= policy.max_age, unit >= 1, is_overloaded(tasks, policy, epoch, unit)
  claim none_fits(tasks, policy)

  prove every schedule: Schedule {
    if fits(tasks, policy, schedule.epochs) { not is_overloaded(tasks, policy, epoch, unit) }
  } by {
    budgets_add_up(tasks, policy, schedule.epochs, epoch, unit)
  }
}

pub proof fn budgets_add_up(tasks: [Task], policy: Policy, epochs: [Int], last: Int, unit: Int) {
  require fits(tasks, policy, epochs), 0 <= last <= policy.max_age, unit >= 1
  claim units_in(tasks, epochs, 1, last, unit) <= last * (policy.budget_bytes / unit)

  if last > 0 {
    budgets_add_up(tasks, policy, epochs, last - 1, unit)
    rounds_down(tasks, epochs, last, unit)
    prove units_in(tasks, epochs, last, last, unit) <= policy.budget_bytes / unit
  }
}

proof fn rounds_down(tasks: [Task], epochs: [Int], epoch: Int, unit: Int) {
  require epochs.size == tasks.size, unit >= 1
  claim units_in(tasks, epochs, epoch, epoch, unit) * unit <= load(tasks, epochs, epoch)

  if tasks.size > 0 {
    last = tasks.size - 1
    rounds_down(tasks[..last], epochs[..last], epoch, unit)
  }
}
