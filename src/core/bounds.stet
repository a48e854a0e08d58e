// Quick ways to show that tasks can't fit the budget.
import ./snapshot { Epoch, Policy }
import ./work { Task }

// Returns the first epoch by which more is due than the epochs so far can hold. Sizes and the
// budget are counted in whole `unit`s of bytes, so a large unit shows room that can't be used.
pub fn first_overload(tasks: [Task], policy: Policy, unit: Int = 1) -> Epoch? {
  require unit >= 1

  var due = List.filled(policy.max_age, 0)
  for task in tasks { due[task.deadline - 1] += task.size / unit }

  var total = 0
  for epoch in 1..=policy.max_age {
    total += due[epoch - 1]
    if total > epoch * (policy.budget_bytes / unit) { return epoch }
  }

  none
}

// Whether tasks are sure not to fit because they can't be split, as when each takes just over half
// of the budget, or all sizes are multiples of 16 and the budget isn't.
pub fn are_too_coarse(tasks: [Task], policy: Policy) -> Bool {
  var common = 0
  for task in tasks { common = common.gcd(task.size) }
  if common > 1 and first_overload(tasks, policy, common) is not none { return true }

  for parts in 2..=16 {
    if first_overload(tasks, policy, policy.budget_bytes / parts + 1) is not none { return true }
  }

  false
}
