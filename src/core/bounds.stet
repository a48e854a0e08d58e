// Quick ways to show that tasks can't fit the budget.
import ./plan { Plan, Retag, bytes_in }
import ./snapshot { Epoch, Policy, Snapshot }
import ./work { Task }

// Returns the first epoch by which more is due than the epochs so far can hold. Sizes and the
// budget are counted in whole `unit`s of bytes, so a large unit shows room that can't be used.
pub fn first_overload(tasks: [Task], policy: Policy, unit: Int = 1) -> Epoch? {
  require unit >= 1
  claim if unit == 1 and result is some(epoch) {
    epoch <= policy.max_age and bytes_due(tasks, epoch) > epoch * policy.budget_bytes
  }

  var due = List.filled(policy.max_age, 0)
  for at, task in tasks {
    invariant if unit == 1 {
      every epoch in 1..=policy.max_age {
        due[epoch - 1] == bytes_due(tasks[..at], epoch) - bytes_due(tasks[..at], epoch - 1)
      }
    }

    due[task.deadline - 1] += task.size / unit
  }

  var total = 0
  for epoch in 1..=policy.max_age {
    invariant if unit == 1 { total == bytes_due(tasks, epoch - 1) }

    total += due[epoch - 1]
    if total > epoch * (policy.budget_bytes / unit) { return epoch }
  }

  none
}

// Whether tasks are sure not to fit because they can't be split, as when each takes just over half
// of the budget, or all sizes are multiples of 16 and the budget isn't.
pub fn are_too_coarse(tasks: [Task], policy: Policy) -> Bool {
  var common = 0
  for task in tasks { common = common.gcd(task.size) }
  if common > 1 and first_overload(tasks, policy, common) is not none { return true }

  for parts in 2..=16 {
    if first_overload(tasks, policy, policy.budget_bytes / parts + 1) is not none { return true }
  }

  false
}

pub spec fn bytes_due(tasks: [Task], epoch: Int) -> Int {
  tasks.sum(task => if task.deadline <= epoch { task.size } else { 0 })
}

spec fn bytes_through(retags: [Retag], epoch: Int) -> Int {
  retags.sum(retag => if retag.epoch <= epoch { retag.object.end - retag.object.start } else { 0 })
}

// No task is larger than the budget, and what's due by each epoch fits in the budgets up to it.
pub spec fn are_met(tasks: [Task], policy: Policy) -> Bool {
  (every i in 0..tasks.size { tasks[i].size <= policy.budget_bytes })
    and every epoch in 1..=policy.max_age { bytes_due(tasks, epoch) <= epoch * policy.budget_bytes }
}

pub proof fn hold_for_any_plan(plan: Plan, heap: Snapshot, tasks: [Task]) {
  require plan.is_for(heap), work.stand_for(tasks, heap, plan.policy)
  claim are_met(tasks, plan.policy)

  prove every i in 0..tasks.size { tasks[i].size <= plan.policy.budget_bytes } by {
    counts_in_its_epoch(plan.retags, i)
  }

  prove every epoch in 1..=plan.policy.max_age {
    bytes_due(tasks, epoch) <= epoch * plan.policy.budget_bytes
  } by {
    due_is_done(tasks, plan.retags, epoch)
    budgets_add_up(plan, epoch)
  }
}

proof fn counts_in_its_epoch(retags: [Retag], i: Int) {
  require 0 <= i < retags.size
  claim retags[i].object.end - retags[i].object.start <= bytes_in(retags, retags[i].epoch)
}

proof fn due_is_done(tasks: [Task], retags: [Retag], epoch: Int) {
  require tasks.size == retags.size
  require every i in 0..tasks.size {
    tasks[i].size == retags[i].object.end - retags[i].object.start
      and retags[i].epoch <= tasks[i].deadline
  }

  claim bytes_due(tasks, epoch) <= bytes_through(retags, epoch)

  if tasks.size > 0 {
    due_is_done(tasks[..tasks.size - 1], retags[..tasks.size - 1], epoch)
  }
}

proof fn budgets_add_up(plan: Plan, epoch: Int) {
  require 0 <= epoch <= plan.policy.max_age
  claim bytes_through(plan.retags, epoch) <= epoch * plan.policy.budget_bytes

  if epoch > 0 {
    budgets_add_up(plan, epoch - 1)
    prove bytes_through(plan.retags, epoch)
      == bytes_through(plan.retags, epoch - 1) + bytes_in(plan.retags, epoch)
  }
}
