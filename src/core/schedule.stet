// What the proofs mean by a way to do some tasks. Every plan gives one, so if there's no schedule
// that fits, there's no plan.
import ./plan { Plan, Retag, bytes_in, has_no_plan, tag_after }
import ./policy { Policy }
import ./snapshot { Snapshot }
import ./work { Task }

// An epoch for each task, at the task's own position.
pub spec data Schedule { epochs: List<Int> }

pub spec fn fits(tasks: [Task], policy: Policy, epochs: [Int]) -> Bool {
  meets_deadlines(tasks, epochs)
    and (every task in tasks { task.deadline <= policy.max_age })
    and are_in_budget(tasks, policy, epochs)
}

// Every task is done when it's due, and one of each pair that clashes is done in epoch 1.
pub spec fn meets_deadlines(tasks: [Task], epochs: [Int]) -> Bool {
  epochs.size == tasks.size
    and (every i in 0..tasks.size { 1 <= epochs[i] <= tasks[i].deadline })
    and every i in 1..tasks.size {
      if tasks[i].clashes { epochs[i - 1] == 1 or epochs[i] == 1 }
    }
}

pub spec fn are_in_time(tasks: [Task], policy: Policy, epochs: [Int]) -> Bool {
  epochs.size == tasks.size
    and every i in 0..tasks.size { 1 <= epochs[i] <= tasks[i].deadline <= policy.max_age }
}

pub spec fn are_in_budget(tasks: [Task], policy: Policy, epochs: [Int]) -> Bool {
  epochs.size == tasks.size
    and every epoch in 1..=policy.max_age { load(tasks, epochs, epoch) <= policy.budget_bytes }
}

pub spec fn none_fits(tasks: [Task], policy: Policy) -> Bool {
  every schedule: Schedule { not fits(tasks, policy, schedule.epochs) }
}

pub spec fn has_no_schedule(heap: Snapshot, policy: Policy) -> Bool {
  every tasks: List<Task> {
    if work.stand_for(tasks, heap, policy) { none_fits(tasks, policy) }
  }
}

// The bytes that are scheduled in `epoch`.
pub spec fn load(tasks: [Task], epochs: [Int], epoch: Int) -> Int {
  require epochs.size == tasks.size

  range_list(0, tasks.size).sum(i => if epochs[i] == epoch { tasks[i].size } else { 0 })
}

// How an epoch's load changes when the task `i` moves to the epoch `to`.
pub proof fn moves_load(tasks: [Task], placed: [Int], i: Int, to: Int, epoch: Int) {
  require 0 <= i < tasks.size == placed.size
  claim load(tasks, placed.with_item_at(i, to), epoch)
    == load(tasks, placed, epoch)
      + (if to == epoch { tasks[i].size } else { 0 })
      - (if placed[i] == epoch { tasks[i].size } else { 0 })
}

pub spec fn of_plan(plan: Plan) -> [Int] { plan.retags.map(retag => Int(retag.epoch)) }

pub proof fn plan_fits(plan: Plan, heap: Snapshot, tasks: [Task]) {
  require plan.is_for(heap)
  require work.stand_for(tasks, heap, plan.policy) or work.stand_for_ages(tasks, heap, plan.policy)
  claim fits(tasks, plan.policy, of_plan(plan))

  prove every epoch in 1..=plan.policy.max_age {
    load(tasks, of_plan(plan), epoch) == bytes_in(plan.retags, epoch)
  }

  // Neighbors have different tags after epoch 1, so if they began with the same, one goes then.
  prove every i in 1..tasks.size {
    if tasks[i].clashes {
      tag_after(plan.retags[i - 1], 1) != tag_after(plan.retags[i], 1)
    }
  }
}

pub proof fn rules_out_plans(heap: Snapshot, policy: Policy, tasks: [Task]) {
  require work.stand_for(tasks, heap, policy) or work.stand_for_ages(tasks, heap, policy)
  claim if none_fits(tasks, policy) { has_no_plan(heap, policy) and has_no_schedule(heap, policy) }

  // Clashes with pinned objects only make deadlines sooner.
  prove every other: List<Task> {
    every schedule: Schedule {
      if work.stand_for(other, heap, policy) and fits(other, policy, schedule.epochs) {
        fits(tasks, policy, schedule.epochs)
      }
    }
  }

  prove every plan: Plan {
    if plan.policy == policy and plan.is_for(heap) { not none_fits(tasks, policy) }
  } by {
    plan_fits(plan, heap, tasks)
  }
}

pub proof fn loads_agree(tasks: [Task], epochs: [Int], retags: [Retag], epoch: Int) {
  require tasks.size == retags.size == epochs.size
  require every i in 0..tasks.size {
    tasks[i].size == retags[i].object.end - retags[i].object.start and retags[i].epoch == epochs[i]
  }

  claim load(tasks, epochs, epoch) == bytes_in(retags, epoch)
}
