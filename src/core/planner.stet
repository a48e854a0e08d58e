// From a snapshot to a plan, or to a report of why there's none.
import ./balance
import ./bounds
import ./clashes
import ./obstacles { Report }
import ./packing { Packing }
import ./plan { Plan, has_no_plan }
import ./repair
import ./schedule { Schedule, are_in_budget, are_in_time, fits }
import ./search
import ./snapshot { Epoch, Object, Policy, Snapshot }
import ./work { Task }

// A team gets `advice.answer`, which adds to this, and may have a plan where the planner gave up.
pub type Verdict = planned(Plan) | infeasible(Report)

pub fn decide(heap: Snapshot, policy: Policy, max_steps: Int = search.usual_max_steps) -> Verdict {
  claim if result is :planned(plan) { plan.policy == policy and plan.is_for(heap) }

  // Nobody is told for certain that a snapshot is infeasible when it has a plan.
  claim if result is :infeasible(report) and report.is_certain { has_no_plan(heap, policy) }

  // A report names the snapshot's own objects, and they would break the budget at its epoch.
  claim if result is :infeasible(report) { report.is_true_of(heap, policy) }

  // Only a search that gave up leaves any doubt.
  claim if result is :infeasible(report) { report.is_certain or report.reason is :no_room }

  by_age = work.tasks_by_age(heap, policy)
  if obstacles.too_large(heap, policy, by_age) is some(report) { return :infeasible(report) }
  if obstacles.too_much_due(heap, policy, by_age) is some(report) { return :infeasible(report) }

  // From here on, clashes with pinned objects count too. Every plan still fits these tasks.
  tasks = work.hurried_by_pins(by_age, heap)
  proof schedule.rules_out_plans(heap, policy, tasks)

  // Keep the first epoch as light as possible, unless that overloads a later one.
  var settled = clashes.settle(tasks, focus: 1)
  if bounds.first_overload(settled, policy) is some(epoch) {
    settled = clashes.settle(tasks, focus: epoch)
    if obstacles.too_much_with_clashes(heap, policy, tasks, settled, epoch) is some(report) {
      return :infeasible(report)
    }
  }

  packed = packing.pack(settled, policy)
  if packed.left_over.is_empty() {
    return :planned(spread_plan(heap, policy, settled, packed.epochs))
  }

  left_over = obstacles.no_room(heap, policy, tasks, settled, packed)
  if bounds.are_too_coarse(tasks, policy) { return :infeasible(left_over) }

  if repaired(settled, policy, packed, max_steps) is some(epochs) {
    return :planned(spread_plan(heap, policy, settled, epochs))
  }

  if tasks.any(task => task.clashes) {
    settled = balance.settle(tasks, policy)
    if repaired(settled, policy, packing.pack(settled, policy), max_steps) is some(epochs) {
      return :planned(spread_plan(heap, policy, settled, epochs))
    }
  }

  match take search.run(tasks, policy, max_steps) {
    :found(epochs) => {
      settled = clashes.settle_as(tasks, epochs)
      proof clashes.settled_fit(tasks, settled, policy, epochs)
      :planned(spread_plan(heap, policy, settled, epochs))
    }
    :impossible => :infeasible(left_over)
    :gave_up => :infeasible(Report { ..left_over, is_certain: false })
  }
}

// Returns epochs that are all within the budget, if a repair of the packing finds some.
pub fn repaired(settled: [Task], policy: Policy, packed: Packing, max_steps: Int) -> List<Epoch>? {
  proved require are_in_time(settled, policy, packed.epochs)
  claim if result is some(epochs) {
    are_in_time(settled, policy, epochs) and are_in_budget(settled, policy, epochs)
  }

  if bounds.first_overload(settled, policy) is not none { return none }
  var epochs = copy packed.epochs
  packing.spread(settled, policy, edit epochs)
  is_mended = repair.run(settled, policy, edit epochs, repair_tries(settled, max_steps))
  if is_mended { epochs } else { none }
}

// A try costs several steps of the search, and a few tasks don't have many swaps to try.
fn repair_tries(tasks: [Task], max_steps: Int) -> Int {
  min(max_steps / 4, 1_000 * tasks.size * tasks.size)
}

pub fn spread_plan(
  heap: Snapshot,
  policy: Policy,
  settled: [Task],
  take epochs: List<Epoch>,
) -> Plan {
  proved require are_settled_for(settled, heap, policy)
  proved require are_in_time(settled, policy, epochs) and are_in_budget(settled, policy, epochs)
  claim result.policy == policy and result.is_for(heap)

  // The schedulers never propose epochs that are refused.
  claim every Plan.new(_, _, _) returned plan { plan is not none }

  packing.spread(settled, policy, edit epochs)
  prove every tasks: List<Task> {
    if work.stand_for(tasks, heap, policy) and clashes.are_settled(settled, tasks) {
      fits(tasks, policy, epochs)
    }
  }

  Plan(heap, policy, epochs) else panic("the schedulers keep the rules")
}

pub spec fn are_settled_for(settled: [Task], heap: Snapshot, policy: Policy) -> Bool {
  any tasks: List<Task> {
    work.stand_for(tasks, heap, policy) and clashes.are_settled(settled, tasks)
  }
}
