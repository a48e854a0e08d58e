// From a snapshot to a plan, or to a report of why there's none.
import ./balance
import ./bounds
import ./clashes
import ./obstacles { Report }
import ./packing { Packing }
import ./plan { Plan, has_no_plan }
import ./policy { Epoch, Policy }
import ./repair
import ./schedule { are_in_budget, are_in_time, fits, has_no_schedule }
import ./search
import ./snapshot { Snapshot }
import ./work { Task }

// A team gets `advice.answer`, which adds to this, and may have a plan where the planner gave up.
pub type Verdict = planned(Plan) | infeasible(Report)

pub fn decide(heap: Snapshot, policy: Policy, max_steps: Int = search.usual_max_steps) -> Verdict {
  claim if result is :planned(plan) { plan.policy == policy and plan.is_for(heap) }

  // Nobody is told for certain that a snapshot is infeasible when it has a plan.
  claim if result is :infeasible(report) and report.is_certain {
    has_no_plan(heap, policy) and has_no_schedule(heap, policy)
  }

  // A report names the snapshot's own objects, and they would break the budget at its epoch.
  claim if result is :infeasible(report) { report.is_true_of(heap, policy) }

  // Only a search that gave up leaves any doubt.
  claim if result is :infeasible(report) { report.is_certain or report.reason is :no_room }

  by_age = work.tasks_by_age(heap, policy)
  if obstacles.too_large(heap, policy, by_age) is some(report) { return :infeasible(report) }
  if obstacles.too_much_due(heap, policy, by_age) is some(report) { return :infeasible(report) }

  // From here on, clashes with pinned objects count too. Every plan still fits these tasks.
  tasks = work.hurried_by_pins(by_age, heap)
  (settled, overloaded) = first_settling(tasks, policy)
  if overloaded is some(epoch)
      and obstacles.too_much_with_clashes(heap, policy, tasks, settled, epoch) is some(report) {
    return :infeasible(report)
  }

  packed = packing.pack(settled, policy)
  if packed.left_over.is_empty() {
    return :planned(spread_plan(heap, policy, settled, packed.epochs))
  }

  report = obstacles.no_room(heap, policy, tasks, settled, packed)
  match take try_harder(heap, policy, tasks, settled, packed, max_steps) {
    :found(plan) => :planned(plan)
    :impossible => :infeasible(report)
    :gave_up => :infeasible(Report { ..report, is_certain: false })
  }
}

// Whether the packing that `decide` begins with has room for everything, so that there's a plan.
pub fn packs_at_once(heap: Snapshot, policy: Policy) -> Bool {
  (settled, _) = first_settling(work.tasks_for(heap, policy), policy)
  bounds.first_overload(settled, policy) is none
    and packing.pack(settled, policy).left_over.is_empty()
}

// Settles the clashes so that epoch 1 is as light as it can be. If that overloads an epoch, it
// settles them for that one instead, and returns it too.
fn first_settling(tasks: [Task], policy: Policy) -> (List<Task>, Epoch?) {
  lightest = clashes.settle(tasks, focus: 1)
  epoch = bounds.first_overload(lightest, policy) else return (lightest, none)
  (clashes.settle(tasks, focus: epoch), epoch)
}

type Finding = found(Plan) | impossible | gave_up

// The slower ways, for when packing `settled` has left some tasks over.
fn try_harder(
  heap: Snapshot,
  policy: Policy,
  tasks: [Task],
  settled: [Task],
  packed: Packing,
  max_steps: Int,
) -> Finding {
  proved require work.stand_for(tasks, heap, policy) and clashes.are_settled(settled, tasks)
  proved require are_in_time(settled, policy, packed.epochs)
  claim if result is :found(plan) { plan.policy == policy and plan.is_for(heap) }
  claim if result is :impossible { has_no_plan(heap, policy) and has_no_schedule(heap, policy) }

  proof schedule.rules_out_plans(heap, policy, tasks)
  if bounds.are_too_coarse(tasks, policy) { return :impossible }
  if repaired(settled, policy, packed, max_steps) is some(epochs) {
    return :found(spread_plan(heap, policy, settled, epochs))
  }

  if tasks.any(task => task.clashes) {
    balanced = balance.settle(tasks, policy)
    if repaired(balanced, policy, packing.pack(balanced, policy), max_steps) is some(epochs) {
      return :found(spread_plan(heap, policy, balanced, epochs))
    }
  }

  match take search.run(tasks, policy, max_steps) {
    :found(epochs) => :found(settle_and_spread(heap, policy, tasks, epochs))
    :impossible => :impossible
    :gave_up => :gave_up
  }
}

// Returns epochs that are all within the budget, if a repair of the packing finds some.
pub fn repaired(settled: [Task], policy: Policy, packed: Packing, max_steps: Int) -> List<Epoch>? {
  proved require are_in_time(settled, policy, packed.epochs)
  claim if result is some(epochs) {
    are_in_time(settled, policy, epochs) and are_in_budget(settled, policy, epochs)
  }

  if bounds.first_overload(settled, policy) is not none { return none }
  var epochs = copy packed.epochs
  packing.spread(settled, policy, edit epochs)
  is_mended = repair.run(settled, policy, edit epochs, repair_tries(settled, max_steps))
  if is_mended { epochs } else { none }
}

// A try costs several steps of the search, and a few tasks don't have many swaps to try.
fn repair_tries(tasks: [Task], max_steps: Int) -> Int {
  min(max_steps / 4, 1_000 * tasks.size * tasks.size)
}

// Evens out epochs that fit, and leaves each clash settled as they have it.
fn settle_and_spread(
  heap: Snapshot,
  policy: Policy,
  tasks: [Task],
  take epochs: List<Epoch>,
) -> Plan {
  proved require work.stand_for(tasks, heap, policy) and fits(tasks, policy, epochs)
  claim result.policy == policy and result.is_for(heap)

  settled = clashes.settle_as(tasks, epochs)
  proof clashes.settled_fit(tasks, settled, policy, epochs)
  spread_plan(heap, policy, settled, epochs)
}

fn spread_plan(heap: Snapshot, policy: Policy, settled: [Task], take epochs: List<Epoch>) -> Plan {
  proved require are_settled_for(settled, heap, policy)
  proved require are_in_time(settled, policy, epochs) and are_in_budget(settled, policy, epochs)
  claim result.policy == policy and result.is_for(heap)

  // The schedulers never propose epochs that are refused.
  claim every Plan.new(_, _, _) returned plan { plan is not none }

  packing.spread(settled, policy, edit epochs)
  prove every tasks: List<Task> {
    if work.stand_for(tasks, heap, policy) and clashes.are_settled(settled, tasks) {
      fits(tasks, policy, epochs)
    }
  }

  Plan(heap, policy, epochs) else panic("the schedulers keep the rules")
}

spec fn are_settled_for(settled: [Task], heap: Snapshot, policy: Policy) -> Bool {
  any tasks: List<Task> {
    work.stand_for(tasks, heap, policy) and clashes.are_settled(settled, tasks)
  }
}
