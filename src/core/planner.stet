// From a snapshot to a plan, or to a report of why there's none.
import ./balance
import ./bounds
import ./clashes
import ./packing { Packing }
import ./plan { Plan, has_no_plan }
import ./repair
import ./reports
import ./schedule { Schedule, are_in_budget, are_in_time, fits }
import ./search
import ./snapshot { Epoch, Object, Policy, Snapshot }
import ./work { Task }

pub type Reason =
  | too_large  // Each object is larger than the budget. The first is due by the epoch.
  | too_much_due  // The objects are all due by the epoch, and are more than the budgets up to it.
  | clashes  // The same, once those that have to be retagged to end a clash are counted too.
  | no_room  // The objects were left over when the rest were packed. The first is due by the epoch.

// It's certain unless the planner gave up looking for a plan.
pub data Report { reason: Reason, epoch: Epoch, objects: List<Object>, is_certain: Bool = true }

pub spec fn Report.is_true_of(self, heap: Snapshot, policy: Policy) -> Bool {
  @epoch <= policy.max_age and reports.are_from(heap, @objects) and match @reason {
    :too_large => reports.are_too_large(heap, policy, @objects, @epoch)
    :too_much_due => reports.are_too_much(heap, policy, @objects, @epoch)
    :clashes => reports.are_too_much_with_clashes(heap, policy, @objects, @epoch)
    :no_room => reports.are_left_over(heap, policy, @objects, @epoch)
  }
}

// A team gets `advice.answer`, which adds to this, and may have a plan where the planner gave up.
pub type Verdict = planned(Plan) | infeasible(Report)

pub fn decide(heap: Snapshot, policy: Policy, max_steps: Int = search.usual_max_steps) -> Verdict {
  claim if result is :planned(plan) { plan.policy == policy and plan.is_for(heap) }

  // Nobody is told for certain that a snapshot is infeasible when it has a plan.
  claim if result is :infeasible(report) and report.is_certain { has_no_plan(heap, policy) }

  // A report names the snapshot's own objects, and they would break the budget at its epoch.
  claim if result is :infeasible(report) { report.is_true_of(heap, policy) }

  // Only a search that gave up leaves any doubt.
  claim if result is :infeasible(report) { report.is_certain or report.reason is :no_room }

  by_age = work.tasks_by_age(heap, policy)
  proof schedule.rules_out_plans(heap, policy, by_age)

  too_large = work.positions_where(by_age, task => task.size > policy.budget_bytes)
  if not too_large.is_empty() {
    proof bounds.too_large_rules_out(by_age, policy, too_large[0])
    return :infeasible(misfits(:too_large, too_large, heap, by_age))
  }

  if bounds.first_overload(by_age, policy) is some(epoch) {
    proof bounds.overload_rules_out(by_age, policy, epoch, 1)
    return :infeasible(Report {
      reason: :too_much_due,
      epoch,
      objects: due_by(epoch, heap, by_age),
    })
  }

  // From here on, clashes with pinned objects count too. Every plan still fits these tasks.
  tasks = work.hurried_by_pins(by_age, heap)
  proof schedule.rules_out_plans(heap, policy, tasks)

  // Keep the first epoch as light as possible, unless that overloads a later one.
  var settled = clashes.settle(tasks, focus: 1)
  if bounds.first_overload(settled, policy) is some(epoch) {
    settled = clashes.settle(tasks, focus: epoch)
    objects = due_by(epoch, heap, settled)
    if objects.sum(object => object.size()) > epoch * policy.budget_bytes {
      prove every other: Schedule { not fits(tasks, policy, other.epochs) } by {
        if fits(tasks, policy, other.epochs) {
          bounds.budgets_add_up(tasks, policy, other.epochs, epoch, 1)
        }
      }

      return :infeasible(Report { reason: :clashes, epoch, objects })
    }
  }

  packed = packing.pack(settled, policy)
  if packed.left_over.is_empty() {
    return :planned(spread_plan(heap, policy, settled, packed.epochs))
  }

  left_over = no_room(heap, policy, tasks, settled, packed)
  if bounds.are_too_coarse(tasks, policy) { return :infeasible(left_over) }

  if repaired(settled, policy, packed, max_steps) is some(epochs) {
    return :planned(spread_plan(heap, policy, settled, epochs))
  }

  if tasks.any(task => task.clashes) {
    settled = balance.settle(tasks, policy)
    if repaired(settled, policy, packing.pack(settled, policy), max_steps) is some(epochs) {
      return :planned(spread_plan(heap, policy, settled, epochs))
    }
  }

  match take search.run(tasks, policy, max_steps) {
    :found(epochs) => {
      settled = clashes.settle_as(tasks, epochs)
      proof clashes.settled_fit(tasks, settled, policy, epochs)
      :planned(spread_plan(heap, policy, settled, epochs))
    }
    :impossible => :infeasible(left_over)
    :gave_up => :infeasible(Report { ..left_over, is_certain: false })
  }
}

// Returns epochs that are all within the budget, if a repair of the packing finds some.
pub fn repaired(settled: [Task], policy: Policy, packed: Packing, max_steps: Int) -> List<Epoch>? {
  proved require are_in_time(settled, policy, packed.epochs)
  claim if result is some(epochs) {
    are_in_time(settled, policy, epochs) and are_in_budget(settled, policy, epochs)
  }

  if bounds.first_overload(settled, policy) is not none { return none }
  var epochs = copy packed.epochs
  packing.spread(settled, policy, edit epochs)
  is_mended = repair.run(settled, policy, edit epochs, repair_tries(settled, max_steps))
  if is_mended { epochs } else { none }
}

// A try costs several steps of the search, and a few tasks don't have many swaps to try.
fn repair_tries(tasks: [Task], max_steps: Int) -> Int {
  min(max_steps / 4, 1_000 * tasks.size * tasks.size)
}

pub fn spread_plan(
  heap: Snapshot,
  policy: Policy,
  settled: [Task],
  take epochs: List<Epoch>,
) -> Plan {
  proved require are_settled_for(settled, heap, policy)
  proved require are_in_time(settled, policy, epochs) and are_in_budget(settled, policy, epochs)
  claim result.policy == policy and result.is_for(heap)

  // The schedulers never propose epochs that are refused.
  claim every Plan.new(_, _, _) returned plan { plan is not none }

  packing.spread(settled, policy, edit epochs)
  prove every tasks: List<Task> {
    if work.stand_for(tasks, heap, policy) and clashes.are_settled(settled, tasks) {
      fits(tasks, policy, epochs)
    }
  }

  Plan(heap, policy, epochs) else panic("the schedulers keep the rules")
}

pub spec fn are_settled_for(settled: [Task], heap: Snapshot, policy: Policy) -> Bool {
  any tasks: List<Task> {
    work.stand_for(tasks, heap, policy) and clashes.are_settled(settled, tasks)
  }
}

fn no_room(
  heap: Snapshot,
  policy: Policy,
  tasks: [Task],
  settled: [Task],
  packed: Packing,
) -> Report {
  proved require work.stand_for(tasks, heap, policy) and clashes.are_settled(settled, tasks)
  proved require packed.epochs.size == tasks.size
    and work.are_positions(packed.left_over, tasks.size)
  proved require packing.leaves_no_room(settled, policy, packed.placed())
  claim result.reason is :no_room and result.is_true_of(heap, policy)

  report = misfits(:no_room, packed.left_over, heap, settled)
  proof reports.left_over_by_packing(
    heap,
    policy,
    report.objects,
    report.epoch,
    settled,
    packed.placed(),
  )
  report
}

fn due_by(epoch: Epoch, heap: Snapshot, tasks: [Task]) -> List<Object> {
  proved require tasks.size == heap.unpinned.size
  proved require every i in 0..tasks.size { tasks[i].size == heap.unpinned[i].size() }
  claim result.sum(object => object.size()) == bounds.units_due(tasks, epoch, 1)
  claim reports.are_from(heap, result)
  claim every i in 0..tasks.size { result.has(heap.unpinned[i]) == (tasks[i].deadline <= epoch) }

  proof heap.is_in_order()
  var objects = List<Object>()
  for i, task in tasks {
    invariant objects.sum(object => object.size()) == bounds.units_due(tasks[..i], epoch, 1)
    invariant every object in objects { i == tasks.size or object.start < heap.unpinned[i].start }

    if task.deadline <= epoch { objects.push(heap.unpinned[i]) }
  }

  objects
}

// Reports objects that have nowhere to go, at the epoch when the first of them is due.
fn misfits(reason: Reason, positions: [Int], heap: Snapshot, tasks: [Task]) -> Report {
  proved require tasks.size == heap.unpinned.size and work.are_positions(positions, tasks.size)
  claim result.reason == reason and result.is_certain and reports.are_from(heap, result.objects)
  claim every i in 0..tasks.size { result.objects.has(heap.unpinned[i]) == positions.has(i) }
  claim every i in positions { result.epoch <= tasks[i].deadline }
  claim any i in positions { result.epoch == tasks[i].deadline }

  proof heap.is_in_order()
  epoch = positions.map(i => tasks[i].deadline).min() else panic("a report has an object")
  Report { reason, epoch, objects: positions.map(i => heap.unpinned[i]) }
}
