// What stands in the way of a plan. There's a function here for each reason that a report can give.
import ./bounds { units_due, units_in }
import ./clashes
import ./packing { Packing }
import ./plan { has_no_plan }
import ./policy { Epoch, Policy }
import ./reports
import ./schedule { Schedule, fits, has_no_schedule, meets_deadlines }
import ./snapshot { Object, Snapshot }
import ./work { Task }

pub type Reason =
  | too_large  // Each object is larger than the budget. The first is due by the epoch.
  | too_much_due  // The objects are all due by the epoch, and are more than the budgets up to it.
  | clashes  // The same, once those that have to be retagged to end a clash are counted too.
  | no_room  // The objects were left over when the rest were packed. The first is due by the epoch.

// It's certain unless the planner gave up looking for a plan.
pub data Report { reason: Reason, epoch: Epoch, objects: List<Object>, is_certain: Bool = true }

pub spec fn Report.is_true_of(self, heap: Snapshot, policy: Policy) -> Bool {
  @epoch <= policy.max_age and reports.are_from(heap, @objects) and match @reason {
    :too_large => reports.are_too_large(heap, policy, @objects, @epoch)
    :too_much_due => reports.are_too_much(heap, policy, @objects, @epoch)
    :clashes => reports.are_too_much_with_clashes(heap, policy, @objects, @epoch)
    :no_room => reports.are_left_over(heap, policy, @objects, @epoch)
  }
}

// It's certain, and rightly so.
pub spec fn Report.rules_out(self, heap: Snapshot, policy: Policy) -> Bool {
  @is_certain
    and @is_true_of(heap, policy)
    and has_no_plan(heap, policy)
    and has_no_schedule(heap, policy)
}

pub fn too_large(heap: Snapshot, policy: Policy, by_age: [Task]) -> Report? {
  proved require work.stand_for_ages(by_age, heap, policy)
  claim if result is some(report) { report.rules_out(heap, policy) }

  positions = work.positions_where(by_age, task => task.size > policy.budget_bytes)
  if positions.is_empty() { return none }
  proof bounds.too_large_rules_out(by_age, policy, positions[0])
  proof schedule.rules_out_plans(heap, policy, by_age)
  misfits(:too_large, positions, heap, by_age)
}

pub fn too_much_due(heap: Snapshot, policy: Policy, by_age: [Task]) -> Report? {
  proved require work.stand_for_ages(by_age, heap, policy)
  claim if result is some(report) { report.rules_out(heap, policy) }

  epoch = try bounds.first_overload(by_age, policy)
  proof bounds.overload_rules_out(by_age, policy, epoch, 1)
  proof schedule.rules_out_plans(heap, policy, by_age)
  Report { reason: :too_much_due, epoch, objects: due_by(epoch, heap, by_age) }
}

// Reports the objects that are due by `epoch`, if they're more than the budgets up to it. `settled`
// has to leave as little due by then as any way of settling the clashes does.
pub fn too_much_with_clashes(
  heap: Snapshot,
  policy: Policy,
  tasks: [Task],
  settled: [Task],
  epoch: Epoch,
) -> Report? {
  proved require work.stand_for(tasks, heap, policy) and epoch <= policy.max_age
  proved require clashes.are_settled(settled, tasks) and every schedule: Schedule {
    if meets_deadlines(tasks, schedule.epochs) {
      units_due(settled, epoch, 1) <= units_in(tasks, schedule.epochs, 1, epoch, 1)
    }
  }

  claim if result is some(report) { report.rules_out(heap, policy) }

  objects = due_by(epoch, heap, settled)
  if objects.sum(object => object.size()) <= epoch * policy.budget_bytes { return none }
  prove every other: Schedule { not fits(tasks, policy, other.epochs) } by {
    if fits(tasks, policy, other.epochs) {
      bounds.budgets_add_up(tasks, policy, other.epochs, epoch, 1)
    }
  }

  proof schedule.rules_out_plans(heap, policy, tasks)
  Report { reason: :clashes, epoch, objects }
}

// The objects that a packing left over. It's for the caller to find out whether that's certain.
pub fn no_room(
  heap: Snapshot,
  policy: Policy,
  tasks: [Task],
  settled: [Task],
  packed: Packing,
) -> Report {
  proved require work.stand_for(tasks, heap, policy) and clashes.are_settled(settled, tasks)
  proved require packed.epochs.size == tasks.size
    and work.are_positions(packed.left_over, tasks.size)
  proved require packing.leaves_no_room(settled, policy, packed.placed())
  claim result.reason is :no_room and result.is_true_of(heap, policy)

  report = misfits(:no_room, packed.left_over, heap, settled)
  proof reports.left_over_by_packing(
    heap,
    policy,
    report.objects,
    report.epoch,
    settled,
    packed.placed(),
  )
  report
}

fn due_by(epoch: Epoch, heap: Snapshot, tasks: [Task]) -> List<Object> {
  proved require tasks.size == heap.unpinned.size
  proved require every i in 0..tasks.size { tasks[i].size == heap.unpinned[i].size() }
  claim result.sum(object => object.size()) == units_due(tasks, epoch, 1)
  claim reports.are_from(heap, result)
  claim every i in 0..tasks.size { result.has(heap.unpinned[i]) == (tasks[i].deadline <= epoch) }

  proof heap.is_in_order()
  var objects = List<Object>()
  for i, task in tasks {
    invariant objects.sum(object => object.size()) == units_due(tasks[..i], epoch, 1)
    invariant every object in objects { i == tasks.size or object.start < heap.unpinned[i].start }

    if task.deadline <= epoch { objects.push(heap.unpinned[i]) }
  }

  objects
}

// Reports objects that have nowhere to go, at the epoch when the first of them is due.
fn misfits(reason: Reason, positions: [Int], heap: Snapshot, tasks: [Task]) -> Report {
  proved require tasks.size == heap.unpinned.size and work.are_positions(positions, tasks.size)
  claim result.reason == reason and result.is_certain and reports.are_from(heap, result.objects)
  claim every i in 0..tasks.size { result.objects.has(heap.unpinned[i]) == positions.has(i) }
  claim every i in positions { result.epoch <= tasks[i].deadline }
  claim any i in positions { result.epoch == tasks[i].deadline }

  proof heap.is_in_order()
  epoch = positions.map(i => tasks[i].deadline).min() else panic("a report has an object")
  Report { reason, epoch, objects: positions.map(i => heap.unpinned[i]) }
}
