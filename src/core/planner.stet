// From a snapshot to a plan, or to a report of why there's none.
import ./bounds
import ./clashes
import ./packing
import ./plan { Plan, has_no_plan }
import ./repair
import ./schedule { Schedule, fits }
import ./search
import ./snapshot { Epoch, Object, Policy, Snapshot }
import ./work { Task }

pub type Reason =
  | too_large  // Each object is larger than the budget. The first is due by the epoch.
  | too_much_due  // The objects are all due by the epoch, and are more than the budgets up to it.
  | clashes  // The same, once those that have to be retagged to end a clash are counted too.
  | no_room  // The objects were left over when the rest were packed. The first is due by the epoch.

// It's certain unless the planner gave up looking for a plan.
pub data Report { reason: Reason, epoch: Epoch, objects: List<Object>, is_certain: Bool = true }

pub type Answer = planned(Plan) | infeasible(Report)

pub fn answer(heap: Snapshot, policy: Policy, max_steps: Int = search.usual_max_steps) -> Answer {
  claim if result is :planned(plan) { plan.policy == policy and plan.is_for(heap) }

  // Nobody is told for certain that a snapshot is infeasible when it has a plan.
  claim if result is :infeasible(report) and report.is_certain { has_no_plan(heap, policy) }

  tasks = work.tasks_for(heap, policy)
  proof schedule.rules_out_plans(heap, policy, tasks)

  too_large = work.positions_where(tasks, task => task.size > policy.budget_bytes)
  if not too_large.is_empty() {
    proof bounds.too_large_rules_out(tasks, policy, too_large[0])
    return :infeasible(misfits(:too_large, too_large, heap, tasks))
  }

  if bounds.first_overload(tasks, policy) is some(epoch) {
    proof bounds.overload_rules_out(tasks, policy, epoch, 1)
    return :infeasible(Report { reason: :too_much_due, epoch, objects: due_by(epoch, heap, tasks) })
  }

  // Keep the first epoch as light as possible, unless that overloads a later one.
  var settled = clashes.settle(tasks, focus: 1)
  if bounds.first_overload(settled, policy) is some(epoch) {
    settled = clashes.settle(tasks, focus: epoch)
    objects = due_by(epoch, heap, settled)
    if objects.sum(object => object.size()) > epoch * policy.budget_bytes {
      prove every other: Schedule { not fits(tasks, policy, other.epochs) } by {
        if fits(tasks, policy, other.epochs) {
          bounds.budgets_add_up(tasks, policy, other.epochs, epoch, 1)
        }
      }

      return :infeasible(Report { reason: :clashes, epoch, objects })
    }
  }

  var packed = packing.pack(settled, policy)
  if packed.left_over.is_empty() {
    return :planned(spread_plan(heap, policy, settled, packed.epochs))
  }

  left_over = misfits(:no_room, packed.left_over, heap, settled)
  if bounds.are_too_coarse(tasks, policy) { return :infeasible(left_over) }

  packing.spread(settled, policy, edit packed.epochs)
  if repair.run(settled, policy, edit packed.epochs, repair_tries(tasks, max_steps)) {
    return :planned(spread_plan(heap, policy, settled, packed.epochs))
  }

  match take search.run(tasks, policy, max_steps) {
    :found(epochs) => :planned(spread_plan(heap, policy, clashes.settle_as(tasks, epochs), epochs))
    :impossible => :infeasible(left_over)
    :gave_up => :infeasible(Report { ..left_over, is_certain: false })
  }
}

// A try costs several steps of the search, and a few tasks don't have many swaps to try.
fn repair_tries(tasks: [Task], max_steps: Int) -> Int {
  min(max_steps / 4, 1_000 * tasks.size * tasks.size)
}

fn spread_plan(heap: Snapshot, policy: Policy, settled: [Task], take epochs: List<Epoch>) -> Plan {
  packing.spread(settled, policy, edit epochs)
  Plan(heap, policy, epochs) else panic("the schedulers keep the rules")
}

fn due_by(epoch: Epoch, heap: Snapshot, tasks: [Task]) -> List<Object> {
  proved require tasks.size == heap.objects.size
  proved require every i in 0..tasks.size { tasks[i].size == heap.objects[i].size() }
  claim result.sum(object => object.size()) == bounds.units_due(tasks, epoch, 1)

  var objects = List<Object>()
  for i, task in tasks {
    invariant objects.sum(object => object.size()) == bounds.units_due(tasks[..i], epoch, 1)

    if task.deadline <= epoch { objects.push(heap.objects[i]) }
  }

  objects
}

// Reports objects that have nowhere to go, at the epoch when the first of them is due.
fn misfits(reason: Reason, positions: [Int], heap: Snapshot, tasks: [Task]) -> Report {
  epoch = positions.map(i => tasks[i].deadline).min() else panic("a report has an object")
  Report { reason, epoch, objects: positions.map(i => heap.objects[i]) }
}
