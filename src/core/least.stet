// The least budget that can be found to have a plan. It depends on nothing but the snapshot and
// `max_age`, so every report on those gives the same advice.
import ./balance
import ./bisect { no_limit }
import ./bounds
import ./clashes
import ./floors
import ./horizon
import ./packing
import ./plan { Plan }
import ./planner
import ./search { Outcome }
import ./snapshot { Budget, Epoch, Policy, Snapshot, max_budget_bytes }
import ./work { Task }

// The plan's budget is its peak. There's no plan if even the largest budget gets a report.
pub data Least { floor_bytes: Int, plan: Plan? }

pub fn Least.is_within(self, budget_bytes: Budget) -> Bool {
  @plan is some(plan) and plan.policy.budget_bytes <= budget_bytes
}

// With this many objects or fewer, no search gives up.
pub const max_exact_objects = 8

// The steps for each budget that's tried, where the planner has only one budget to spend them on.
pub const steps_per_try = search.usual_max_steps / 16

pub fn find(heap: Snapshot, max_age: Epoch) -> Least {
  widest = Policy { budget_bytes: max_budget_bytes, max_age }
  tasks = work.tasks_for(heap, widest)
  floor_bytes = floors.find(tasks, max_age)
  var known = match take planner.answer(heap, widest) {
    :planned(plan) => Known {
      floor_bytes,
      policy: Policy { budget_bytes: max(plan.peak_bytes(), 1), max_age },
      epochs: plan.retags.map(retag => retag.epoch),
    }
    :infeasible(report) => {
      ruled_out = if report.is_certain { max_budget_bytes } else { 0 }
      return Least { floor_bytes: max(floor_bytes, ruled_out + 1), plan: none }
    }
  }

  // Packing is quick, so it goes first, and leaves a narrow range for the slower ways.
  settled = evenest(tasks, widest, floor_bytes)
  known.narrow(tasks, settled, max_tries: no_limit, max_steps: 0)
  if tasks.size <= max_exact_objects {
    known.narrow(tasks, settled, max_tries: no_limit, max_steps: no_limit)
  } else {
    known.raise_floor(tasks)
    known.narrow(tasks, settled, max_tries: 800_000 / tasks.size, max_steps: steps_per_try)
  }

  plan =
    planner.spread_plan(heap, known.policy, clashes.settle_as(tasks, known.epochs), known.epochs)
  budget_bytes = max(plan.peak_bytes(), 1)
  Least { floor_bytes: known.floor_bytes, plan: plan.with_budget(budget_bytes) }
}

// Settles the clashes so that the highest pace is low.
fn evenest(tasks: [Task], policy: Policy, floor_bytes: Int) -> List<Task> {
  lightest = clashes.settle(tasks, focus: 1)
  pace = balance.highest_pace(balance.bytes_due(lightest, policy.max_age))
  if pace <= F64(floor_bytes) { return lightest }

  balanced = balance.settle(tasks, policy)
  is_better = balance.highest_pace(balance.bytes_due(balanced, policy.max_age)) < pace
  if is_better { balanced } else { lightest }
}

// The least budget is from `floor_bytes` up to that of `policy`, which `epochs` fit.
data Known { floor_bytes: Int, policy: Policy, epochs: List<Epoch> }

// Bisects between the floor and the best budget so far.
fn Known.narrow(edit self, tasks: [Task], settled: [Task], max_tries: Int, max_steps: Int) {
  // On a large heap, the last thousandth isn't worth the time.
  slack = if tasks.size > 100_000 { @floor_bytes / 1_000 } else { 0 }
  var low = max(@floor_bytes, 1)
  for tries in 0..max_tries {
    if low >= @policy.budget_bytes or (tries > 0 and low + slack >= @policy.budget_bytes) { break }
    policy = Policy { ..@policy, budget_bytes: bisect.next_try(low, @policy.budget_bytes, tries) }
    match take attempt(tasks, settled, policy, max_steps) {
      :found(epochs) => {
        @policy = policy
        @epochs = epochs
      }
      :impossible => {
        low = policy.budget_bytes + 1
        @floor_bytes = low
      }
      :gave_up => low = policy.budget_bytes + 1
    }
  }
}

// With no steps to spend, this only packs.
fn attempt(tasks: [Task], settled: [Task], policy: Policy, max_steps: Int) -> Outcome {
  packed = packing.pack(settled, policy)
  if packed.left_over.is_empty() { return :found(packed.epochs) }
  if max_steps == 0 { return :gave_up }
  if planner.repaired(settled, policy, packed, max_steps) is some(epochs) { return :found(epochs) }
  horizon.run(tasks, policy, max_steps)
}

// Rules out the budgets that would only do if tasks could be split.
fn Known.raise_floor(edit self, tasks: [Task]) {
  @floor_bytes = bisect.least_passing(
    @floor_bytes,
    @policy.budget_bytes,
    no_limit,
    budget_bytes => {
      not bounds.are_too_coarse(tasks, Policy { ..@policy, budget_bytes })
    },
  )
}
