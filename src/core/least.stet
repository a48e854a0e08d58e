// The least budget that can be found to have a plan. It depends on nothing but the snapshot and
// `max_age`, so every report on those gives the same advice.
import ./balance
import ./bisect { no_limit }
import ./bounds
import ./clashes
import ./effort
import ./floors { is_floor }
import ./horizon
import ./packing
import ./places
import ./plan { Plan, has_floor, has_no_plan, no_plan_gives_floor }
import ./planner
import ./rounding
import ./schedule { Schedule, fits, none_fits }
import ./search { Outcome }
import ./snapshot { Budget, Epoch, ObjectSize, Policy, Snapshot, max_budget_bytes }
import ./work { Task }

// The plan's budget is its peak. There's no plan if the floor and the largest budget get reports.
pub data Least { floor_bytes: Int, plan: Plan? }

pub fn Least.is_within(self, budget_bytes: Budget) -> Bool {
  @plan is some(plan) and plan.policy.budget_bytes <= budget_bytes
}

spec fn Least.is_true_of(self, heap: Snapshot, max_age: Epoch) -> Bool {
  has_floor(heap, max_age, @floor_bytes)
    and if @plan is some(plan) {
      plan.is_for(heap)
        and plan.policy.max_age == max_age
        and plan.policy.budget_bytes == max(plan.peak_bytes(), 1)
        and if heap.unpinned.size <= 8 { plan.policy.budget_bytes == max(@floor_bytes, 1) }
    }
}

// No budget that the other gives a plan is left without one.
spec fn Least.is_as_low_as(self, other: Least) -> Bool {
  if other.plan is some(plan) { @is_within(plan.policy.budget_bytes) }
}

// If the planner has a plan for the floor, the floor is the budget.
spec fn Least.meets_floor_if_planned(self, heap: Snapshot, max_age: Epoch) -> Bool {
  if 1 <= @floor_bytes <= max_budget_bytes
      and planner.answer(heap, Policy { budget_bytes: @floor_bytes, max_age }) is :planned(_) {
    @is_within(@floor_bytes)
  }
}

pub fn find(heap: Snapshot, max_age: Epoch) -> Least {
  claim result.is_true_of(heap, max_age) and result.meets_floor_if_planned(heap, max_age)
  claim result.is_as_low_as(narrowed(heap, max_age))
  claim if result.plan is none {
    planner.answer(heap, Policy { budget_bytes: max_budget_bytes, max_age }) is :infeasible(_)
  }

  var found = narrowed(heap, max_age)
  if found.is_loose() { found.raise_floor_by_rounding(heap, max_age) }
  if found.is_loose() { found.lower_budget_by_places(heap) }
  is_ruled_out = found.ask_for_floor(heap, max_age)
  if is_ruled_out {
    // A report would then give a higher floor, and that one might get a plan.
    found.raise_floor_by_search(heap, max_age)
    _ = found.ask_for_floor(heap, max_age)
  }

  found
}

// Whether there's a plan, and it's over 1% above the floor.
fn Least.is_loose(self) -> Bool {
  @plan is some(plan) and 0 < @floor_bytes + @floor_bytes / 100 < plan.policy.budget_bytes
}

fn Least.raise_floor_by_rounding(edit self, heap: Snapshot, max_age: Epoch) {
  proved require @is_true_of(heap, max_age) and @floor_bytes >= 1
  claim @is_true_of(heap, max_age) and @plan == old @plan

  best = @plan?.policy else return
  usual_size = work.usual_size(work.tasks_for(heap, best))
  low = @floor_bytes
  @floor_bytes = bisect.above_failing(
    low,
    best.budget_bytes,
    effort.floor_tries(heap.unpinned.size),
    budget_bytes => {
      not is_ruled_out_by_rounding(heap, Policy { budget_bytes, max_age }, usual_size)
    },
  )

  proof if @floor_bytes > low {
    no_plan_gives_floor(heap, Policy { budget_bytes: @floor_bytes - 1, max_age })
  }
}

fn is_ruled_out_by_rounding(heap: Snapshot, policy: Policy, usual_size: ObjectSize) -> Bool {
  claim if result { has_no_plan(heap, policy) }

  tasks = work.tasks_for(heap, policy)
  proof schedule.rules_out_plans(heap, policy, tasks)
  rounding.rules_out(tasks, policy, usual_size)
}

fn Least.lower_budget_by_places(edit self, heap: Snapshot) {
  claim every max_age: Epoch {
    if (old self).is_true_of(heap, max_age) { @is_true_of(heap, max_age) }
  }

  claim @is_as_low_as(old self)

  best = @plan?.policy else return
  settled = clashes.settle(work.tasks_for(heap, best), focus: 1)
  usual_size = work.usual_size(settled)

  odd_count = settled.count(task => task.size != usual_size)
  budget_bytes = bisect.least_passing(
    @floor_bytes,
    best.budget_bytes,
    effort.places_tries(settled.size, odd_count, best.max_age),
    budget_bytes => {
      places.pack(settled, Policy { ..best, budget_bytes }, usual_size) is not none
    },
  )

  if budget_bytes == best.budget_bytes { return }
  policy = Policy { ..best, budget_bytes }
  var epochs = places.pack(settled, policy, usual_size) else panic("it was packed before")
  packing.spread(settled, policy, edit epochs)
  if Plan(heap, policy, epochs) is some(plan) { @plan = tightened(plan) }
}

// Takes the plan that a request for the floor would get. Returns whether there's sure to be none.
fn Least.ask_for_floor(edit self, heap: Snapshot, max_age: Epoch) -> Bool {
  proved require @is_true_of(heap, max_age)
  claim @is_true_of(heap, max_age) and @is_as_low_as(old self)
  claim @meets_floor_if_planned(heap, max_age)
  claim if result {
    1 <= @floor_bytes <= max_budget_bytes and has_floor(heap, max_age, @floor_bytes + 1)
  }

  policy = Policy { budget_bytes: Budget.of(@floor_bytes) else return false, max_age }
  if @is_within(policy.budget_bytes) { return false }
  match take planner.answer(heap, policy) {
    :planned(plan) => {
      @plan = tightened(plan)
      false
    }
    :infeasible(report) => report.is_certain
  }
}

// Raises a floor that has no plan, past the budgets that a search as long as the planner's rules
// out.
fn Least.raise_floor_by_search(edit self, heap: Snapshot, max_age: Epoch) {
  proved require @is_true_of(heap, max_age)
  proved require 1 <= @floor_bytes <= max_budget_bytes
    and has_floor(heap, max_age, @floor_bytes + 1)
  claim @is_true_of(heap, max_age) and @plan == old @plan

  low = @floor_bytes + 1
  high = max(@plan?.policy.budget_bytes else max_budget_bytes, low)
  @floor_bytes = bisect.above_failing(
    low,
    high,
    effort.floor_tries(heap.unpinned.size),
    budget_bytes => {
      not is_ruled_out_by_search(heap, Policy { budget_bytes, max_age })
    },
  )

  proof if @floor_bytes > low {
    no_plan_gives_floor(heap, Policy { budget_bytes: @floor_bytes - 1, max_age })
  }
}

fn is_ruled_out_by_search(heap: Snapshot, policy: Policy) -> Bool {
  claim if result { has_no_plan(heap, policy) }

  tasks = work.tasks_for(heap, policy)
  proof schedule.rules_out_plans(heap, policy, tasks)
  horizon.run(tasks, policy, search.usual_max_steps) is :impossible
}

// Narrows the range by short tries. Which budgets it finds a plan for is partly luck, so a change
// here could take a plan from a budget that has had one. To do better, add a step after it.
fn narrowed(heap: Snapshot, max_age: Epoch) -> Least {
  claim result.is_true_of(heap, max_age)
  claim (result.plan is none)
    == (planner.answer(heap, Policy { budget_bytes: max_budget_bytes, max_age }) is :infeasible(_))

  widest = Policy { budget_bytes: max_budget_bytes, max_age }
  tasks = work.tasks_for(heap, widest)
  floor_bytes = floors.find(tasks, max_age)
  proof bounds_plans(heap, tasks, max_age, floor_bytes)
  var known = match take planner.answer(heap, widest) {
    :planned(plan) => {
      tight = tightened(plan)
      proof schedule.plan_fits(tight, heap, tasks)
      Known { floor_bytes, policy: tight.policy, epochs: tight.retags.map(retag => retag.epoch) }
    }
    :infeasible(report) => {
      proof no_plan_gives_floor(heap, widest)
      ruled_out = if report.is_certain { max_budget_bytes } else { 0 }
      return Least { floor_bytes: max(floor_bytes, ruled_out + 1), plan: none }
    }
  }

  // Packing is quick, so it goes first, and leaves a narrow range for the slower ways.
  settled = evenest(tasks, widest, floor_bytes)
  known.narrow(tasks, settled, max_tries: no_limit, max_steps: 0)
  if tasks.size <= effort.max_exact_objects {
    known.narrow(tasks, settled, max_tries: no_limit, max_steps: no_limit)
  } else {
    known.raise_floor(tasks)
    known.narrow(tasks, settled, effort.budget_tries(tasks.size), effort.steps_per_try)
  }

  as_found = clashes.settle_as(tasks, known.epochs)
  proof clashes.settled_fit(tasks, as_found, known.policy, known.epochs)
  plan = tightened(planner.spread_plan(heap, known.policy, as_found, known.epochs))
  Least { floor_bytes: known.floor_bytes, plan }
}

// Makes the plan's peak its budget. A budget can't be 0, as an empty plan's peak is.
fn tightened(take plan: Plan) -> Plan {
  budget_bytes = max(plan.peak_bytes(), 1)
  plan.with_budget(budget_bytes)
}

// Settles the clashes so that the highest pace is low.
fn evenest(tasks: [Task], policy: Policy, floor_bytes: Int) -> List<Task> {
  claim clashes.are_settled(result, tasks)

  lightest = clashes.settle(tasks, focus: 1)
  pace = balance.highest_pace(balance.bytes_due(lightest, policy.max_age))
  if pace <= F64(floor_bytes) { return lightest }

  balanced = balance.settle(tasks, policy)
  is_better = balance.highest_pace(balance.bytes_due(balanced, policy.max_age)) < pace
  if is_better { balanced } else { lightest }
}

// The least budget is from `floor_bytes` up to that of `policy`, which `epochs` fit.
data Known { floor_bytes: Int, policy: Policy, epochs: List<Epoch> }

spec fn Known.is_true_of(self, tasks: [Task]) -> Bool {
  is_floor(tasks, @policy.max_age, @floor_bytes) and fits(tasks, @policy, @epochs)
}

// Bisects between the floor and the best budget so far.
fn Known.narrow(edit self, tasks: [Task], settled: [Task], max_tries: Int, max_steps: Int) {
  proved require @is_true_of(tasks) and clashes.are_settled(settled, tasks)
  claim @is_true_of(tasks) and @policy.max_age == old @policy.max_age
  claim if tasks.size <= 8 and max_tries == no_limit and max_steps == no_limit {
    @policy.budget_bytes <= max(@floor_bytes, 1)
  }

  slack = effort.slack_bytes(tasks.size, @floor_bytes)
  var low = max(@floor_bytes, 1)
  for tries in 0..max_tries {
    invariant low >= 1 and @policy.budget_bytes - low <= max_budget_bytes - tries

    if low >= @policy.budget_bytes or (tries > 0 and low + slack >= @policy.budget_bytes) { break }
    policy = Policy { ..@policy, budget_bytes: bisect.next_try(low, @policy.budget_bytes, tries) }
    match take attempt(tasks, settled, policy, max_steps) {
      :found(epochs) => {
        @policy = policy
        @epochs = epochs
      }
      :impossible => {
        low = policy.budget_bytes + 1
        @floor_bytes = low
      }
      :gave_up => low = policy.budget_bytes + 1
    }
  }
}

// With no steps to spend, this only packs.
fn attempt(tasks: [Task], settled: [Task], policy: Policy, max_steps: Int) -> Outcome {
  proved require clashes.are_settled(settled, tasks)
  proved require every task in tasks { task.deadline <= policy.max_age }
  claim if result is :found(epochs) { fits(tasks, policy, epochs) }
  claim if result is :impossible { is_floor(tasks, policy.max_age, policy.budget_bytes + 1) }
  claim if result is :gave_up { max_steps < no_limit }

  packed = packing.pack(settled, policy)
  if packed.left_over.is_empty() { return :found(packed.epochs) }
  if max_steps == 0 { return :gave_up }
  if planner.repaired(settled, policy, packed, max_steps) is some(epochs) { return :found(epochs) }
  horizon.run(tasks, policy, max_steps)
}

// Rules out the budgets that would only do if tasks could be split.
fn Known.raise_floor(edit self, tasks: [Task]) {
  proved require @is_true_of(tasks)
  claim @is_true_of(tasks) and @policy == old @policy

  @floor_bytes = bisect.least_passing(
    max(@floor_bytes, 1),
    @policy.budget_bytes,
    no_limit,
    budget_bytes => {
      not bounds.are_too_coarse(tasks, Policy { ..@policy, budget_bytes })
    },
  )
}

proof fn bounds_plans(heap: Snapshot, tasks: [Task], max_age: Epoch, bytes: Int) {
  require work.stand_for(tasks, heap, Policy { budget_bytes: max_budget_bytes, max_age })
  require is_floor(tasks, max_age, bytes)
  claim has_floor(heap, max_age, bytes)

  prove every plan: Plan {
    if plan.policy.max_age == max_age and plan.is_for(heap) { not none_fits(tasks, plan.policy) }
  } by {
    schedule.plan_fits(plan, heap, tasks)
  }
}
