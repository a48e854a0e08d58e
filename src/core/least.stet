// The least budget that can be found to have a plan. It depends on nothing but the snapshot and
// `max_age`, so every report on those gives the same advice.
//
// The search keeps a floor and the best plan so far, and each step raises the one or lowers the
// other. Which budgets it finds a plan for is partly luck, so changing a step, or their order,
// could take a plan from a budget that has had one. To do better, add a step at the end.
import ./balance
import ./bisect { no_limit }
import ./bounds
import ./clashes
import ./effort
import ./floors { is_floor }
import ./horizon
import ./packing
import ./places
import ./plan { Plan, has_floor, no_plan_gives_floor }
import ./planner
import ./policy { Budget, Epoch, Policy, max_budget_bytes }
import ./rounding
import ./schedule { fits, none_fits }
import ./search { Outcome }
import ./snapshot { ObjectSize, Snapshot }
import ./work { Task }

// The least budget is from `floor_bytes` up to the plan's. There's no plan if the floor and the
// largest budget get reports.
pub data Least { floor_bytes: Int, plan: Plan? }

pub fn Least.is_within(self, budget_bytes: Budget) -> Bool {
  @plan is some(plan) and plan.policy.budget_bytes <= budget_bytes
}

pub fn find(heap: Snapshot, max_age: Epoch) -> Least {
  claim result.is_true_of(heap, max_age) and result.meets_floor_if_planned(heap, max_age)
  claim result.is_as_low_as(first_range(Problem(heap, max_age)))
  claim if result.plan is none {
    planner.decide(heap, Policy { budget_bytes: max_budget_bytes, max_age }) is :infeasible(_)
  }

  problem = Problem(heap, max_age)
  var found = first_range(problem)
  if found.is_loose() {
    found.raise_floor(problem, :rounding(work.usual_size(problem.tasks)))
  }

  if found.is_loose() { found.lower_budget_by_places(problem) }
  if found.try_to_meet_floor(problem) is :ruled_out {
    // A report would then give a higher floor, and that one might get a plan.
    found.floor_bytes += 1
    found.raise_floor(problem, :long_search)
    _ = found.try_to_meet_floor(problem)
  }

  found
}

// What's being searched. The tasks are the same for every budget.
type Problem { heap: read Snapshot, max_age: Epoch, tasks: List<Task> }
  claim work.stand_for(@tasks, @heap, Policy { budget_bytes: max_budget_bytes, max_age: @max_age })

fn Problem.new(heap: Snapshot, max_age: Epoch) -> Problem {
  tasks = work.tasks_for(heap, Policy { budget_bytes: max_budget_bytes, max_age })
  Problem { heap, max_age, tasks }
}

fn Problem.policy(self, budget_bytes: Budget) -> Policy {
  Policy { budget_bytes, max_age: @max_age }
}

// Starts from the largest budget's plan, and narrows the range by short tries.
fn first_range(problem: Problem) -> Least {
  claim result.is_true_of(problem.heap, problem.max_age)
  claim (result.plan is none)
    == (planner.decide(problem.heap, problem.policy(max_budget_bytes)) is :infeasible(_))

  (tasks, widest) = (problem.tasks, problem.policy(max_budget_bytes))
  floor_bytes = floors.find(tasks, problem.max_age)
  proof bounds_plans(problem, floor_bytes)
  var found = match take planner.decide(problem.heap, widest) {
    :planned(plan) => Least { floor_bytes, plan: tightened(plan) }
    :infeasible(report) => {
      proof no_plan_gives_floor(problem.heap, widest)
      ruled_out = if report.is_certain { max_budget_bytes } else { 0 }
      return Least { floor_bytes: max(floor_bytes, ruled_out + 1), plan: none }
    }
  }

  // Packing is quick, so it goes first, and leaves a narrow range for the slower ways.
  settled = evenest(tasks, widest, floor_bytes)
  found.lower_budget(problem, settled, :packing, max_tries: no_limit)
  if tasks.size <= effort.max_exact_objects {
    found.lower_budget(problem, settled, :searching(no_limit), max_tries: no_limit)
  } else {
    found.raise_floor(problem, :coarse_sizes)
    max_tries = effort.budget_tries(tasks.size)
    found.lower_budget(problem, settled, :searching(effort.steps_per_try), max_tries)
  }

  found.spread(problem)
  found
}

// Whether there's a plan, and it's over 1% above the floor.
fn Least.is_loose(self) -> Bool {
  @plan is some(plan) and 0 < @floor_bytes + @floor_bytes / 100 < plan.policy.budget_bytes
}

// A way to show that a budget has no plan.
type Bound =
  | coarse_sizes                      // It would only do if tasks could be split.
  | rounding(usual_size: ObjectSize)  // It has too few places for tasks of the usual size.
  | long_search                       // A search as long as the planner's tries everything.

fn Bound.rules_out(self, tasks: [Task], policy: Policy) -> Bool {
  proved require every task in tasks { task.deadline <= policy.max_age }
  claim if result { none_fits(tasks, policy) }

  match self {
    :coarse_sizes => bounds.are_too_coarse(tasks, policy)
    :rounding(usual_size) => rounding.rules_out(tasks, policy, usual_size)
    :long_search => horizon.run(tasks, policy, search.usual_max_steps) is :impossible
  }
}

// Raises the floor past the budgets that `bound` is found to rule out.
fn Least.raise_floor(edit self, problem: Problem, bound: Bound) {
  proved require @is_sound(problem.heap, problem.max_age)
  claim @is_sound(problem.heap, problem.max_age)
  claim @floor_bytes >= old @floor_bytes and @plan == old @plan

  (low, high) = (max(@floor_bytes, 1), @plan?.policy.budget_bytes else max_budget_bytes)
  max_tries = if bound is :coarse_sizes { no_limit } else { effort.floor_tries(problem.tasks.size) }
  @floor_bytes = bisect.above_failing(low, high, max_tries, budget_bytes => {
    not bound.rules_out(problem.tasks, problem.policy(budget_bytes))
  })

  proof if @floor_bytes > low { none_fits_gives_floor(problem, @floor_bytes - 1) }
}

// A way to look for epochs within a budget.
type Method =
  | packing
  | searching(max_steps: Int)  // It packs, then repairs the packing, and then searches.

fn Method.attempt(self, tasks: [Task], settled: [Task], policy: Policy) -> Outcome {
  proved require clashes.are_settled(settled, tasks)
  proved require every task in tasks { task.deadline <= policy.max_age }
  claim if result is :found(epochs) { fits(tasks, policy, epochs) }
  claim if result is :impossible { none_fits(tasks, policy) }
  claim if result is :gave_up { self != :searching(no_limit) }

  packed = packing.pack(settled, policy)
  if packed.left_over.is_empty() { return :found(packed.epochs) }
  :searching(max_steps) = self else return :gave_up
  if planner.repaired(settled, policy, packed, max_steps) is some(epochs) { return :found(epochs) }
  horizon.run(tasks, policy, max_steps)
}

// Bisects between the floor and the plan's budget. A try that rules its budget out raises the floor
// too.
fn Least.lower_budget(
  edit self,
  problem: Problem,
  settled: [Task],
  method: Method,
  max_tries: Int,
) {
  proved require @is_sound(problem.heap, problem.max_age) and @plan is not none
  proved require clashes.are_settled(settled, problem.tasks)
  claim @is_sound(problem.heap, problem.max_age) and @plan is not none
  claim if max_tries == no_limit and method == :searching(no_limit) and problem.tasks.size <= 8 {
    @is_exact()
  }

  slack = effort.slack_bytes(problem.tasks.size, @floor_bytes)
  var low = max(@floor_bytes, 1), high = @plan?.policy.budget_bytes else panic("there's a plan")
  var best: List<Epoch>? = none
  for tries in 0..max_tries {
    invariant low >= 1 and high - low <= max_budget_bytes - tries
    invariant if best is none { @plan?.policy.budget_bytes == high }
    invariant if method == :searching(no_limit) { low == max(@floor_bytes, 1) }

    if low >= high or (tries > 0 and low + slack >= high) { break }
    budget_bytes = bisect.next_try(low, high, tries)
    match take method.attempt(problem.tasks, settled, problem.policy(budget_bytes)) {
      :found(epochs) => {
        high = budget_bytes
        best = epochs
      }
      :impossible => {
        proof none_fits_gives_floor(problem, budget_bytes)
        low = budget_bytes + 1
        @floor_bytes = low
      }
      :gave_up => low = budget_bytes + 1
    }
  }

  // Picking the tags takes time, so only the best try becomes a plan.
  if best is some(epochs) {
    @plan = Plan(problem.heap, problem.policy(high), epochs) else panic("the epochs fit")
  }
}

// Evens out the plan's epochs, and makes its peak its budget.
fn Least.spread(edit self, problem: Problem) {
  proved require @is_sound(problem.heap, problem.max_age) and @plan is not none
  claim @is_sound(problem.heap, problem.max_age) and @is_tight() and @is_as_low_as(old self)
  claim @floor_bytes == old @floor_bytes

  plan = @plan.take() else panic("there's a plan")
  proof schedule.plan_fits(plan, problem.heap, problem.tasks)
  (policy, epochs) = (plan.policy, plan.retags.map(retag => retag.epoch))
  @plan = tightened(planner.settle_and_spread(problem.heap, policy, problem.tasks, epochs))
}

// Bisects by the packer for heaps that are nearly all one size.
fn Least.lower_budget_by_places(edit self, problem: Problem) {
  proved require @is_true_of(problem.heap, problem.max_age)
  claim @is_true_of(problem.heap, problem.max_age) and @is_as_low_as(old self)

  high = @plan?.policy.budget_bytes else return
  settled = clashes.settle(problem.tasks, focus: 1)
  usual_size = work.usual_size(settled)
  odd_count = settled.count(task => task.size != usual_size)
  max_tries = effort.places_tries(settled.size, odd_count, problem.max_age)
  budget_bytes = bisect.least_passing(@floor_bytes, high, max_tries, budget_bytes => {
    places.pack(settled, problem.policy(budget_bytes), usual_size) is not none
  })

  if budget_bytes == high { return }
  policy = problem.policy(budget_bytes)
  var epochs = places.pack(settled, policy, usual_size) else panic("it was packed before")
  packing.spread(settled, policy, edit epochs)
  if Plan(problem.heap, policy, epochs) is some(plan) { @plan = tightened(plan) }
}

// Whether the floor itself is known to have a plan, or known to have none.
type FloorStatus = met | ruled_out | unknown

// Takes the plan that a request for the floor would get, if there is one.
fn Least.try_to_meet_floor(edit self, problem: Problem) -> FloorStatus {
  proved require @is_true_of(problem.heap, problem.max_age)
  claim @is_true_of(problem.heap, problem.max_age) and @is_as_low_as(old self)
  claim @meets_floor_if_planned(problem.heap, problem.max_age)
  claim if result is :ruled_out {
    1 <= @floor_bytes <= max_budget_bytes
      and has_floor(problem.heap, problem.max_age, @floor_bytes + 1)
  }

  policy = problem.policy(Budget.of(@floor_bytes) else return :unknown)
  if @is_within(policy.budget_bytes) { return :met }
  match take planner.decide(problem.heap, policy) {
    :planned(plan) => {
      @plan = tightened(plan)
      :met
    }
    :infeasible(report) => if report.is_certain { :ruled_out } else { :unknown }
  }
}

// Makes the plan's peak its budget. A budget can't be 0, as an empty plan's peak is.
fn tightened(take plan: Plan) -> Plan {
  budget_bytes = max(plan.peak_bytes(), 1)
  plan.with_budget(budget_bytes)
}

// Settles the clashes so that the highest pace is low.
fn evenest(tasks: [Task], policy: Policy, floor_bytes: Int) -> List<Task> {
  claim clashes.are_settled(result, tasks)

  lightest = clashes.settle(tasks, focus: 1)
  pace = balance.highest_pace(balance.bytes_due(lightest, policy.max_age))
  if pace <= F64(floor_bytes) { return lightest }

  balanced = balance.settle(tasks, policy)
  is_better = balance.highest_pace(balance.bytes_due(balanced, policy.max_age)) < pace
  if is_better { balanced } else { lightest }
}

// Every step keeps this true: no budget below the floor has a plan, and the plan is for this heap.
spec fn Least.is_sound(self, heap: Snapshot, max_age: Epoch) -> Bool {
  has_floor(heap, max_age, @floor_bytes)
    and if @plan is some(plan) { plan.is_for(heap) and plan.policy.max_age == max_age }
}

spec fn Least.is_tight(self) -> Bool {
  if @plan is some(plan) { plan.policy.budget_bytes == max(plan.peak_bytes(), 1) }
}

spec fn Least.is_exact(self) -> Bool {
  if @plan is some(plan) { plan.policy.budget_bytes == max(@floor_bytes, 1) }
}

spec fn Least.is_true_of(self, heap: Snapshot, max_age: Epoch) -> Bool {
  @is_sound(heap, max_age) and @is_tight() and if heap.unpinned.size <= 8 { @is_exact() }
}

// No budget that the other gives a plan is left without one.
spec fn Least.is_as_low_as(self, other: Least) -> Bool {
  if other.plan is some(plan) { @is_within(plan.policy.budget_bytes) }
}

// If the planner has a plan for the floor, the floor is the budget.
spec fn Least.meets_floor_if_planned(self, heap: Snapshot, max_age: Epoch) -> Bool {
  if 1 <= @floor_bytes <= max_budget_bytes
      and planner.decide(heap, Policy { budget_bytes: @floor_bytes, max_age }) is :planned(_) {
    @is_within(@floor_bytes)
  }
}

// A floor for the tasks is one for the heap's plans.
proof fn bounds_plans(problem: Problem, bytes: Int) {
  require is_floor(problem.tasks, problem.max_age, bytes)
  claim has_floor(problem.heap, problem.max_age, bytes)

  prove every plan: Plan {
    if plan.policy.max_age == problem.max_age and plan.is_for(problem.heap) {
      not none_fits(problem.tasks, plan.policy)
    }
  } by {
    schedule.plan_fits(plan, problem.heap, problem.tasks)
  }
}

proof fn none_fits_gives_floor(problem: Problem, budget_bytes: Budget) {
  require none_fits(problem.tasks, problem.policy(budget_bytes))
  claim has_floor(problem.heap, problem.max_age, budget_bytes + 1)

  schedule.rules_out_plans(problem.heap, problem.policy(budget_bytes), problem.tasks)
  no_plan_gives_floor(problem.heap, problem.policy(budget_bytes))
}
