// The least budget that can be found to have a plan. It depends on nothing but the snapshot and
// `max_age`, so every report on those gives the same advice.
//
// The search keeps a floor and the best epochs so far, and each step raises the one or lowers the
// other. Which budgets it finds a plan for is partly luck, so changing a step, or their order,
// could take a plan from a budget that has had one. To do better, add a step at the end.
import ./balance
import ./bisect { no_limit }
import ./bounds
import ./clashes
import ./effort
import ./floors { is_floor }
import ./horizon
import ./packing
import ./places
import ./plan { Plan, bytes_in, has_floor }
import ./planner
import ./policy { Budget, Epoch, Policy, max_budget_bytes }
import ./rounding
import ./schedule { fits, load, none_fits }
import ./search { Outcome }
import ./snapshot { ObjectSize, Snapshot }
import ./work { Task }

// The least budget is from `floor_bytes` up to that of `best`. There's no `best` if the floor and
// the largest budget get reports.
pub type Least {
  pub readonly heap: read Snapshot,
  pub readonly max_age: Epoch,
  tasks: List<Task>,  // They're the same for every budget.
  pub readonly floor_bytes: Int,
  best: Fit?,
}
  claim work.stand_for(@tasks, @heap, Policy { budget_bytes: max_budget_bytes, max_age: @max_age })
  claim is_floor(@tasks, @max_age, @floor_bytes)
  claim if @best is some(best) {
    fits(@tasks, Policy { budget_bytes: best.budget_bytes, max_age: @max_age }, best.epochs)
  }

// An epoch for each task, within a budget. Picking tags takes time, so only `plan` does that.
data Fit { budget_bytes: Budget, epochs: List<Epoch> }

pub fn Least.budget_bytes(self) -> Budget? { @best?.budget_bytes }

pub fn Least.is_within(self, budget_bytes: Budget) -> Bool {
  @best is some(best) and best.budget_bytes <= budget_bytes
}

// The best plan that was found, under any budget that it fits in.
pub fn Least.plan(self, budget_bytes: Budget) -> Plan {
  proved require @is_within(budget_bytes)
  claim result.policy == @policy(budget_bytes) and result.is_for(@heap)
  claim if @is_tight() { @budget_bytes() == max(result.peak_bytes(), 1) }

  best = @best else panic("a plan was found")
  plan = Plan(@heap, @policy(budget_bytes), best.epochs) else panic("the epochs fit")
  prove every epoch in 1..=@max_age {
    load(@tasks, best.epochs, epoch) == bytes_in(plan.retags, epoch)
  } by {
    schedule.loads_agree(@tasks, best.epochs, plan.retags, epoch)
  }

  plan
}

fn Least.policy(self, budget_bytes: Budget) -> Policy { Policy { budget_bytes, max_age: @max_age } }

pub fn find(heap: Snapshot, max_age: Epoch) -> Least {
  claim result.heap == heap and result.max_age == max_age
  claim has_floor(heap, max_age, result.floor_bytes)
  claim result.is_usable() and result.meets_floor_if_planned()
  claim result.is_as_low_as(first_range(heap, max_age))
  claim if result.budget_bytes() is none {
    planner.decide(heap, Policy { budget_bytes: max_budget_bytes, max_age }) is :infeasible(_)
  }

  var found = first_range(heap, max_age)
  if found.is_loose() { found.raise_floor(:rounding(work.usual_size(found.tasks))) }
  if found.is_loose() { found.lower_budget_by_places() }
  if found.try_to_meet_floor() is :ruled_out {
    // A report would then give a higher floor, and that one might get a plan.
    found.floor_bytes += 1
    found.raise_floor(:long_search)
    _ = found.try_to_meet_floor()
  }

  proof bounds_plans(heap, found.tasks, max_age, found.floor_bytes)
  found
}

// Starts from the largest budget's plan, and narrows the range by short tries.
fn first_range(heap: Snapshot, max_age: Epoch) -> Least {
  claim result.heap == heap and result.max_age == max_age and result.is_usable()
  claim (result.best is none)
    == (planner.decide(heap, Policy { budget_bytes: max_budget_bytes, max_age }) is :infeasible(_))

  widest = Policy { budget_bytes: max_budget_bytes, max_age }
  tasks = work.tasks_for(heap, widest)
  floor_bytes = floors.find(tasks, max_age)
  var found = Least { heap, max_age, tasks, floor_bytes, best: none }
  match take planner.decide(heap, widest) {
    :planned(plan) => found.keep_plan(plan)
    :infeasible(report) => {
      ruled_out = if report.is_certain { max_budget_bytes } else { 0 }
      found.floor_bytes = max(floor_bytes, ruled_out + 1)
      return found
    }
  }

  // Packing is quick, so it goes first, and leaves a narrow range for the slower ways.
  settled = evenest(found.tasks, widest, floor_bytes)
  found.lower_budget(settled, :packing, max_tries: no_limit)
  if settled.size <= effort.max_exact_objects {
    found.lower_budget(settled, :searching(no_limit), max_tries: no_limit)
  } else {
    found.raise_floor(:coarse_sizes)
    found.lower_budget(settled, :searching(effort.steps_per_try), effort.budget_tries(settled.size))
  }

  found.spread()
  found
}

// Whether there's a plan, and it's over 1% above the floor.
fn Least.is_loose(self) -> Bool {
  @best is some(best) and 0 < @floor_bytes + @floor_bytes / 100 < best.budget_bytes
}

// A way to show that a budget has no plan.
type Bound =
  | coarse_sizes                      // It would only do if tasks could be split.
  | rounding(usual_size: ObjectSize)  // It has too few places for tasks of the usual size.
  | long_search                       // A search as long as the planner's tries everything.

fn Bound.rules_out(self, tasks: [Task], policy: Policy) -> Bool {
  proved require every task in tasks { task.deadline <= policy.max_age }
  claim if result { none_fits(tasks, policy) }

  match self {
    :coarse_sizes => bounds.are_too_coarse(tasks, policy)
    :rounding(usual_size) => rounding.rules_out(tasks, policy, usual_size)
    :long_search => horizon.run(tasks, policy, search.usual_max_steps) is :impossible
  }
}

// Raises the floor past the budgets that `bound` is found to rule out.
fn Least.raise_floor(edit self, bound: Bound) {
  claim @floor_bytes >= old @floor_bytes and @best == old @best

  (low, high) = (max(@floor_bytes, 1), @budget_bytes() else max_budget_bytes)
  max_tries = if bound is :coarse_sizes { no_limit } else { effort.floor_tries(@tasks.size) }
  @floor_bytes = bisect.above_failing(low, high, max_tries, budget_bytes => {
    not bound.rules_out(@tasks, @policy(budget_bytes))
  })
}

// A way to look for epochs within a budget.
type Method =
  | packing
  | searching(max_steps: Int)  // It packs, then repairs the packing, and then searches.

fn Method.attempt(self, tasks: [Task], settled: [Task], policy: Policy) -> Outcome {
  proved require clashes.are_settled(settled, tasks)
  proved require every task in tasks { task.deadline <= policy.max_age }
  claim if result is :found(epochs) { fits(tasks, policy, epochs) }
  claim if result is :impossible { none_fits(tasks, policy) }
  claim if result is :gave_up { self != :searching(no_limit) }

  packed = packing.pack(settled, policy)
  if packed.left_over.is_empty() { return :found(packed.epochs) }
  :searching(max_steps) = self else return :gave_up
  if planner.repaired(settled, policy, packed, max_steps) is some(epochs) { return :found(epochs) }
  horizon.run(tasks, policy, max_steps)
}

// Bisects between the floor and the best budget so far. A try that rules its budget out raises the
// floor too.
fn Least.lower_budget(edit self, settled: [Task], method: Method, max_tries: Int) {
  proved require @best is not none and clashes.are_settled(settled, @tasks)
  claim @best is not none
  claim if max_tries == no_limit and method == :searching(no_limit) and @tasks.size <= 8 {
    @is_exact()
  }

  slack = effort.slack_bytes(@tasks.size, @floor_bytes)
  var low = max(@floor_bytes, 1)
  for tries in 0..max_tries {
    invariant low >= 1
      and @best is some(best)
      and best.budget_bytes - low <= max_budget_bytes - tries

    // A search with no limit never gives up, so every budget that it passes is ruled out.
    invariant if method == :searching(no_limit) { low == max(@floor_bytes, 1) }

    high = @budget_bytes() else panic("a plan was found")
    if low >= high or (tries > 0 and low + slack >= high) { break }
    budget_bytes = bisect.next_try(low, high, tries)
    match take method.attempt(@tasks, settled, @policy(budget_bytes)) {
      :found(epochs) => @best = Fit { budget_bytes, epochs }
      :impossible => {
        low = budget_bytes + 1
        @floor_bytes = low
      }
      :gave_up => low = budget_bytes + 1
    }
  }
}

// Evens out the best epochs, and lowers their budget to their peak.
fn Least.spread(edit self) {
  proved require @best is not none
  claim @is_tight() and @is_as_low_as(old self) and @floor_bytes == old @floor_bytes

  best = @best.take() else panic("a plan was found")
  (policy, settled) = (@policy(best.budget_bytes), clashes.settle_as(@tasks, best.epochs))
  var epochs = take best.epochs
  proof clashes.settled_fit(@tasks, settled, policy, epochs)
  packing.spread(settled, policy, edit epochs)
  proof clashes.settled_fit(@tasks, settled, policy, epochs)
  @keep(policy, epochs)
}

// Bisects by the packer for heaps that are nearly all one size.
fn Least.lower_budget_by_places(edit self) {
  proved require @is_usable()
  claim @is_usable() and @is_as_low_as(old self)

  high = @budget_bytes() else return
  settled = clashes.settle(@tasks, focus: 1)
  usual_size = work.usual_size(settled)
  odd_count = settled.count(task => task.size != usual_size)
  max_tries = effort.places_tries(settled.size, odd_count, @max_age)
  budget_bytes = bisect.least_passing(@floor_bytes, high, max_tries, budget_bytes => {
    places.pack(settled, @policy(budget_bytes), usual_size) is not none
  })

  if budget_bytes == high { return }
  policy = @policy(budget_bytes)
  var epochs = places.pack(settled, policy, usual_size) else panic("it was packed before")
  packing.spread(settled, policy, edit epochs)

  // That packer isn't proved, so its epochs only count if they make a plan.
  if Plan(@heap, policy, epochs) is some(plan) { @keep_plan(plan) }
}

// Whether the floor itself is known to have a plan, or known to have none.
type FloorStatus = met | ruled_out | unknown

// Keeps the plan that a request for the floor would get, if there is one.
fn Least.try_to_meet_floor(edit self) -> FloorStatus {
  proved require @is_usable()
  claim @is_usable() and @is_as_low_as(old self) and @meets_floor_if_planned()
  claim if result is :ruled_out {
    1 <= @floor_bytes <= max_budget_bytes and is_floor(@tasks, @max_age, @floor_bytes + 1)
  }

  policy = @policy(Budget.of(@floor_bytes) else return :unknown)
  if @is_within(policy.budget_bytes) { return :met }
  match take planner.decide(@heap, policy) {
    :planned(plan) => {
      @keep_plan(plan)
      :met
    }
    :infeasible(report) => if report.is_certain { :ruled_out } else { :unknown }
  }
}

fn Least.keep_plan(edit self, plan: Plan) {
  proved require plan.is_for(@heap) and plan.policy.max_age == @max_age
  claim @is_tight() and @is_within(plan.policy.budget_bytes)

  proof schedule.plan_fits(plan, @heap, @tasks)
  @keep(plan.policy, plan.retags.map(retag => retag.epoch))
}

// Makes these the best epochs, with their peak as the budget. That can't be 0, as an empty heap's
// peak is.
fn Least.keep(edit self, policy: Policy, take epochs: List<Epoch>) {
  proved require policy.max_age == @max_age and fits(@tasks, policy, epochs)
  claim @is_tight() and @is_within(policy.budget_bytes)

  var loads = List.filled(@max_age, 0)
  for i, task in @tasks {
    invariant loads.size == @max_age
      and every epoch in 1..=@max_age { loads[epoch - 1] == load(@tasks[..i], epochs[..i], epoch) }

    loads[epochs[i] - 1] += task.size
  }

  peak = loads.max() else panic("there's an epoch")
  @best = Fit { budget_bytes: max(peak, 1), epochs }
}

// Settles the clashes so that the highest pace is low.
fn evenest(tasks: [Task], policy: Policy, floor_bytes: Int) -> List<Task> {
  claim clashes.are_settled(result, tasks)

  lightest = clashes.settle(tasks, focus: 1)
  pace = balance.highest_pace(balance.bytes_due(lightest, policy.max_age))
  if pace <= F64(floor_bytes) { return lightest }

  balanced = balance.settle(tasks, policy)
  is_better = balance.highest_pace(balance.bytes_due(balanced, policy.max_age)) < pace
  if is_better { balanced } else { lightest }
}

// The budget is the best epochs' peak, or else 1.
pub spec fn Least.is_tight(self) -> Bool {
  if @best is some(best) and best.budget_bytes > 1 {
    any epoch in 1..=@max_age { load(@tasks, best.epochs, epoch) == best.budget_bytes }
  }
}

spec fn Least.is_exact(self) -> Bool {
  if @best is some(best) { best.budget_bytes == max(@floor_bytes, 1) }
}

// It could be the answer, though a later step may yet improve it.
spec fn Least.is_usable(self) -> Bool {
  @is_tight() and if @heap.unpinned.size <= 8 { @is_exact() }
}

// No budget that the other gives a plan is left without one.
spec fn Least.is_as_low_as(self, other: Least) -> Bool {
  if other.best is some(best) { @is_within(best.budget_bytes) }
}

// If the planner has a plan for the floor, the floor is the budget.
spec fn Least.meets_floor_if_planned(self) -> Bool {
  if 1 <= @floor_bytes <= max_budget_bytes
      and planner.decide(@heap, @policy(@floor_bytes)) is :planned(_) {
    @is_within(@floor_bytes)
  }
}

// A floor for the tasks is one for the heap's plans.
proof fn bounds_plans(heap: Snapshot, tasks: [Task], max_age: Epoch, bytes: Int) {
  require work.stand_for(tasks, heap, Policy { budget_bytes: max_budget_bytes, max_age })
  require is_floor(tasks, max_age, bytes)
  claim has_floor(heap, max_age, bytes)

  prove every plan: Plan {
    if plan.policy.max_age == max_age and plan.is_for(heap) { not none_fits(tasks, plan.policy) }
  } by {
    schedule.plan_fits(plan, heap, tasks)
  }
}
