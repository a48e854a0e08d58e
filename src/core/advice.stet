// What a team is told: a plan, or else a report with what would work.
import ./ages
import ./least { Least }
import ./obstacles { Report }
import ./plan { Plan, has_floor, has_no_plan, no_plan_gives_floor }
import ./planner
import ./policy { Budget, Epoch, Goal, Policy, max_budget_bytes }
import ./snapshot { Snapshot }

// With the same `max_age`, `budget_bytes` would get a plan, and nothing below `floor_bytes` could.
// With the same budget, `max_age` would get one.
pub data Advice { budget_bytes: Budget?, floor_bytes: Int, max_age: Epoch? = none }

// A plan for the least budget comes with its floor.
pub type Answer = planned(Plan, Int?) | infeasible(Report, Advice)

pub fn answer(heap: Snapshot, goal: Goal) -> Answer {
  // A plan keeps to what was asked for. The least budget is the plan's own peak.
  claim if result is :planned(plan, floor_bytes) {
    plan.is_for(heap)
      and plan.policy.max_age == goal.max_age
      and if goal.budget_bytes is some(budget_bytes) {
        plan.policy.budget_bytes == budget_bytes and floor_bytes is none
      } else {
        plan.policy.budget_bytes == max(plan.peak_bytes(), 1)
          and floor_bytes is some(bytes)
          and has_floor(heap, goal.max_age, bytes)
          and bytes <= plan.policy.budget_bytes
      }
  }

  claim (result is :planned(_, _)) == gets_plan(heap, goal.widest_policy())

  // Advice changes none of the planner's plans. It changes a report only by making it certain.
  claim if goal.budget_bytes is not none
      and planner.decide(heap, goal.widest_policy()) is :planned(plan) {
    result is :planned(given, _) and given == plan
  }

  claim if result is :infeasible(report, advice) {
    planner.decide(heap, goal.widest_policy()) is :infeasible(planners)
      and report == Report { ..planners, is_certain: planners.is_certain or report.is_certain }
      and report.is_true_of(heap, goal.widest_policy())
      and (if report.is_certain { has_no_plan(heap, goal.widest_policy()) })
      and advice.is_sound(heap, goal.widest_policy(), report.is_certain)
  }

  // Nobody is told that a plan may exist for a budget that's below the floor.
  claim if result is :infeasible(report, advice) and not report.is_certain {
    advice.floor_bytes <= goal.widest_policy().budget_bytes
  }

  // The lemmas below compare two answers by these.
  claim if result is :infeasible(_, advice) {
    advice.budget_bytes == least.find(heap, goal.max_age).budget_bytes()
      and (advice.floor_bytes == least.find(heap, goal.max_age).floor_bytes
        or advice.floor_bytes == goal.widest_policy().budget_bytes + 1)
      and if advice.max_age is some(max_age) {
        gets_plan(heap, Policy { ..goal.widest_policy(), max_age })
      }
  }

  policy = goal.widest_policy()
  if goal.budget_bytes is none { return least_answer(heap, policy) }
  report = match take planner.decide(heap, policy) {
    :planned(plan) => return :planned(plan, none)
    :infeasible(report) => report
  }

  // The planner may give up on a budget even though a plan has been found with less.
  found = least.find(heap, policy.max_age)
  if found.is_within(policy.budget_bytes) { return :planned(found.plan(policy.budget_bytes), none) }

  advised(heap, policy, report, found)
}

fn least_answer(heap: Snapshot, widest: Policy) -> Answer {
  found = least.find(heap, widest.max_age)
  if found.budget_bytes() is some(bytes) { return :planned(found.plan(bytes), found.floor_bytes) }
  :infeasible(report) = planner.decide(heap, widest) else panic("its plan would have been found")
  advised(heap, widest, report, found)
}

fn advised(heap: Snapshot, policy: Policy, take report: Report, take found: Least) -> Answer {
  proof no_plan_gives_floor(heap, policy)
  floor_bytes = if report.is_certain {
    max(found.floor_bytes, policy.budget_bytes + 1)
  } else {
    found.floor_bytes
  }

  // The floor may settle what the planner gave up on.
  :infeasible(
    Report { ..report, is_certain: floor_bytes > policy.budget_bytes },
    Advice { budget_bytes: found.budget_bytes(), floor_bytes, max_age: working_age(heap, policy) },
  )
}

fn working_age(heap: Snapshot, policy: Policy) -> Epoch? {
  max_age = try ages.propose(heap, policy)
  if gets_plan(heap, Policy { ..policy, max_age }) { max_age } else { none }
}

// Whether `answer` gives a plan, when it's asked for this budget.
pub fn gets_plan(heap: Snapshot, policy: Policy) -> Bool {
  planner.decide(heap, policy) is :planned(_)
    or least.find(heap, policy.max_age).is_within(policy.budget_bytes)
}

// What's true of the advice for a report under `policy`.
pub spec fn Advice.is_sound(self, heap: Snapshot, policy: Policy, is_certain: Bool) -> Bool {
  has_floor(heap, policy.max_age, @floor_bytes)
    and (if is_certain { @floor_bytes > policy.budget_bytes })
    and (if @max_age is some(max_age) { max_age > policy.max_age })
    and if @budget_bytes is some(bytes) {
      bytes > policy.budget_bytes
        and @floor_bytes <= bytes
        and if heap.unpinned.size <= 8 { @floor_bytes == bytes }
    }
}

// Asking for the advised budget gets a plan, and so does asking for any larger one.
pub proof fn advised_budget_works(heap: Snapshot, asked: Goal, larger: Budget) {
  claim if answer(heap, asked) returns first
      and answer(heap, Goal { ..asked, budget_bytes: larger }) returns second {
    if first is :infeasible(_, advice) and advice.budget_bytes is some(bytes) and larger >= bytes {
      second is :planned(_, _)
    }
  }
}

pub proof fn advised_age_works(heap: Snapshot, asked: Goal, max_age: Epoch) {
  claim if answer(heap, asked) returns first
      and answer(heap, Goal { ..asked, max_age }) returns second {
    if first is :infeasible(_, advice) and advice.max_age == max_age { second is :planned(_, _) }
  }
}

// The least budget is the very one that any report on the snapshot advises.
pub proof fn least_is_advised(heap: Snapshot, asked: Goal) {
  claim if answer(heap, asked) returns first
      and answer(heap, Goal { ..asked, budget_bytes: none }) returns second {
    if first is :infeasible(_, advice) {
      match second {
        :planned(plan, _) => advice.budget_bytes is some(bytes) and bytes == plan.peak_bytes()
        :infeasible(_, _) => advice.budget_bytes is none
      }
    }
  }
}

// If asking for the floor gets a plan, the floor is the least plan's peak and the advised budget.
// This leaves out a report's floor if that's just one more than the budget that was asked for.
pub proof fn working_floor_is_advised(heap: Snapshot, asked: Goal, floor: Budget) {
  claim if answer(heap, asked) returns first
      and answer(heap, Goal { ..asked, budget_bytes: floor }) returns second
      and second is :planned(_, _) {
    match first {
      :planned(plan, floor_bytes) => if floor_bytes == floor { plan.policy.budget_bytes == floor }
      :infeasible(_, advice) => if advice.floor_bytes == floor
          and floor != asked.widest_policy().budget_bytes + 1 {
        advice.budget_bytes == floor
      }
    }
  }
}

// If no budget is found, the least gets the report that the largest does.
pub proof fn least_reports_as_largest(heap: Snapshot, max_age: Epoch) {
  claim if answer(heap, Goal { budget_bytes: none, max_age }) returns first
      and answer(heap, Goal { budget_bytes: max_budget_bytes, max_age }) returns second {
    if first is :infeasible(_, _) { second == first }
  }
}
