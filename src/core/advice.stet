// What a team is told: a plan, or else a report with what would work.
import ./ages
import ./least { Least }
import ./plan { Plan }
import ./planner { Report }
import ./snapshot { Budget, Epoch, Goal, Policy, Snapshot }

// With the same `max_age`, `budget_bytes` would get a plan, and nothing below `floor_bytes` could.
// With the same budget, `max_age` would get one.
pub data Advice { budget_bytes: Budget?, floor_bytes: Int, max_age: Epoch? = none }

// A plan for the least budget comes with its floor.
pub type Answer = planned(Plan, Int?) | infeasible(Report, Advice)

pub fn answer(heap: Snapshot, goal: Goal) -> Answer {
  policy = goal.widest_policy()
  if goal.budget_bytes is none { return least_answer(heap, policy) }
  report = match take planner.answer(heap, policy) {
    :planned(plan) => return :planned(plan, none)
    :infeasible(report) => report
  }

  // The planner may give up on a budget even though a plan has been found with less.
  found = least.find(heap, policy.max_age)
  if found.is_within(policy.budget_bytes) and found.plan is some(plan) {
    return :planned(plan.with_budget(policy.budget_bytes), none)
  }

  advised(heap, policy, report, found)
}

fn least_answer(heap: Snapshot, widest: Policy) -> Answer {
  found = least.find(heap, widest.max_age)
  if found.plan is some(plan) { return :planned(plan, found.floor_bytes) }
  :infeasible(report) = planner.answer(heap, widest) else panic("its plan would have been found")
  advised(heap, widest, report, found)
}

fn advised(heap: Snapshot, policy: Policy, take report: Report, take found: Least) -> Answer {
  ruled_out = if report.is_certain { policy.budget_bytes } else { 0 }
  :infeasible(report, Advice {
    budget_bytes: found.plan?.policy.budget_bytes,
    floor_bytes: max(found.floor_bytes, ruled_out + 1),
    max_age: working_age(heap, policy),
  })
}

fn working_age(heap: Snapshot, policy: Policy) -> Epoch? {
  max_age = try ages.propose(heap, policy)
  if gets_plan(heap, Policy { ..policy, max_age }) { max_age } else { none }
}

// Whether `answer` gives a plan, when it's asked for this budget.
pub fn gets_plan(heap: Snapshot, policy: Policy) -> Bool {
  planner.answer(heap, policy) is :planned(_)
    or least.find(heap, policy.max_age).is_within(policy.budget_bytes)
}
