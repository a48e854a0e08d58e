// What a team is told: a plan, or else a report with what would work.
import ./ages
import ./least { Least }
import ./plan { Plan }
import ./planner { Report }
import ./snapshot { Budget, Epoch, Policy, Snapshot }

// With the same `max_age`, `budget_bytes` would get a plan, and nothing below `floor_bytes` could.
// With the same budget, `max_age` would get one.
pub data Advice { budget_bytes: Budget?, floor_bytes: Int, max_age: Epoch? = none }

pub type Answer = planned(Plan) | infeasible(Report, Advice)

pub fn answer(heap: Snapshot, policy: Policy) -> Answer {
  report = match take planner.answer(heap, policy) {
    :planned(plan) => return :planned(plan)
    :infeasible(report) => report
  }

  // The planner may give up on a budget even though a plan has been found with less.
  found = least.find(heap, policy.max_age)
  if found.is_within(policy.budget_bytes) and found.plan is some(plan) {
    return :planned(plan.with_budget(policy.budget_bytes))
  }

  advice = advise(heap, policy, report, found)
  :infeasible(report, advice)
}

fn advise(heap: Snapshot, policy: Policy, report: Report, found: Least) -> Advice {
  ruled_out = if report.is_certain { policy.budget_bytes } else { 0 }
  Advice {
    budget_bytes: found.plan?.policy.budget_bytes,
    floor_bytes: max(found.floor_bytes, ruled_out + 1),
    max_age: working_age(heap, policy),
  }
}

fn working_age(heap: Snapshot, policy: Policy) -> Epoch? {
  max_age = try ages.propose(heap, policy)
  if gets_plan(heap, Policy { ..policy, max_age }) { max_age } else { none }
}

// Whether `answer` gives a plan.
pub fn gets_plan(heap: Snapshot, policy: Policy) -> Bool {
  planner.answer(heap, policy) is :planned(_)
    or least.find(heap, policy.max_age).is_within(policy.budget_bytes)
}
