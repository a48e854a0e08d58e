// What a team is told: a plan, or else a report with what would work.
import ./least { Least }
import ./plan { Plan }
import ./planner { Report }
import ./snapshot { Budget, Policy, Snapshot }

// With the same `max_age`, `budget_bytes` would get a plan, and nothing below `floor_bytes` could.
pub data Advice { budget_bytes: Budget?, floor_bytes: Int }

pub type Answer = planned(Plan) | infeasible(Report, Advice)

pub fn answer(heap: Snapshot, policy: Policy) -> Answer {
  report = match take planner.answer(heap, policy) {
    :planned(plan) => return :planned(plan)
    :infeasible(report) => report
  }

  // The planner may give up on a budget even though a plan has been found with less.
  found = least.find(heap, policy.max_age)
  if found.plan is some(plan) and plan.policy.budget_bytes <= policy.budget_bytes {
    return :planned(plan.with_budget(policy.budget_bytes))
  }

  advice = advise(policy, report, found)
  :infeasible(report, advice)
}

fn advise(policy: Policy, report: Report, found: Least) -> Advice {
  ruled_out = if report.is_certain { policy.budget_bytes } else { 0 }
  Advice {
    budget_bytes: found.plan?.policy.budget_bytes,
    floor_bytes: max(found.floor_bytes, ruled_out + 1),
  }
}
