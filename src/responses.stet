// A plan as clients see it. An address is text, since many JSON readers would round it.
import json { Json }
import ./core/advice { Advice }
import ./core/policy { Budget, max_budget_bytes }
import ./core/snapshot { Object, address_text }
import ./state { Outcome, Upload }
import ./summary { PlanSummary, ReportSummary }

type Status = planning | planned | infeasible | failed

// `plan` goes with the status planned, and `report` with infeasible. There's either
// `budget_bytes` or `wants_least`.
pub data PlanResponse {
  id: Text,
  status: Status,
  uploaded_at: Moment,
  budget_bytes: Budget?,
  wants_least: Bool?,
  max_age: Int,
  plan: PlanSummary? = none,
  report: ReportResponse? = none,
}

pub PlanResponse is Json

data ReportResponse {
  reason: Text,
  epoch: Int,
  is_certain: Bool,
  explanation: Text,
  object_count: Int,
  total_bytes: Int,
  largest_objects: List<ObjectResponse>,
  would_work: Advice?,
}

data ObjectResponse { start: Text, end: Text, bytes: Int, tag: Int, age: Int }

pub fn describe(id: Str, uploaded: Upload, outcome: Outcome?) -> PlanResponse {
  // A report is shown just when one was saved, with its epoch and its advice, and is no more
  // certain than it was.
  claim if outcome?.summary is some(:infeasible(saved)) {
    result.status is :infeasible
      and result.plan is none
      and result.report is some(shown)
      and shown.reason == saved.reason.name
      and shown.epoch == saved.epoch
      and shown.is_certain == saved.is_certain
      and shown.would_work == saved.would_work
  } else {
    result.status is not :infeasible and result.report is none
  }

  // So are a plan's totals, and what was asked for.
  claim if outcome?.summary is some(:planned(saved)) { result.plan == saved }
  claim result.budget_bytes == uploaded.goal.budget_bytes
    and result.max_age == uploaded.goal.max_age

  waiting = PlanResponse {
    id,
    status: :planning,
    uploaded_at: uploaded.at,
    budget_bytes: uploaded.goal.budget_bytes,
    wants_least: if uploaded.goal.budget_bytes is none { true } else { none },
    max_age: uploaded.goal.max_age,
  }

  match (outcome else return waiting).summary {
    :planned(plan) => PlanResponse { ..waiting, status: :planned, plan }
    :infeasible(report) => PlanResponse {
      ..waiting,
      status: :infeasible,
      report: describe_report(report, uploaded.goal.widest_policy().budget_bytes),
    }
    :failed => PlanResponse { ..waiting, status: :failed }
  }
}

fn describe_report(report: ReportSummary, budget_bytes: Int) -> ReportResponse {
  ReportResponse {
    reason: report.reason.name,
    epoch: report.epoch,
    is_certain: report.is_certain,
    explanation: explain(report, budget_bytes),
    object_count: report.object_count,
    total_bytes: report.total_bytes,
    largest_objects: report.largest.map(describe_object),
    would_work: report.would_work,
  }
}

fn describe_object(object: Object) -> ObjectResponse {
  ObjectResponse {
    start: address_text(object.start),
    end: address_text(object.end),
    bytes: object.size(),
    tag: object.tag,
    age: object.age,
  }
}

fn explain(report: ReportSummary, budget_bytes: Int) -> Text {
  obstacle = explain_obstacle(report, budget_bytes)
  if report.would_work is some(advice) { "{obstacle} {explain_advice(advice)}" } else { obstacle }
}

fn explain_advice(advice: Advice) -> Text {
  other_budget = match advice.budget_bytes {
    some(bytes) if bytes == advice.floor_bytes =>
      "A budget of {bytes} bytes would work, and no smaller one can."
    some(bytes) => "A budget of {bytes} bytes would work, and none below {advice.floor_bytes} can."
    none => "No budget up to {max_budget_bytes} bytes was found to work, and none below {advice.floor_bytes} can."
  }

  max_age = advice.max_age else return other_budget
  "{other_budget} Keeping your budget, a max_age of {max_age} would work."
}

fn explain_obstacle(report: ReportSummary, budget_bytes: Int) -> Text {
  objects = "{report.object_count.with_noun("object", "objects")} ({report.total_bytes} bytes)"
  first_due = "The most urgent is due by epoch {report.epoch}."
  first_left_over = if report.epoch == 1 {
    "The most urgent was to go in epoch 1, since it's due then or shares a neighbor's tag."
  } else {
    first_due
  }

  overload = "must be retagged by epoch {report.epoch}, but the budget allows {report.epoch * budget_bytes} bytes by then."
  verdict = if report.is_certain {
    "No other packing has room for everything."
  } else {
    "The search for a better packing gave up, so a plan may exist."
  }

  match report.reason {
    :too_large => "{objects} can't fit in any epoch's {budget_bytes} bytes. {first_due}"
    :too_much_due => "{objects} {overload}"
    :clashes => "Counting those that share a neighbor's tag, {objects} {overload}"
    :no_room => "{objects} found no room once the rest were packed. {first_left_over} {verdict}"
  }
}
