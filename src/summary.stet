// Plans a snapshot, and puts the answer in the form that's saved.
import csv
import ./core/plan { Plan }
import ./core/planner { Reason, Report }
import ./core/snapshot { Object, Policy, Snapshot, address_text }
import ./retag_rows { RetagBatch }

// `:failed` means that the server couldn't finish, and says nothing about the snapshot.
pub type Summary = planned(PlanSummary) | infeasible(ReportSummary) | failed

pub data PlanSummary { object_count: Int, total_bytes: Int, peak_bytes: Int, overdue_count: Int }

pub data ReportSummary {
  reason: Reason,
  epoch: Int,
  is_certain: Bool,
  object_count: Int,
  total_bytes: Int,
  largest: List<Object>,
}

const max_largest = 20

// A plan has `retags`, and a report has `report_csv`, which lists all of its objects.
pub data Summarized {
  summary: Summary,
  retags: List<RetagBatch> = [],
  report_csv: List<u8>? = none,
}

pub fn plan_heap(heap: Snapshot, policy: Policy) -> Summarized {
  match planner.answer(heap, policy) {
    :planned(plan) => Summarized {
      summary: :planned(of_plan(plan)),
      retags: retag_rows.batches_of(plan),
    }
    :infeasible(report) => Summarized {
      summary: :infeasible(of_report(report)),
      report_csv: as_csv(report.objects),
    }
  }
}

fn of_plan(plan: Plan) -> PlanSummary {
  PlanSummary {
    object_count: plan.retags.size,
    total_bytes: plan.retags.sum(retag => retag.object.size()),
    peak_bytes: plan.peak_bytes(),
    overdue_count: plan.retags.count(retag => retag.object.age >= plan.policy.max_age),
  }
}

fn of_report(report: Report) -> ReportSummary {
  ReportSummary {
    reason: report.reason,
    epoch: report.epoch,
    is_certain: report.is_certain,
    object_count: report.objects.size,
    total_bytes: report.objects.sum(object => object.size()),
    largest: copy report.objects.sorted_by(object => -object.size()).first_items(max_largest),
  }
}

fn as_csv(objects: [Object]) -> List<u8> {
  var sheet = csv.Writer.for_people(',')
  sheet.write_row(["start", "end", "bytes", "tag", "age"])
  for object in objects {
    sheet.write_row([
      address_text(object.start),
      address_text(object.end),
      "{object.size()}",
      "{object.tag}",
      "{object.age}",
    ])
  }

  sheet.take_text().into_bytes()
}
