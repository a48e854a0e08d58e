// Plans a snapshot, and puts the answer in the form that's saved.
import csv
import ./core/advice { Advice }
import ./core/obstacles { Reason, Report }
import ./core/plan { Plan }
import ./core/policy { Goal }
import ./core/snapshot { Object, Snapshot, address_text }
import ./retag_rows { RetagBatch }

// `:failed` means that the server couldn't finish, and says nothing about the snapshot.
pub type Summary = planned(PlanSummary) | infeasible(ReportSummary) | failed

// Only a plan for the least budget has `floor_bytes`. Pinned objects are only in the last two
// totals, which are none if nothing is pinned.
pub data PlanSummary {
  object_count: Int,
  total_bytes: Int,
  peak_bytes: Int,
  overdue_count: Int,
  floor_bytes: Int? = none,
  pinned_count: Int? = none,
  pinned_bytes: Int? = none,
}

// A report that was saved before there was advice has no `would_work`.
pub data ReportSummary {
  reason: Reason,
  epoch: Int,
  is_certain: Bool,
  object_count: Int,
  total_bytes: Int,
  largest: List<Object>,
  would_work: Advice? = none,
}

const max_largest = 20

// A plan has `retags`, and a report has `report_csv`, which lists all of its objects.
pub data Summarized {
  summary: Summary,
  retags: List<RetagBatch> = [],
  report_csv: List<u8>? = none,
}

pub fn plan_heap(heap: Snapshot, goal: Goal) -> Summarized {
  // What's saved is the planner's answer.
  claim match advice.answer(heap, goal) {
    :planned(plan, floor_bytes) => result.is_of_plan(plan, floor_bytes)
    :infeasible(report, would_work) => result.is_of_report(report, would_work)
  }

  match advice.answer(heap, goal) {
    :planned(plan, floor_bytes) => Summarized {
      summary: :planned(of_plan(plan, floor_bytes)),
      retags: retag_rows.batches_of(plan),
    }
    :infeasible(report, would_work) => Summarized {
      summary: :infeasible(of_report(report, would_work)),
      report_csv: as_csv(report.objects),
    }
  }
}

pub spec fn Summarized.is_of_plan(self, plan: Plan, floor_bytes: Int?) -> Bool {
  @summary is :planned(totals)
    and totals.object_count == plan.retags.size
    and totals.peak_bytes == plan.peak_bytes()
    and totals.floor_bytes == floor_bytes
    and (if plan.pinned.is_empty() {
      totals.pinned_count is none and totals.pinned_bytes is none
    } else {
      totals.pinned_count is some(count)
        and count == plan.pinned.size
        and totals.pinned_bytes is some(bytes)
        and bytes == plan.pinned.sum(pin => pin.size())
    })
    and retag_rows.are_batches_of(@retags, retag_rows.rows_of(plan))
    and @report_csv is none
}

// A report has no retags.
pub spec fn Summarized.is_of_report(self, report: Report, would_work: Advice) -> Bool {
  @summary is :infeasible(saved)
    and saved.reason == report.reason
    and saved.epoch == report.epoch
    and saved.is_certain == report.is_certain
    and saved.would_work == would_work
    and saved.object_count == report.objects.size
    and saved.total_bytes == report.objects.sum(object => object.size())
    and saved.largest.size == min(report.objects.size, 20)
    and (every object in saved.largest { report.objects.has(object) })
    and @retags.is_empty()
    and @report_csv is not none
}

fn of_plan(plan: Plan, floor_bytes: Int?) -> PlanSummary {
  has_pins = not plan.pinned.is_empty()
  PlanSummary {
    object_count: plan.retags.size,
    total_bytes: plan.retags.sum(retag => retag.object.size()),
    peak_bytes: plan.peak_bytes(),
    overdue_count: plan.retags.count(retag => retag.object.age >= plan.policy.max_age),
    floor_bytes,
    pinned_count: if has_pins { plan.pinned.size } else { none },
    pinned_bytes: if has_pins { plan.pinned.sum(pin => pin.size()) } else { none },
  }
}

fn of_report(report: Report, would_work: Advice) -> ReportSummary {
  ReportSummary {
    reason: report.reason,
    epoch: report.epoch,
    is_certain: report.is_certain,
    object_count: report.objects.size,
    total_bytes: report.objects.sum(object => object.size()),
    largest: copy report.objects.sorted_by(object => -object.size()).first_items(max_largest),
    would_work,
  }
}

fn as_csv(objects: [Object]) -> List<u8> {
  var sheet = csv.Writer.for_people(',')
  sheet.write_row(["start", "end", "bytes", "tag", "age"])
  for object in objects {
    sheet.write_row([
      address_text(object.start),
      address_text(object.end),
      "{object.size()}",
      "{object.tag}",
      "{object.age}",
    ])
  }

  sheet.take_text().into_bytes()
}
