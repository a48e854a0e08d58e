import ./core/snapshot_csv

const goal = Goal { budget_bytes: 50, max_age: 2 }

test "a plan's summary has its totals, and counts what was overdue" {
  planned =
    plan_heap(snapshot_csv.parse("start,end,tag,age\n0,10,1,2\n10,30,2,1\n30,70,3,0\n"), goal)
  expect planned.summary
    == :planned(PlanSummary { object_count: 3, total_bytes: 70, peak_bytes: 40, overdue_count: 1 })
}

test "a report's summary has the largest objects, and its CSV has them all" {
  var text = "start,end,tag,age\n"
  for size in 1..=30 { text.add("{size * 256},{size * 256 + size},1,0\n") }

  reported = plan_heap(snapshot_csv.parse(text), goal)
  :infeasible(report) = reported.summary else panic("it wasn't infeasible")
  expect report.epoch == 2 and report.object_count == 30 and report.total_bytes == 465
  expect report.largest.map(object => object.size()) == List.filled_by(20, i => 30 - i)

  rows = csv.rows((reported.report_csv else panic("it has no CSV")).utf8_lossy(), ',')
  expect rows.size == 31 and rows[30] == ["0x1e00", "0x1e1e", "30", "1", "0"]
}
