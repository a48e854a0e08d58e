// Uploading a snapshot, and looking after its plan. replans.tests and pins.tests have more.
import server/scenarios { count_files_containing, power_loss, start, wait }
import ./client { finished, least, post_snapshot, rows_of, upload, with_team }
import ./samples { five_objects, sample_snapshot, two_objects }

with scenarios

test "a snapshot stays attached to its plan, until the plan or the team is deleted" {
  with_team((ann, team) => {
    plan = upload(ann, team)
    power_loss()
    start([])
    expect ann.get("{plan}/snapshot.csv").body == sample_snapshot
    expect ann.get(plan).int_at("budget_bytes") == 112
    expect count_files_containing("start,end,tag,age") == 1

    expect ann.delete(each(plan, team)).status() == 204
    expect ann.get(plan).status() == 404 and ann.get("{plan}/snapshot.csv").status() == 404
    wait(5m)
    expect count_files_containing("start,end,tag,age") == 0
  })
}

test "a policy that's missing or out of range is refused" {
  with_team((ann, team) => {
    expect ann.post("{team}/plans", sample_snapshot, :text).status() == 400
    for (budget_bytes, max_age) in [(0, 3), ((1 << 48) + 1, 3), (64, 0), (64, 10_001)] {
      expect post_snapshot(ann, team, sample_snapshot, budget_bytes, max_age).status() == 400
    }

    for word in ["lowest", "Least", ""] {
      expect ann.post("{team}/plans?budget_bytes={word}&max_age=3", sample_snapshot, :text).status()
        == 400
    }

    expect ann.get("{team}/plans").int_at("plans.size") == 0
  })
}

test "plans are listed in pages, newest first" {
  with_team((ann, team) => {
    for max_age in 1..=3 { _ = upload(ann, team, max_age: max_age) }

    first = ann.get("{team}/plans?limit=2")
    expect first.int_at("plans.size") == 2 and first.int_at("plans.0.max_age") == 3
    rest = ann.get("{team}/plans?from={first.text_at("next")}")
    expect rest.int_at("plans.size") == 1 and rest.int_at("plans.0.max_age") == 1
  })
}

test "a page has from 1 to 200 plans, or from 1 to 10,000 retags" {
  with_team((ann, team) => {
    plan = upload(ann, team, two_objects, 64, 2)
    _ = finished(ann, plan)
    for (list, most) in [("{team}/plans", 200), ("{plan}/retags", 10_000)] {
      expect [0, 1, most, most + 1].map(limit => ann.get("{list}?limit={limit}").status())
        == [400, 200, 200, 400]
    }
  })
}

fn one_object_with_columns(extra: Int) -> Text {
  names = List.filled_by(extra, i => ",c{i}").join("")
  "start,end,tag,age{names}\n0,8,1,0{",".repeat(extra)}\n"
}

test "a snapshot can have 100 columns" {
  with_team((ann, team) => {
    plan = upload(ann, team, one_object_with_columns(96), 8, 1)
    _ = finished(ann, plan)
    expect rows_of(ann.get("{plan}/retags.csv")) == ["1,0x0,0x8,8,1,2"]
    refused = post_snapshot(ann, team, one_object_with_columns(97), 8, 1)
    expect refused.status() == 400 and refused.text_at("error") == "invalid_snapshot"
    expect refused.text_at("message").starts_with("line 1: ")
  })
}

test "a file that isn't a snapshot is told why" {
  with_team((ann, team) => {
    refused = post_snapshot(ann, team, "start,end,tag,age\n0,8,16,0\n")
    expect refused.status() == 400 and refused.text_at("error") == "invalid_snapshot"
    expect refused.text_at("message") == "line 2: tag must be from 0 to 15"
    expect ann.get("{team}/plans").int_at("plans.size") == 0
  })
}

test "the least budget gets a plan with its floor, and matches only itself" {
  with_team((ann, team) => {
    plan = upload(ann, team, five_objects, least, 2)
    power_loss()
    start([])
    shown = finished(ann, plan)
    expect shown.json_at("wants_least") == "true" and not shown.contains("budget_bytes")
    expect shown.json_at("plan")
      == `{"object_count":5,"total_bytes":120,"peak_bytes":60,"overdue_count":0,"floor_bytes":60}`
    expect ann.get("{plan}/retags?epoch=2").int_at("retags.size") >= 2

    expect upload(ann, team, five_objects, least, 2) == plan
    other = upload(ann, team, five_objects, each(60, 1 << 48), 2)
    expect other != plan and finished(ann, other).text_at("status") == "planned"
    expect not ann.get(other).contains("wants_least") and not ann.get(other).contains("floor_bytes")
  })
}

test "an object with tag 0 goes first, as an overdue one does, but isn't counted as overdue" {
  snapshot = "start,end,tag,age\n0,8,0,0\n16,32,2,2\n48,80,3,3\n96,160,4,0\n"
  with_team((ann, team) => {
    plan = upload(ann, team, snapshot, least, 3)
    expect finished(ann, plan).json_at("plan")
      == `{"object_count":4,"total_bytes":120,"peak_bytes":64,"overdue_count":1,"floor_bytes":64}`
    expect rows_of(ann.get("{plan}/retags.csv?epoch=1"))
      == ["1,0x0,0x8,8,0,1", "1,0x10,0x20,16,2,4", "1,0x30,0x50,32,3,5"]
  })
}

test "an empty heap's least budget is 0" {
  with_team((ann, team) => {
    shown = finished(ann, upload(ann, team, "start,end,tag,age\n", least, 2))
    expect shown.int_at("plan.peak_bytes") == 0 and shown.int_at("plan.floor_bytes") == 0
  })
}

test "if no budget is found, the least gets the report that the largest would" {
  var snapshot = "start,end,tag,age\n"
  for i in 0..257 { snapshot.add("{i << 40},{(i + 1) << 40},{1 + i % 2},0\n") }

  with_team((ann, team) => {
    shown = finished(ann, upload(ann, team, snapshot, least, 1))
    expect shown.text_at("report.reason") == "too_much_due" and shown.int_at("report.epoch") == 1
    expect shown.json_at("report.would_work") == `{"floor_bytes":282574488338432,"max_age":2}`
    expect shown.json_at("report")
      == finished(ann, upload(ann, team, snapshot, 1 << 48, 1)).json_at("report")
  })
}
