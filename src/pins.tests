// Snapshots that have pinned objects.
import server/attachments { fake_file }
import server/saved_state
import server/scenarios { start, wait }
import ./client { finished, least, post_snapshot, replanned, rows_of, upload, with_team }
import ./core/snapshot_csv
import ./plans
import ./red_team { goal, red_team }
import ./samples { pinned_snapshot }

with scenarios

const pinned_snapshot_rows: List<Text> = ["1,0x200000,0x200020,32,5,6", "2,0x0,0x40,64,3,4"]

test "a pinned object has no row, and is only in its own totals" {
  snapshot: Text =
    each(pinned_snapshot, pinned_snapshot.replace("pinned", " Pinned ").replace("50,1", "50, 1 "))
  with_team((ann, team) => {
    plan = upload(ann, team, snapshot, 64, 2)
    _ = finished(ann, plan)
    expect rows_of(ann.get("{plan}/retags.csv")) == pinned_snapshot_rows
    expect ann.get("{plan}/retags").int_at("retags.size") == 2
    expect ann.get(plan).json_at("plan")
      == `{"object_count":2,"total_bytes":96,"peak_bytes":64,"overdue_count":0,"pinned_count":1,"pinned_bytes":1048576}`
  })
}

test "a report, its advice and a replan for the least budget leave a pinned object out" {
  with_team((ann, team) => {
    first = upload(ann, team, pinned_snapshot, 63, 2)
    shown = finished(ann, first)
    expect rows_of(ann.get("{first}/report.csv")) == ["0x0,0x40,64,3,0"]
    expect shown.text_at("report.reason") == "too_large" and shown.int_at("report.epoch") == 2
    expect shown.json_at("report.would_work") == `{"budget_bytes":64,"floor_bytes":64}`

    second = replanned(ann, first, "budget_bytes=least")
    _ = finished(ann, second)
    expect rows_of(ann.get("{second}/retags.csv")) == pinned_snapshot_rows
    expect ann.get(second).int_at("plan.peak_bytes") == 64
    expect ann.get(second).int_at("plan.floor_bytes") == 64
  })
}

test "with nothing pinned, the column changes nothing" {
  snapshot: Text = each(
    pinned_snapshot.replace("50,1", "50,0"),
    "start,end,tag,age\n0,64,3,0\n4096,1052672,9,50\n2097152,2097184,5,1\n",
  )

  with_team((ann, team) => {
    first = upload(ann, team, snapshot, 64, 2)
    shown = finished(ann, first)
    expect rows_of(ann.get("{first}/report.csv")) == ["0x1000,0x101000,1048576,9,50"]
    expect shown.text_at("report.reason") == "too_large" and shown.int_at("report.epoch") == 1
    expect shown.json_at("report.would_work") == `{"budget_bytes":1048608,"floor_bytes":1048608}`
    expect finished(ann, upload(ann, team, snapshot, 1_048_608, 2)).json_at("plan")
      == `{"object_count":3,"total_bytes":1048672,"peak_bytes":1048608,"overdue_count":1}`
  })
}

test "a pinned object is never due, and the advice that leaves it out works" {
  snapshot = "start,end,tag,age,pinned\n0,40,1,0,0\n100,140,1,0,0\n200,240,1,0,0\n300,340,8,7,1\n"
  with_team((ann, team) => {
    first = upload(ann, team, snapshot, 40, 2)
    shown = finished(ann, first)
    expect rows_of(ann.get("{first}/report.csv"))
      == ["0x0,0x28,40,1,0", "0x64,0x8c,40,1,0", "0xc8,0xf0,40,1,0"]
    expect shown.text_at("report.reason") == "too_much_due" and shown.int_at("report.epoch") == 2
    expect shown.int_at("report.total_bytes") == 120
    expect shown.json_at("report.would_work") == `{"budget_bytes":80,"floor_bytes":80,"max_age":3}`
    for query in ["budget_bytes=80", "max_age=3"] {
      second = replanned(ann, first, query)
      _ = finished(ann, second)
      expect rows_of(ann.get("{second}/retags.csv")).size == 3
    }
  })
}

test "a heap that's all pinned needs no bytes" {
  with_team((ann, team) => {
    plan = upload(ann, team, "start,end,tag,age,pinned\n0,100,4,0,1\n", least, 3)
    _ = finished(ann, plan)
    expect rows_of(ann.get("{plan}/retags.csv")).is_empty()
    expect ann.get(plan).json_at("plan")
      == `{"object_count":0,"total_bytes":0,"peak_bytes":0,"overdue_count":0,"floor_bytes":0,"pinned_count":1,"pinned_bytes":100}`
  })
}

test "a bad value for pinned, or pinned objects that no plan could leave alone, get 400" {
  (row, message) = each(
    ("0,64,3,0,2", "line 2: pinned must be 1, 0 or empty"),
    ("0,64,3,0,yes", "line 2: pinned must be 1, 0 or empty"),
    ("0,64,0,0,1", "the pinned object at 0x0 has the reserved tag 0"),
    ("0,4096,9,0,1", "the pinned objects at 0x0 and 0x1000 are adjacent and share a tag"),
  )

  with_team((ann, team) => {
    refused = post_snapshot(ann, team, pinned_snapshot.replace("0,64,3,0,0", row), 64, 2)
    expect refused.status() == 400 and refused.text_at("message") == message
  })
}

test "a replan after a restart has the pinned objects and the file, though the old plan is deleted" {
  with_team((ann, team) => {
    first = upload(ann, team, pinned_snapshot, 64, 2)
    _ = finished(ann, first)
    start([])
    second = replanned(ann, first, "budget_bytes=96")
    expect ann.delete(first).status() == 204
    shown = finished(ann, second)
    expect shown.int_at("plan.object_count") == 2 and shown.int_at("plan.pinned_count") == 1
    wait(5m)
    expect ann.get("{second}/snapshot.csv").body == pinned_snapshot
    expect upload(ann, team, pinned_snapshot, 96, 2) == second
  })
}

test "pinned objects count toward the team's ten million" {
  (empty, viewer) = red_team()
  var state = empty, tx = saved_state.fake_tx("ann", Moment.epoch())
  _ = plans.submit(
    edit state,
    edit tx,
    viewer,
    fake_file(),
    snapshot_csv.parse(pinned_snapshot).into_objects(),
    goal,
  )
  expect state.uploads.sum_by(it => it.objects_by_team, "red") == 3
}
