import tasks
import server/scenarios { TestClient, count_files_containing, power_loss, start, wait }
import ./client { create_team, finished, post_snapshot, sample_snapshot, upload, with_team }

with scenarios

test "a snapshot stays attached to its plan, until the plan or the team is deleted" {
  with_team((ann, team) => {
    plan = upload(ann, team)
    power_loss()
    start([])
    expect ann.get("{plan}/snapshot.csv").body == sample_snapshot
    expect ann.get(plan).int_at("budget_bytes") == 112
    expect count_files_containing("start,end,tag,age") == 1

    expect ann.delete(each(plan, team)).status() == 204
    expect ann.get(plan).status() == 404 and ann.get("{plan}/snapshot.csv").status() == 404
    wait(5m)
    expect count_files_containing("start,end,tag,age") == 0
  })
}

test "a policy that's missing or out of range is refused" {
  with_team((ann, team) => {
    expect ann.post("{team}/plans", sample_snapshot, :text).status() == 400
    for (budget_bytes, max_age) in [(0, 3), ((1 << 48) + 1, 3), (64, 0), (64, 10_001)] {
      expect post_snapshot(ann, team, sample_snapshot, budget_bytes, max_age).status() == 400
    }

    for word in ["lowest", "Least", ""] {
      expect ann.post("{team}/plans?budget_bytes={word}&max_age=3", sample_snapshot, :text).status()
        == 400
    }

    expect ann.get("{team}/plans").int_at("plans.size") == 0
  })
}

test "plans are listed in pages, newest first" {
  with_team((ann, team) => {
    for max_age in 1..=3 { _ = upload(ann, team, max_age: max_age) }

    first = ann.get("{team}/plans?limit=2")
    expect first.int_at("plans.size") == 2 and first.int_at("plans.0.max_age") == 3
    rest = ann.get("{team}/plans?from={first.text_at("next")}")
    expect rest.int_at("plans.size") == 1 and rest.int_at("plans.0.max_age") == 1
  })
}

test "a file that isn't a snapshot is told why" {
  with_team((ann, team) => {
    refused = post_snapshot(ann, team, "start,end,tag,age\n0,8,16,0\n")
    expect refused.status() == 400 and refused.text_at("error") == "invalid_snapshot"
    expect refused.text_at("message") == "line 2: tag must be from 0 to 15"
    expect ann.get("{team}/plans").int_at("plans.size") == 0
  })
}

test "the same snapshot and policy get the same plan, even at once, but only within a team" {
  with_team((ann, team) => {
    plans = simulate(only: [], () => tasks.map_index(2, _ => upload(ann, team)))
    expect plans[0] == plans[1] and upload(ann, team, max_age: 4) != plans[0]
    elsewhere = post_snapshot(ann, create_team(ann, "other"))
    expect not plans[0].ends_with(elsewhere.text_at("id"))
  })
}

const five_objects = """
  start,end,tag,age
  0,30,1,0
  100,130,1,0
  200,220,1,0
  300,320,1,0
  400,420,1,0
  """

fn upload_least(client: TestClient, team: Str, snapshot: Str, max_age: Int) -> Text {
  reply = client.post("{team}/plans?budget_bytes=least&max_age={max_age}", snapshot, :text)
  expect reply.status() == 202 and reply.json_at("wants_least") == "true"
  "{team}/plans/{reply.text_at("id")}"
}

test "the least budget gets a plan with its floor, and matches only itself" {
  with_team((ann, team) => {
    plan = upload_least(ann, team, five_objects, 2)
    power_loss()
    start([])
    shown = finished(ann, plan)
    expect shown.json_at("wants_least") == "true" and not shown.contains("budget_bytes")
    expect shown.json_at("plan")
      == `{"object_count":5,"total_bytes":120,"peak_bytes":60,"overdue_count":0,"floor_bytes":60}`
    expect ann.get("{plan}/retags?epoch=2").int_at("retags.size") >= 2

    expect upload_least(ann, team, five_objects, 2) == plan
    other = upload(ann, team, five_objects, each(60, 1 << 48), 2)
    expect other != plan and finished(ann, other).text_at("status") == "planned"
    expect not ann.get(other).contains("wants_least") and not ann.get(other).contains("floor_bytes")
  })
}

test "an empty heap's least budget is 0" {
  with_team((ann, team) => {
    shown = finished(ann, upload_least(ann, team, "start,end,tag,age\n", 2))
    expect shown.int_at("plan.peak_bytes") == 0 and shown.int_at("plan.floor_bytes") == 0
  })
}

test "if no budget is found, the least gets the report that the largest would" {
  var snapshot = "start,end,tag,age\n"
  for i in 0..257 { snapshot.add("{i << 40},{(i + 1) << 40},{1 + i % 2},0\n") }

  with_team((ann, team) => {
    shown = finished(ann, upload_least(ann, team, snapshot, 1))
    expect shown.text_at("report.reason") == "too_much_due" and shown.int_at("report.epoch") == 1
    expect shown.json_at("report.would_work") == `{"floor_bytes":282574488338432,"max_age":2}`
    expect shown.json_at("report")
      == finished(ann, upload(ann, team, snapshot, 1 << 48, 1)).json_at("report")
  })
}
