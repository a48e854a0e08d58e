import tasks
import server/scenarios { count_files_containing, power_loss, start, wait }
import ./client { create_team, post_snapshot, sample_snapshot, upload, with_team }

with scenarios

test "a snapshot stays attached to its plan, until the plan or the team is deleted" {
  with_team((ann, team) => {
    plan = upload(ann, team)
    power_loss()
    start([])
    expect ann.get("{plan}/snapshot.csv").body == sample_snapshot
    expect ann.get(plan).int_at("budget_bytes") == 112
    expect count_files_containing("start,end,tag,age") == 1

    expect ann.delete(each(plan, team)).status() == 204
    expect ann.get(plan).status() == 404 and ann.get("{plan}/snapshot.csv").status() == 404
    wait(5m)
    expect count_files_containing("start,end,tag,age") == 0
  })
}

test "a policy that's missing or out of range is refused" {
  with_team((ann, team) => {
    expect ann.post("{team}/plans", sample_snapshot, :text).status() == 400
    for (budget_bytes, max_age) in [(0, 3), ((1 << 48) + 1, 3), (64, 0), (64, 10_001)] {
      expect post_snapshot(ann, team, sample_snapshot, budget_bytes, max_age).status() == 400
    }

    expect ann.get("{team}/plans").int_at("plans.size") == 0
  })
}

test "plans are listed in pages, newest first" {
  with_team((ann, team) => {
    for max_age in 1..=3 { _ = upload(ann, team, max_age: max_age) }

    first = ann.get("{team}/plans?limit=2")
    expect first.int_at("plans.size") == 2 and first.int_at("plans.0.max_age") == 3
    rest = ann.get("{team}/plans?from={first.text_at("next")}")
    expect rest.int_at("plans.size") == 1 and rest.int_at("plans.0.max_age") == 1
  })
}

test "a file that isn't a snapshot is told why" {
  with_team((ann, team) => {
    refused = post_snapshot(ann, team, "start,end,tag,age\n0,8,16,0\n")
    expect refused.status() == 400 and refused.text_at("error") == "invalid_snapshot"
    expect refused.text_at("message") == "line 2: tag must be from 0 to 15"
    expect ann.get("{team}/plans").int_at("plans.size") == 0
  })
}

test "the same snapshot and policy get the same plan, even at once, but only within a team" {
  with_team((ann, team) => {
    plans = simulate(only: [], () => tasks.map_index(2, _ => upload(ann, team)))
    expect plans[0] == plans[1] and upload(ann, team, max_age: 4) != plans[0]
    elsewhere = post_snapshot(ann, create_team(ann, "other"))
    expect not plans[0].ends_with(elsewhere.text_at("id"))
  })
}
