// These tests break each rule in `State.rules` on purpose. The routes never do, so nothing else
// would notice if a rule were weakened or removed.
import server/attachments { fake_file }

fn put_team(edit state: State, id: Str, member_ids: List<Text>) {
  state.teams.put(id, Private(id, Team { name: "a team", member_ids }))
}

fn an_upload(contents: Str, budget_bytes: Int = 64, object_count: Size = 0) -> Upload {
  goal = Goal { budget_bytes, max_age: 2 }
  Upload { at: Moment.epoch(), goal, snapshot: fake_file(contents), object_count }
}

fn put_upload(edit state: State, id: Str, budget_bytes: Int = 64, object_count: Size = 0) {
  state.uploads.put(("red", id), Private("red", an_upload(id, budget_bytes, object_count)))
}

fn put_objects(edit state: State, id: Str, number: Int, owner: Str = "red") {
  state.objects.put(("red", id, number), Private(owner, ObjectBatch { objects: [] }))
}

fn put_outcome(edit state: State, id: Str, summary: Summary = :failed) {
  state.outcomes.put(("red", id), Private("red", Outcome { summary }))
}

fn put_retags(edit state: State, id: Str, number: Int, owner: Str = "red") {
  state.retags.put(("red", id, number), Private(owner, RetagBatch { rows: [] }))
}

// Returns whether the rules let `user_id` make this edit, when Ann is alone in the team "red",
// which has the plans "first", which is waiting, and "done".
fn is_allowed(user_id: Str, make_edit: fn(edit State)) -> Bool {
  var before = State {}
  put_team(edit before, "red", ["ann"])
  put_upload(edit before, "first")
  put_objects(edit before, "first", 0)
  put_upload(edit before, "done")
  put_objects(edit before, "done", 0)
  put_outcome(edit before, "done")
  put_retags(edit before, "done", 0)
  var after = copy before, tx = saved_state.fake_tx(user_id, Moment.epoch())
  make_edit(edit after)
  saved_state.run_rules(before, after, edit tx)
  tx.broken_rule is none
}

test "only its members can change a team" {
  expect is_allowed("ann", state => put_team(edit state, "red", ["ann", "bo"]))
  expect is_allowed("bo", state => put_team(edit state, "blue", ["bo"]))
  expect not is_allowed("bo", state => put_team(edit state, "red", ["ann", "bo"]))
  expect not is_allowed("bo", state => put_team(edit state, "blue", ["ann"]))
  expect not is_allowed("bo", state => state.remove_team("red"))
}

test "a row is private to the team in its key" {
  team = Private("blue", Team { name: "a team", member_ids: ["ann"] })
  expect not is_allowed("ann", state => state.teams.put("red", team))
  outcome = Private("blue", Outcome { summary: :failed })
  expect not is_allowed("", state => state.outcomes.put(("red", "first"), outcome))
  expect not is_allowed(
    "ann",
    state => state.uploads.put(("red", "new"), Private("blue", an_upload("new"))),
  )
}

test "only a team's members can add or remove its plans" {
  (user_id, is_member) = each(("ann", true), ("bo", false), ("", false))
  expect is_allowed(user_id, state => put_upload(edit state, "new")) == is_member
  expect is_allowed(user_id, state => state.uploads.remove(("red", "first"))) == is_member
}

test "a plan never changes" {
  no_objects = summary.PlanSummary {
    object_count: 0,
    total_bytes: 0,
    peak_bytes: 0,
    overdue_count: 0,
  }

  expect not is_allowed("ann", state => put_upload(edit state, "first", budget_bytes: 65))
  expect not is_allowed("", state => put_outcome(edit state, "done", :planned(no_objects)))
}

test "an outcome is kept just as long as its upload" {
  expect is_allowed("", state => put_outcome(edit state, "first"))
  expect is_allowed("ann", state => state.remove_plan(("red", "done")))
  expect is_allowed("ann", state => state.remove_team("red"))
  expect not is_allowed("", state => put_outcome(edit state, "unknown"))
  expect not is_allowed("ann", state => state.outcomes.remove(("red", "done")))
  expect not is_allowed("ann", state => state.uploads.remove(("red", "done")))
}

test "a team has at most 5,000 plans, with ten million objects" {
  expect is_allowed("ann", state => put_upload(edit state, "new", object_count: 10_000_000))
  expect not is_allowed("ann", state => put_upload(edit state, "new", object_count: 10_000_001))
  expect is_allowed("ann", state => for i in 2..5_000 { put_upload(edit state, "{i}") })
  expect not is_allowed("ann", state => for i in 2..5_001 { put_upload(edit state, "{i}") })
}

test "retags are saved and removed with their outcome, and are private to their team" {
  owner = each("red", "blue")
  with_outcome = is_allowed("", state => {
    put_outcome(edit state, "first")
    put_retags(edit state, "first", 0, owner)
  })

  expect with_outcome == (owner == "red")
  expect not is_allowed("", state => put_retags(edit state, "first", 0))
  expect not is_allowed("", state => put_retags(edit state, "done", 1))
  expect not is_allowed("ann", state => state.retags.remove(("red", "done", 0)))
  expect not is_allowed("ann", state => {
    state.uploads.remove(("red", "done"))
    state.outcomes.remove(("red", "done"))
  })
}

test "a plan's objects never change, and are private to their team" {
  owner = each("red", "blue")
  with_upload = is_allowed("ann", state => {
    put_upload(edit state, "new")
    put_objects(edit state, "new", 0, owner)
  })

  expect with_upload == (owner == "red")
  expect not is_allowed("ann", state => put_objects(edit state, "first", 1))
  expect not is_allowed("ann", state => put_objects(edit state, "unknown", 0))
  expect not is_allowed("ann", state => state.objects.remove(("red", "first", 0)))
  expect not is_allowed("ann", state => put_objects(edit state, "done", 1))
  expect not is_allowed("ann", state => state.objects.remove(("red", "done", 0)))
}

test "a change deletes one team's worth at most" {
  (team_ids, plan_count, is_small) =
    each((["red"][..], 5_000, true), (["red"][..], 5_001, false), (["red", "blue"][..], 0, false))

  var before = State {}, tx = saved_state.fake_tx("ann", Moment.epoch())
  for id in team_ids { put_team(edit before, id, ["ann"]) }
  for i in 0..plan_count { put_upload(edit before, "{i}") }

  var after = copy before
  for id in team_ids { after.remove_team(id) }
  saved_state.run_rules(before, after, edit tx)
  expect (tx.broken_rule is none) == is_small
}
