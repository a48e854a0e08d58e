// These tests break each rule in `State.rules` on purpose. The routes never do, so nothing else
// would notice if a rule were weakened or removed.

fn put_team(edit state: State, id: Str, member_ids: List<Text>) {
  state.teams.put(id, Private(id, Team { name: "a team", member_ids }))
}

// Returns whether the rules let `user_id` make this edit, when Ann is alone in the team "red".
fn is_allowed(user_id: Str, make_edit: fn(edit State)) -> Bool {
  var before = State {}
  put_team(edit before, "red", ["ann"])
  var after = copy before, tx = saved_state.fake_tx(user_id, Moment.epoch())
  make_edit(edit after)
  saved_state.run_rules(before, after, edit tx)
  tx.broken_rule is none
}

test "only its members can change a team" {
  expect is_allowed("ann", state => put_team(edit state, "red", ["ann", "bo"]))
  expect is_allowed("bo", state => put_team(edit state, "blue", ["bo"]))
  expect not is_allowed("bo", state => put_team(edit state, "red", ["ann", "bo"]))
  expect not is_allowed("bo", state => put_team(edit state, "blue", ["ann"]))
  expect not is_allowed("bo", state => state.remove_team("red"))
}

test "a row is private to the team in its key" {
  team = Private("blue", Team { name: "a team", member_ids: ["ann"] })
  expect not is_allowed("ann", state => state.teams.put("red", team))
}
