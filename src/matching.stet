// Which earlier plan a request is given in place of a new one. The same question gets the same
// plan, which also makes it safe to retry an upload.
import ./access { Viewer }
import ./state { Outcome, State, Upload }

// What a request asks, as a key for the index of uploads. A key can't be optional, so the least
// budget is the largest with `wants_least` set.
pub data Question is Ordered {
  team_id: Text,
  snapshot_sha256: Text,
  wants_least: Bool,
  budget_bytes: Int,
  max_age: Int,
}

pub fn question(team_id: Str, uploaded: Upload) -> Question {
  Question {
    team_id,
    snapshot_sha256: uploaded.snapshot.sha256,
    wants_least: uploaded.goal.budget_bytes is none,
    budget_bytes: uploaded.goal.widest_policy().budget_bytes,
    max_age: uploaded.goal.max_age,
  }
}

// Returns the id of the team's first plan that asks the same, and can stand in for a new one.
pub fn earlier_plan(state: State, viewer: Viewer, uploaded: Upload) -> Text? {
  asked = question(viewer.team_id(), uploaded)
  for (_, id) in state.uploads.all_with_key(it => it.questions, asked).keys() {
    if can_stand_in(viewer.upload(state, id), viewer.outcome(state, id)) { return id }
  }

  none
}

// A plan is passed over if a new one might be better.
fn can_stand_in(earlier: Upload, outcome: Outcome?) -> Bool {
  // It may have ignored its file's pins, and a new upload is how a team gets past that.
  if not earlier.is_replannable() { return false }

  match outcome?.summary {
    none | some(:planned(_)) => true
    some(:infeasible(report)) => report.is_certain or report.would_work is not none
    some(:failed) => false
  }
}
