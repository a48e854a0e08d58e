// The stored data, and the rules that it follows.
import server/attachments { File }
import server/private_rows { Private }
import server/saved_state { Tx }
import server/store
import ./core/policy { Goal }
import ./core/snapshot { Object }
import ./matching { Question }
import ./retag_rows { RetagBatch, Row }
import ./summary { Summary }

pub const max_teams_per_member = 100
const max_plans_per_team = 5_000
const max_objects_per_team = 10_000_000

pub type TeamName = Text where 1 <= it.size <= 200
pub data Team { name: TeamName, member_ids: List<Text> }

// A seat is a member's id and a team's id.
pub data TeamIndexes { seats: store.Index<(Text, Text)> }

pub TeamIndexes is store.Indexes<Text, Private<Team>> {
  fn add_keys(edit self, team_id: Text, stored: Private<Team>) {
    claim every seat: (Text, Text) {
      @seats.has(seat)
        == ((old @seats).has(seat)
          or (seat.1 == team_id and stored.read_for_index(@seats).member_ids.has(seat.0)))
    }

    for member_id in stored.read_for_index(@seats).member_ids { @seats.add((member_id, team_id)) }
  }
}

// A team's id and a plan's id.
pub type PlanKey = (Text, Text)

// The same, and a batch's number.
pub type BatchKey = (Text, Text, Int)

// What a team asked to have planned. `object_count` includes the pinned objects.
pub data Upload {
  at: Moment,
  goal: Goal,
  snapshot: File,
  object_count: Size,
  // Earlier builds set this only if they found a pinned object, and some of them never looked.
  were_pins_read: Bool = false,
}

pub Upload is store.Row {
  goal as "policy"
  were_pins_read as "has_pins"
}

// Whether its objects are sure to be stored, with every one that its file pins marked as pinned.
pub fn Upload.is_replannable(self) -> Bool { @were_pins_read or @object_count == 0 }

pub data UploadIndexes { questions: store.Index<Question>, objects_by_team: store.Index<Text> }

pub UploadIndexes is store.Indexes<PlanKey, Private<Upload>> {
  fn add_keys(edit self, key: PlanKey, stored: Private<Upload>) {
    uploaded = stored.read_for_index(@questions)
    @questions.add(matching.question(key.0, uploaded))
    @objects_by_team.add_amount(key.0, uploaded.object_count)
  }
}

// Some of a snapshot's objects, which are kept for the workers and for replans. Earlier builds
// removed them once the plan had an outcome.
pub data ObjectBatch { objects: List<Object> }

pub const objects_per_batch = 2_000

// What came of an upload. One that has no outcome yet is waiting to be planned.
pub data Outcome { summary: Summary, report_csv: File? = none }

// Each row is private to its team, so it can only be read through access.stet.
pub type State {
  pub teams: store.Table<Text, Private<Team>, store.InMemory, TeamIndexes> = store.Table(),
  pub uploads: store.Table<PlanKey, Private<Upload>, store.InMemory, UploadIndexes> = store.Table(),
  pub objects: store.Table<BatchKey, Private<ObjectBatch>> = store.Table(),
  pub outcomes: store.Table<PlanKey, Private<Outcome>> = store.Table(),
  pub retags: store.Table<BatchKey, Private<RetagBatch>> = store.Table(),
}

pub State is store.Tables

pub const database = saved_state.Database<State>.new()

pub fn State.is_member(self, member_id: Str, team_id: Str) -> Bool {
  @teams.count_by(it => it.seats, (member_id, team_id)) > 0
}

pub fn State.team_ids_of(self, member_id: Str) -> List<Text> {
  @teams.all_by(it => it.seats).under(member_id).keys()
}

pub fn State.is_waiting(self, key: PlanKey) -> Bool { @uploads.has(key) and not @outcomes.has(key) }

// The upload `key` asks for just these objects to be planned, with this goal.
pub spec fn State.asks_for(self, key: PlanKey, objects: [Object], goal: Goal) -> Bool {
  (any uploaded: Upload {
    @uploads.row(key) == Private(key.0, uploaded)
      and uploaded.goal == goal
      and uploaded.object_count == objects.size
  })
    and every number in 0..objects.size.ceil_div(objects_per_batch) {
      @has_batch_of(key, objects, number)
    }
}

pub spec fn State.has_batch_of(self, key: PlanKey, objects: [Object], number: Int) -> Bool {
  require 0 <= number * objects_per_batch <= objects.size

  any batch: ObjectBatch {
    @objects.row((key.0, key.1, number)) == Private(key.0, batch)
      and batch.objects
        == objects[
          (number * objects_per_batch)..min((number + 1) * objects_per_batch, objects.size)
        ]
  }
}

// The upload `key` asks for no other objects than these.
pub spec fn State.agrees_with(self, key: PlanKey, objects: [Object]) -> Bool {
  every asked: List<Object> {
    every goal: Goal {
      if @asks_for(key, asked, goal) { objects == asked }
    }
  }
}

// The upload `key` has been planned, and these are its rows.
pub spec fn State.has_retags(self, key: PlanKey, rows: [Row]) -> Bool {
  @uploads.row(key) is not none
    and retag_rows.are_by_epoch(rows)
    and (any outcome: Outcome {
      @outcomes.row(key) == Private(key.0, outcome)
        and outcome.summary is :planned(plan)
        and plan.object_count == rows.size
    })
    and every number in 0..rows.size.ceil_div(retag_rows.batch_size) {
      any batch: RetagBatch {
        @retags.row((key.0, key.1, number)) == Private(key.0, batch)
          and batch.rows == retag_rows.batch_at(rows, number)
      }
    }
}

pub fn State.remove_plan(edit self, key: PlanKey) {
  @uploads.remove(key)
  _ = @objects.remove_range(:under(key))
  @outcomes.remove(key)
  _ = @retags.remove_range(:under(key))
}

pub fn State.remove_team(edit self, team_id: Str) {
  // A new table won't compile until it's listed here.
  State { teams: _, uploads: _, objects: _, outcomes: _, retags: _ } = self
  @teams.remove(team_id)
  _ = @uploads.remove_range(:under(team_id))
  _ = @objects.remove_range(:under(team_id))
  _ = @outcomes.remove_range(:under(team_id))
  _ = @retags.remove_range(:under(team_id))
}

pub State is saved_state.Stored {
  keeps_members = true
  keeps_files = true
  keeps_jobs = true

  // This runs after every change, whichever route or job made it. If a rule is broken, nothing is
  // saved.
  fn rules(before: State, after: State, edit tx: Tx) {
    // A new table won't compile until it's listed here.
    State { teams, uploads, objects, outcomes, retags } = after

    by_member = teams.all_changes(before.teams, (id, was, _) => {
      if was is none { after.is_member(tx.user_id, id) } else { before.is_member(tx.user_id, id) }
    })

    kept_by_member = tx.keeps_rule("only its members can change a team", by_member)
    proved require kept_by_member

    own_rows = teams.all_changes(before.teams, (id, _, row) => is_owned_by(row, id))
      and uploads.all_changes(before.uploads, ((id, _), _, row) => is_owned_by(row, id))
      and objects.all_changes(before.objects, ((id, _, _), _, row) => is_owned_by(row, id))
      and outcomes.all_changes(before.outcomes, ((id, _), _, row) => is_owned_by(row, id))
      and retags.all_changes(before.retags, ((id, _, _), _, row) => is_owned_by(row, id))
    kept_own_rows = tx.keeps_rule("a row is private to the team in its key", own_rows)
    proved require kept_own_rows

    own_uploads =
      uploads.all_changes(before.uploads, ((id, _), _, _) => before.is_member(tx.user_id, id))
    kept_own_uploads =
      tx.keeps_rule("only a team's members can add or remove its plans", own_uploads)
    proved require kept_own_uploads

    is_fixed = uploads.all_changes(before.uploads, (_, was, row) => was is none or row is none)
      and outcomes.all_changes(before.outcomes, (_, was, row) => was is none or row is none)
    kept_is_fixed = tx.keeps_rule("a plan never changes", is_fixed)
    proved require kept_is_fixed

    go_together = outcomes.all_changes(
      before.outcomes,
      (key, _, _) => outcomes.has(key) == uploads.has(key),
    ) and uploads.all_changes(before.uploads, (key, _, _) => not outcomes.has(key))
    kept_go_together = tx.keeps_rule("an outcome is kept just as long as its upload", go_together)
    proved require kept_go_together

    with_upload = objects.all_changes(before.objects, ((team_id, id, _), _, row) => {
      key = (team_id, id)
      if row is none {
        not uploads.has(key)
      } else {
        after.is_waiting(key) and not before.uploads.has(key)
      }
    })

    kept_with_upload = tx.keeps_rule("a plan's objects never change", with_upload)
    proved require kept_with_upload

    with_outcome = retags.all_changes(before.retags, ((team_id, id, _), _, row) => {
      key = (team_id, id)
      if row is none { not outcomes.has(key) } else { before.is_waiting(key) and outcomes.has(key) }
    })

    none_left = outcomes.all_changes(
      before.outcomes,
      (key, _, row) => row is not none or retags.count_under(key) == 0,
    )
    kept_with_outcome =
      tx.keeps_rule("retags are saved and removed with their outcome", with_outcome and none_left)
    proved require kept_with_outcome

    within_limit = uploads.all_changes(before.uploads, ((id, _), _, row) => {
      row is none
        or (uploads.count_under(id) <= max_plans_per_team
          and uploads.sum_by(it => it.objects_by_team, id) <= max_objects_per_team)
    })

    tx.guard_rule(
      "a team's plans are within the limit",
      within_limit,
      message: "The team has too many plans, or too many objects in them.",
    )

    // Every other writer waits for a change, and the store gives one up if it takes too long.
    is_small = before.teams.size() - teams.size() <= 1
      and before.uploads.size() - uploads.size() <= max_plans_per_team
    tx.guard_rule("a change deletes one team's worth at most", is_small)
  }
}

fn is_owned_by<T>(row: Private<T>?, team_id: Str) -> Bool {
  if row is some(stored) { stored.owner == team_id } else { true }
}
