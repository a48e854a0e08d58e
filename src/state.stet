// The stored data, and the rules that it follows.
import server/private_rows { Private }
import server/saved_state { Tx }
import server/store

pub const max_teams_per_member = 100

pub type TeamName = Text where 1 <= it.size <= 200
pub data Team { name: TeamName, member_ids: List<Text> }

// A seat is a member's id and a team's id.
pub data TeamIndexes { seats: store.Index<(Text, Text)> }

pub TeamIndexes is store.Indexes<Text, Private<Team>> {
  fn add_keys(edit self, team_id: Text, stored: Private<Team>) {
    for member_id in stored.read_for_index(@seats).member_ids { @seats.add((member_id, team_id)) }
  }
}

// Each row is private to its team, so it can only be read through access.stet.
pub type State {
  pub teams: store.Table<Text, Private<Team>, store.InMemory, TeamIndexes> = store.Table(),
}

pub State is store.Tables

pub const database = saved_state.Database<State>.new()

pub fn State.is_member(self, member_id: Str, team_id: Str) -> Bool {
  @teams.count_by(it => it.seats, (member_id, team_id)) > 0
}

pub fn State.team_ids_of(self, member_id: Str) -> List<Text> {
  @teams.all_by(it => it.seats).under(member_id).keys()
}

pub fn State.remove_team(edit self, team_id: Str) {
  State { teams: _ } = self  // A new table won't compile until it's listed here.
  @teams.remove(team_id)
}

pub State is saved_state.Stored {
  keeps_members = true

  // This runs after every change, whichever route or job made it. If a rule is broken, nothing is
  // saved.
  fn rules(before: State, after: State, edit tx: Tx) {
    State { teams } = after  // A new table won't compile until it's listed here.

    by_member = teams.all_changes(before.teams, (id, was, _) => {
      if was is none { after.is_member(tx.user_id, id) } else { before.is_member(tx.user_id, id) }
    })

    tx.guard_rule("only its members can change a team", by_member)

    own_rows = teams.all_changes(before.teams, (id, _, row) => is_owned_by(row, id))
    tx.guard_rule("a row is private to the team in its key", own_rows)
  }
}

fn is_owned_by<T>(row: Private<T>?, team_id: Str) -> Bool {
  if row is some(stored) { stored.owner == team_id } else { true }
}
