// Teams, which own snapshots and plans.
import error
import json { Json }
import server/http { Created, Reply, Request, Response, SignedIn }
import server/private_rows { Private }
import server/saved_state { Tx }
import server/verbs { Verbs }
import ./access
import ./state { database, max_teams_per_member, State, Team, TeamName }

pub fn add_routes(edit router: http.Router<Text>) { router.write("POST /teams", create) }

data NewTeam is Json { name: TeamName }
data TeamResponse is Json { id: Text, name: Text }

fn create(caller: SignedIn<Text>, request: Request, new: NewTeam) -> Response {
  database.write(request, caller, (state, tx) => {
    require_room_for_team(state, tx.user_id)
    id = tx.new_id()
    state.teams.insert(id, Private(id, Team { name: new.name, member_ids: [tx.user_id] }))
    Created(TeamResponse { id, name: new.name }).respond()
  })
}

fn require_room_for_team(state: State, member_id: Str) {
  if state.team_ids_of(member_id).size >= max_teams_per_member {
    fail error.conflict("a member can be in {max_teams_per_member} teams", code: "too_many_teams")
  }
}

// Takes a deleted account out of its teams, and deletes those that it leaves empty. The library
// calls this as that member.
pub fn leave_all(edit state: State, edit tx: Tx, _member_id: Str) {
  for team_id in state.team_ids_of(tx.user_id) {
    var team = access.writer_for(state, tx, team_id).team(state)
    team.member_ids.retain(id => id != tx.user_id)
    if team.member_ids.is_empty() {
      state.remove_team(team_id)
    } else {
      state.teams.put(team_id, Private(team_id, team))
    }
  }
}
