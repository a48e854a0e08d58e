// Teams, which own snapshots and plans.
import error
import json { Json }
import server/http { Created, Reply, Request, Response, SignedIn }
import server/private_rows { Private }
import server/saved_state { Tx }
import server/verbs { Verbs }
import ./access
import ./state { database, max_teams_per_member, State, Team, TeamName }

pub fn add_routes(edit router: http.Router<Text>) {
  router.write("POST /teams", create)
  router.read("GET /teams", list)
  router.read("GET /teams/:team_id/members", list_members)
  router.write("POST /teams/:team_id/members", add_member)
  router.write("DELETE /teams/:team_id/members/:member_id", remove_member)
  router.write("DELETE /teams/:team_id", delete)
}

const max_members = 1_000

data NewTeam is Json { name: TeamName }
data TeamResponse is Json { id: Text, name: Text }

fn create(caller: SignedIn<Text>, request: Request, new: NewTeam) -> Response {
  database.write(request, caller, (state, tx) => {
    require_room_for_team(state, tx.user_id)
    id = tx.new_id()
    state.teams.insert(id, Private(id, Team { name: new.name, member_ids: [tx.user_id] }))
    Created(TeamResponse { id, name: new.name }).respond()
  })
}

data TeamsResponse is Json { teams: List<TeamResponse> }

fn list(caller: SignedIn<Text>, request: Request) -> TeamsResponse {
  database.read(request, state => {
    teams = state.team_ids_of(caller.id).map(id => {
      TeamResponse { id, name: access.viewer_for(state, caller, id).team(state).name }
    })

    TeamsResponse { teams }
  })
}

fn delete(caller: SignedIn<Text>, request: Request, team_id: Str) -> Response {
  database.write(request, caller, (state, tx) => {
    state.remove_team(access.writer_for(state, tx, team_id).team_id())
    http.empty(204)
  })
}

data NewMember is Json { name: Text }
data MemberResponse is Json { id: Text, name: Text }
data MembersResponse is Json { members: List<MemberResponse> }

fn list_members(caller: SignedIn<Text>, request: Request, team_id: Str) -> MembersResponse {
  team = database.read(request, state => access.viewer_for(state, caller, team_id).team(state))

  // A deleted account stays in its teams for a moment, until `leave_next` has reached them.
  accounts = database.members()
  members =
    team.member_ids.filter_map(id => MemberResponse { id, name: (try accounts.get(id)).name })
  MembersResponse { members }
}

fn add_member(caller: SignedIn<Text>, request: Request, team_id: Str, new: NewMember) -> Response {
  database.write(request, caller, (state, tx) => {
    var team = access.writer_for(state, tx, team_id).team(state)
    member = tx.members.by_name(new.name)
      else fail error.bad_request("nobody has that name", code: "unknown_member")

    if not team.member_ids.has(member.id) {
      require_room_for_team(state, member.id)
      if team.member_ids.size >= max_members {
        fail error.conflict("a team can have {max_members} members", code: "too_many_members")
      }

      team.member_ids.push(member.id)
      state.teams.put(team_id, Private(team_id, team))
    }

    http.json_of(200, MemberResponse { id: member.id, name: member.name })
  })
}

fn remove_member(
  caller: SignedIn<Text>,
  request: Request,
  team_id: Str,
  member_id: Str,
) -> Response {
  database.write(request, caller, (state, tx) => {
    var team = access.writer_for(state, tx, team_id).team(state)
    _ = team.member_ids.remove(error.found(team.member_ids.find(member_id)))
    if team.member_ids.is_empty() {
      fail error.conflict("a team needs a member, so delete it instead", code: "last_member")
    }

    state.teams.put(team_id, Private(team_id, team))
    tx.withhold_stored_responses(member_id)
    http.empty(204)
  })
}

fn require_room_for_team(state: State, member_id: Str) {
  if state.team_ids_of(member_id).size >= max_teams_per_member {
    fail error.conflict("a member can be in {max_teams_per_member} teams", code: "too_many_teams")
  }
}

// Takes a deleted account out of one of its teams, and deletes the team if that leaves it empty.
// Returns false if it had none left.
pub fn leave_next(edit state: State, tx: Tx) -> Bool {
  team_id = state.team_ids_of(tx.user_id).first() else return false
  var team = access.writer_for(state, tx, team_id).team(state)
  team.member_ids.retain(id => id != tx.user_id)
  if team.member_ids.is_empty() {
    state.remove_team(team_id)
  } else {
    state.teams.put(team_id, Private(team_id, team))
  }

  true
}
