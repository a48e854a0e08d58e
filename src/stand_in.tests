// A server that stands in for the real one, to leave data behind that the real one wouldn't.
import error
import settings
import server/http
import server/members
import server/scenarios { TestClient, start }
import ./client { create_team, sign_up }
import ./main
import ./state { database }

// The scene gets Ann and her team's path. It begins on `stand_in`, and stays there until it calls
// `start_real_server`.
pub fn with_stand_in(
  stand_in: concurrent fn() fails error.Error | settings.Invalid,
  scene: fn(TestClient, Str),
) {
  scenarios.run(
    () => either_server(stand_in),
    () => {
      ann = sign_up("ann")
      team = create_team(ann, "runtime")
      start(["SERVER=stand-in"])
      scene(ann, team)
    },
  )
}

pub fn start_real_server() { start(["SERVER=real"]) }

fn either_server(stand_in: concurrent fn() fails error.Error | settings.Invalid) -> u8 {
  if Env.get("SERVER") != "stand-in" { return main.main() }
  stand_in() catch e { panic("{e}") }
  0
}

// The caller opens the store, since its routes can only use one that's provided around them.
pub fn serve_only(add_routes: concurrent fn(edit http.Router<Text>)) {
  http.serve(
    "127.0.0.1",
    scenarios.port,
    http.Config {},
    request => members.identify_caller(request, database.members()),
    http.coded_errors,
    add_routes,
    store: database.upkeep(),
  )
}
