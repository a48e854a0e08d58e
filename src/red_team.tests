// For the tests that work on a State directly, with no server.
import server/private_rows { Private }
import server/saved_state
import ./access { Viewer }
import ./core/policy { Goal }
import ./state { State, Team }

// Ann is alone in the team "red".
pub fn red_team() -> (State, Viewer) {
  var state = State {}
  state.teams.put("red", Private("red", Team { name: "red", member_ids: ["ann"] }))
  viewer = access.writer_for(state, saved_state.fake_tx("ann", Moment.epoch()), "red")
  (state, viewer)
}

pub const goal = Goal { budget_bytes: 8, max_age: 1 }
