// Who may do what. Handlers look inside rows only through these functions. Any member of a team may
// do anything with it, and to everyone else it doesn't exist.
import error
import server/http
import server/private_rows { Private, Reader }
import server/saved_state { Tx }
import ./core/policy { Goal }
import ./core/snapshot { Object }
import ./retag_rows { RetagBatch }
import ./state { Outcome, PlanKey, State, Team, Upload, objects_per_batch }

// A member who is at work in one of their teams.
pub check Viewer { reader: Reader }

pub fn viewer_for(state: State, caller: http.SignedIn<Text>, team_id: Str) -> Viewer {
  claim if succeeds { state.is_member(caller.id, result.reader.owner) }
  claim if state.is_member(caller.id, team_id) {
    succeeds and result.reader.owner == team_id
  } else {
    fails
  }

  if not state.is_member(caller.id, team_id) { fail error.not_found() }
  Viewer { reader: private_rows.read_as(team_id) }
}

// For the member that a change is made for, which a handler can't set.
pub fn writer_for(state: State, tx: Tx, team_id: Str) -> Viewer {
  claim if succeeds { state.is_member(tx.user_id, result.reader.owner) }
  claim if state.is_member(tx.user_id, team_id) {
    succeeds and result.reader.owner == team_id
  } else {
    fails
  }

  if not state.is_member(tx.user_id, team_id) { fail error.not_found() }
  Viewer { reader: private_rows.read_as(team_id) }
}

pub fn Viewer.team_id(self) -> Str { @reader.owner }

pub fn Viewer.team(self, state: State) -> Team {
  opened(state.teams.get(@team_id()) else panic("a viewer's team exists"), @reader)
}

pub fn Viewer.key(self, plan_id: Str) -> PlanKey { (@team_id(), plan_id) }

pub fn Viewer.upload(self, state: State, plan_id: Str) -> Upload {
  opened(error.found(state.uploads.get(@key(plan_id))), @reader)
}

// Returns none if an earlier build may have dropped them, or missed that some are pinned.
pub fn Viewer.objects(self, state: State, plan_id: Str) -> List<Object>? {
  claim if succeeds and result is some(objects) { state.agrees_with(@key(plan_id), objects) }

  uploaded = @upload(state, plan_id)
  if not uploaded.is_replannable() { return none }
  read_objects(state, @key(plan_id), uploaded.object_count, @reader)
}

// Returns none until the plan has been worked out.
pub fn Viewer.outcome(self, state: State, plan_id: Str) -> Outcome? {
  opened(try state.outcomes.get(@key(plan_id)), @reader)
}

pub fn Viewer.retag_batch(self, state: State, plan_id: Str, number: Int) -> RetagBatch {
  stored = state.retags.get((@team_id(), plan_id, number)) else panic("a plan has all its batches")
  opened(stored, @reader)
}

// For the workers, which act for no member. Returns none unless the plan is waiting.
pub fn waiting_work(state: State, key: PlanKey) -> (List<Object>, Goal)? {
  claim (result is not none) == state.is_waiting(key)
  claim if result is some((objects, goal)) {
    every asked: List<Object> {
      every asked_goal: Goal {
        if state.asks_for(key, asked, asked_goal) { objects == asked and goal == asked_goal }
      }
    }
  }

  if not state.is_waiting(key) { return none }
  reader = private_rows.read_as(key.0)
  uploaded = opened(try state.uploads.get(key), reader)
  (read_objects(state, key, uploaded.object_count, reader), uploaded.goal)
}

fn read_objects(state: State, key: PlanKey, count: Size, reader: Reader) -> List<Object> {
  var objects = List<Object>()
  objects.reserve(count)
  for number in 0..count.ceil_div(objects_per_batch) {
    invariant every asked: List<Object> {
      every asked_goal: Goal {
        if state.asks_for(key, asked, asked_goal) and asked.size == count {
          objects == asked[..min(number * objects_per_batch, asked.size)]
        }
      }
    }

    stored = state.objects.get((key.0, key.1, number)) else panic("an upload has all its batches")
    objects.extend(opened(stored, reader).objects)
  }

  objects
}

fn opened<T: Copy>(stored: Private<T>, reader: Reader) -> T {
  stored.read(reader) else panic("a row is private to the team in its key")
}
