// Uploading a snapshot or replanning one, and looking after the plan that it asks for.
import error
import format
import json { Json }
import url
import server/attachments { File }
import server/http { Accepted, Reply, Request, Response, SignedIn }
import server/private_rows { Private }
import server/rules
import server/saved_state { Tx }
import server/verbs { Verbs }
import ./access { Viewer }
import ./core/policy { Budget, Epoch, Goal, max_budget_bytes }
import ./core/snapshot { Object }
import ./core/snapshot_csv
import ./matching
import ./responses { PlanResponse }
import ./state { database, State, Upload }
import ./workers

const max_snapshot_bytes = 128 << 20

pub fn add_routes(edit router: http.Router<Text>) {
  // A replan has no body, but one that's sent a snapshot should be told so, and not get 413.
  large = http.Options { max_body: max_snapshot_bytes, cpu: 10s, memory: 1 << 30 }
  router.with(large, group => {
    group.write("POST /teams/:team_id/plans", create)
    group.write("POST /teams/:team_id/plans/:id/replan", replan)
  })

  router.read("GET /teams/:team_id/plans", list)
  router.read("GET /teams/:team_id/plans/:id", show)
  router.write("DELETE /teams/:team_id/plans/:id", delete)
  router.stream("GET /teams/:team_id/plans/:id/snapshot.csv", download_snapshot)
}

fn describe(state: State, viewer: Viewer, id: Str) -> PlanResponse {
  responses.describe(id, viewer.upload(state, id), viewer.outcome(state, id))
}

// A number of bytes, or else "least".
pub data AskedBudget { bytes: Budget? }

AskedBudget is Shown {
  fn text(self) -> Text {
    if @bytes is some(bytes) { "{bytes}" } else { "least" }
  }
}

AskedBudget is FromText {
  misfit = "must be least, or 1 to {max_budget_bytes}"
  fn read(text: Str) -> AskedBudget? {
    if text == "least" { return AskedBudget { bytes: none } }
    AskedBudget { bytes: try Budget.of(try text.to_int()) }
  }
}

data GoalQuery is http.Query { budget_bytes: AskedBudget, max_age: Epoch }

data Refusal is Json { error: Text, message: Text }

// Unlike an error's message, this one isn't logged, so it can quote what was sent.
fn refuse(code: Str, message: Str) -> Response {
  http.json(400, json.encode(Refusal { error: code, message }))
}

fn create(
  caller: SignedIn<Text>,
  request: Request,
  team_id: Str,
  query: GoalQuery,
  body: http.Body,
) -> Response {
  // What's submitted is the snapshot that was read from the body, with the goal that was asked for.
  claim before submit(_, _, viewer, _, objects, goal) {
    viewer.team_id() == team_id
      and goal.budget_bytes == query.budget_bytes.bytes
      and goal.max_age == query.max_age
      and any snapshot_csv.parse(parsed_bytes, _) returned parsed {
        parsed_bytes == body.bytes and parsed.has_just(objects)
      }
  }

  // A stranger's file isn't read or stored. The change that saves it checks again.
  database.read(request, state => { _ = access.viewer_for(state, caller, team_id) })

  objects = match take request.compute(() => read_snapshot(body.bytes)) {
    :valid(objects) => objects
    :invalid(message) => return refuse("invalid_snapshot", message)
  }

  goal = Goal { budget_bytes: query.budget_bytes.bytes, max_age: query.max_age }
  accepted = attachments.create_many(
    rules.caller(caller),
    team_id,
    database.upload_folder(),
    [body.bytes],
    database,
    (state, tx, files) => {
      viewer = access.writer_for(state, tx, team_id)
      submit(edit state, edit tx, viewer, files[0], objects, goal)
    },
  )

  Accepted(accepted).respond()
}

pub data ChangesQuery is http.Query { budget_bytes: AskedBudget?, max_age: Epoch? }

const change_names = format.names_of<ChangesQuery, http.InQuery>()

fn ChangesQuery.applied_to(self, goal: Goal) -> Goal {
  Goal {
    budget_bytes: if @budget_bytes is some(asked) { asked.bytes } else { goal.budget_bytes },
    max_age: @max_age else goal.max_age,
  }
}

fn replan(
  caller: SignedIn<Text>,
  request: Request,
  team_id: Str,
  id: Str,
  query: ChangesQuery,
  body: http.Body,
) -> Response {
  claim before resubmit(_, _, team, plan_id, changes) {
    team == team_id and plan_id == id and changes == query
  }

  if unread_input(request, body) is some(message) { return refuse("bad_request", message) }

  accepted = database.change(rules.caller(caller), (state, tx) => {
    resubmit(edit state, edit tx, team_id, id, query)
  })

  Accepted(accepted).respond()
}

// Says what a replan was sent that it wouldn't read. Both of its values are optional, so one that
// went unread would silently keep the old plan's.
fn unread_input(request: Request, body: http.Body) -> Text? {
  known = change_names.join(" and ")
  for param in url.parse_query(request.target().cut('?').1 else "") {
    if not change_names.has(param.name) {
      return "a replan takes {known}, and not \"{param.name}\""
    }
  }

  if body.bytes.is_empty() { none } else { "a replan has no body: {known} belong in the query" }
}

pub fn resubmit(
  edit state: State,
  edit tx: Tx,
  team_id: Str,
  id: Str,
  query: ChangesQuery,
) -> PlanResponse {
  // What's submitted is the file of one of the caller's team's plans, and it goes to that team. The
  // goal has the values that were given, and that plan's for the rest.
  claim before submit(_, _, viewer, file, _, goal) {
    viewer.team_id() == team_id
      and (old state).is_member((old tx).user_id, team_id)
      and any found: Upload {
        (old state).uploads.row((team_id, id)) == Private(team_id, found)
          and file == found.snapshot
          and goal.max_age == (query.max_age else found.goal.max_age)
          and goal.budget_bytes
            == if query.budget_bytes is some(asked) { asked.bytes } else { found.goal.budget_bytes }
      }
  }

  // It has just the objects that were stored for that plan, and if there are any, they were read by
  // a build that looked for pins.
  claim before submit(_, _, _, _, objects, _) {
    (old state).agrees_with((team_id, id), objects) and any found: Upload {
      (old state).uploads.row((team_id, id)) == Private(team_id, found)
        and (found.were_pins_read or found.object_count == 0)
    }
  }

  viewer = access.writer_for(state, tx, team_id)
  earlier = viewer.upload(state, id)
  objects = viewer.objects(state, id) else fail error.conflict(
    "this plan is too old to replan, so upload its snapshot again with the values that you want",
    code: "upload_needed",
  )

  submit(edit state, edit tx, viewer, earlier.snapshot, objects, query.applied_to(earlier.goal))
}

// Asks for a plan of the objects that were read from `file`, unless the team already has one.
pub fn submit(
  edit state: State,
  edit tx: Tx,
  viewer: Viewer,
  file: File,
  objects: [Object],
  goal: Goal,
) -> PlanResponse {
  claim before workers.request_plan(_, _, key, stored, stored_objects) {
    key.0 == viewer.team_id()
      and stored.snapshot == file
      and stored_objects == objects
      and stored.goal == goal
  }

  uploaded = Upload {
    at: tx.now,
    goal,
    snapshot: file,
    object_count: objects.size,
    were_pins_read: true,
  }

  if matching.earlier_plan(state, viewer, uploaded) is some(earlier) {
    return describe(state, viewer, earlier)
  }

  id = tx.new_id()
  workers.request_plan(edit state, edit tx, viewer.key(id), uploaded, objects)
  describe(state, viewer, id)
}

type Reading = valid(Frozen<List<Object>>) | invalid(Text)

fn read_snapshot(contents: [u8]) -> Reading {
  heap = snapshot_csv.parse(contents) catch snapshot.Invalid(e) { return :invalid(e.message) }
  :valid(Frozen.of(heap.into_objects()))
}

type PageSize = Int where 1 <= it <= 200
data PageQuery is http.Query { from: Text = "", limit: PageSize = 50 }
data PlansResponse { plans: List<PlanResponse>, next: Text? }
PlansResponse is Json { writes_null = true }

// The newest plan comes first.
fn list(caller: SignedIn<Text>, request: Request, team_id: Str, query: PageQuery) -> PlansResponse {
  database.read(request, state => {
    viewer = access.viewer_for(state, caller, team_id)
    rows = state.uploads.all().under(viewer.team_id()).reversed()
    page = rows.page(query.from, query.limit, ((_, id), _) => describe(state, viewer, id))
    PlansResponse { plans: page.items, next: page.next }
  })
}

fn show(caller: SignedIn<Text>, request: Request, team_id: Str, id: Str) -> PlanResponse {
  database.read(request, state => {
    describe(state, access.viewer_for(state, caller, team_id), id)
  })
}

fn delete(caller: SignedIn<Text>, request: Request, team_id: Str, id: Str) -> Response {
  database.write(request, caller, (state, tx) => {
    viewer = access.writer_for(state, tx, team_id)
    _ = viewer.upload(state, id)
    state.remove_plan(viewer.key(id))
    http.empty(204)
  })
}

fn download_snapshot(
  caller: SignedIn<Text>,
  edit out: http.Stream,
  request: Request,
  team_id: Str,
  id: Str,
) {
  // What's sent is this plan's own snapshot, and the caller is in its team.
  claim before attachments.send(_, _, sent, _, _, _) {
    any access.viewer_for(state, _, _) returned _ {
      state.is_member(caller.id, team_id) and any uploaded: Upload {
        state.uploads.row((team_id, id)) == Private(team_id, uploaded) and uploaded.snapshot == sent
      }
    }
  }

  file = database.read(request, state => {
    access.viewer_for(state, caller, team_id).upload(state, id).snapshot
  })

  attachments.send(
    request,
    database.upload_folder(),
    file,
    "text/csv",
    "snapshot-{id}.csv",
    edit out,
  )
}
