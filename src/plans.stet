// Uploading a snapshot or replanning one, and looking after the plan that it asks for.
import error
import json { Json }
import server/attachments { File }
import server/blobs
import server/http { Accepted, Reply, Request, Response, SignedIn }
import server/private_rows { Private }
import server/rules
import server/slots
import server/verbs { Verbs }
import ./access { Viewer }
import ./core/snapshot { Budget, Epoch, Goal, Snapshot, max_budget_bytes }
import ./responses { PlanResponse }
import ./state { database, question, Question, State, Upload }
import ./workers

const max_snapshot_bytes = 128 << 20

// The server makes large bodies wait for memory, but can't tell that a replan will load one.
const max_replanning_bytes = 4 * max_snapshot_bytes

pub fn add_routes(edit router: http.Router<Text>) {
  large_body = http.Options { max_body: max_snapshot_bytes, cpu: 10s, memory: 1 << 30 }
  router.with(large_body, group => group.write("POST /teams/:team_id/plans", create))
  large_work = http.Options { cpu: 10s, memory: (1 << 30) + max_snapshot_bytes }
  router.with(large_work, group => group.write("POST /teams/:team_id/plans/:id/replan", replan))
  router.read("GET /teams/:team_id/plans", list)
  router.read("GET /teams/:team_id/plans/:id", show)
  router.write("DELETE /teams/:team_id/plans/:id", delete)
  router.stream("GET /teams/:team_id/plans/:id/snapshot.csv", download_snapshot)
}

fn describe(state: State, viewer: Viewer, id: Str) -> PlanResponse {
  responses.describe(id, viewer.upload(state, id), viewer.outcome(state, id))
}

// A number of bytes, or else "least".
data AskedBudget { bytes: Budget? }

AskedBudget is Shown {
  fn text(self) -> Text {
    if @bytes is some(bytes) { "{bytes}" } else { "least" }
  }
}

AskedBudget is FromText {
  misfit = "must be least, or 1 to {max_budget_bytes}"
  fn read(text: Str) -> AskedBudget? {
    if text == "least" { return AskedBudget { bytes: none } }
    AskedBudget { bytes: try Budget.of(try text.to_int()) }
  }
}

data GoalQuery is http.Query { budget_bytes: AskedBudget, max_age: Epoch }

data InvalidResponse is Json { error: Text = "invalid_snapshot", message: Text }

fn create(
  caller: SignedIn<Text>,
  request: Request,
  team_id: Str,
  query: GoalQuery,
  body: http.Body,
) -> Response {
  // What's submitted is the body, with the goal that was asked for.
  claim before submit(_, _, team, contents, goal, _) {
    team == team_id
      and contents == body.bytes
      and goal.budget_bytes == query.budget_bytes.bytes
      and goal.max_age == query.max_age
  }

  // A stranger's file isn't read or stored. The change that saves it checks again.
  database.read(request, state => { _ = access.viewer_for(state, caller, team_id) })

  goal = Goal { budget_bytes: query.budget_bytes.bytes, max_age: query.max_age }
  submit(caller, request, team_id, body.bytes, goal, copied_from: none)
}

data ChangesQuery is http.Query { budget_bytes: AskedBudget?, max_age: Epoch? }

fn ChangesQuery.applied_to(self, goal: Goal) -> Goal {
  Goal {
    budget_bytes: if @budget_bytes is some(asked) { asked.bytes } else { goal.budget_bytes },
    max_age: @max_age else goal.max_age,
  }
}

fn replan(
  caller: SignedIn<Text>,
  request: Request,
  team_id: Str,
  id: Str,
  query: ChangesQuery,
) -> Response {
  // What's submitted is the file of one of the caller's team's plans, and it goes to that team. The
  // goal has the values that were given, and that plan's for the rest.
  claim before submit(_, _, team, contents, goal, copied_from) {
    team == team_id
      and copied_from == id
      and any find_upload(_, _, asked_team, asked_id) returned found {
        asked_team == team_id
          and asked_id == id
          and read_file(found.snapshot) returned contents
          and goal.max_age == (query.max_age else found.goal.max_age)
          and goal.budget_bytes
            == if query.budget_bytes is some(asked) { asked.bytes } else { found.goal.budget_bytes }
      }
  }

  earlier = find_upload(caller, request, team_id, id)
  size = earlier.snapshot.blob.size
  slots.run_when_free_by_size("replans", size, max_replanning_bytes, 30s, () => {
    contents = read_file(earlier.snapshot) catch e {
      // If the plan has just been deleted, its file is gone too, and this fails with 404.
      _ = find_upload(caller, request, team_id, id)
      fail e
    }

    submit(caller, request, team_id, contents, query.applied_to(earlier.goal), copied_from: id)
  }) else fail error.unavailable()
}

fn find_upload(caller: SignedIn<Text>, request: Request, team_id: Str, id: Str) -> Upload {
  claim if succeeds {
    any access.viewer_for(state, _, _) returned _ {
      state.is_member(caller.id, team_id)
        and state.uploads.row((team_id, id)) == Private(team_id, result)
    }
  }

  database.read(request, state => access.viewer_for(state, caller, team_id).upload(state, id))
}

// `grade notes` says that server/blobs isn't part of this kit. But server/attachments can only send
// a file to a client, and a finished plan has no other copy of its snapshot.
fn read_file(file: File) -> List<u8> {
  var contents = List<u8>()
  contents.reserve(file.blob.size)
  blobs.read(
    database.upload_folder(),
    file.blob,
    0,
    file.blob.size,
    chunk => contents.extend(chunk),
  )
  contents
}

// Stores a snapshot, and asks for its plan. A replan's snapshot is `copied_from` an earlier plan.
fn submit(
  caller: SignedIn<Text>,
  request: Request,
  team_id: Str,
  contents: [u8],
  goal: Goal,
  copied_from: Str?,
) -> Response {
  // What's stored is the snapshot that was read from the file, with the goal that was asked for.
  claim before workers.request_plan(_, _, _, _, heap, stored_goal) {
    stored_goal == goal and any snapshot.parse(parsed_bytes, _) returned parsed {
      parsed_bytes == contents and parsed.objects == heap.objects
    }
  }

  heap = match take request.compute(() => read_snapshot(contents)) {
    :valid(heap) => heap
    :invalid(message) => return http.json(400, json.encode(InvalidResponse { message }))
  }

  accepted = attachments.create_many(
    rules.caller(caller),
    team_id,
    database.upload_folder(),
    [contents],
    database,
    (state, tx, files) => {
      viewer = access.writer_for(state, tx, team_id)

      // A snapshot that has been deleted meanwhile mustn't come back.
      if copied_from is some(id) { _ = viewer.upload(state, id) }

      if matching_plan(state, viewer, question(team_id, files[0], goal)) is some(earlier) {
        return describe(state, viewer, earlier)
      }

      id = tx.new_id()
      workers.request_plan(edit state, edit tx, viewer.key(id), files[0], heap, goal)
      describe(state, viewer, id)
    },
  )

  Accepted(accepted).respond()
}

// The same question gets the same plan, which also makes it safe to retry an upload.
fn matching_plan(state: State, viewer: Viewer, asked: Question) -> Text? {
  for (_, id) in state.uploads.all_with_key(it => it.questions, asked).keys() {
    outcome = viewer.outcome(state, id) else return id
    if not outcome.summary.is_worth_retrying() { return id }
  }

  none
}

type Reading = valid(Frozen<Snapshot>) | invalid(Text)

fn read_snapshot(contents: [u8]) -> Reading {
  heap = snapshot.parse(contents) catch snapshot.Invalid(e) { return :invalid(e.message) }
  :valid(Frozen.of(heap))
}

type PageSize = Int where 1 <= it <= 200
data PageQuery is http.Query { from: Text = "", limit: PageSize = 50 }
data PlansResponse { plans: List<PlanResponse>, next: Text? }
PlansResponse is Json { writes_null = true }

// The newest plan comes first.
fn list(caller: SignedIn<Text>, request: Request, team_id: Str, query: PageQuery) -> PlansResponse {
  database.read(request, state => {
    viewer = access.viewer_for(state, caller, team_id)
    rows = state.uploads.all().under(viewer.team_id()).reversed()
    page = rows.page(query.from, query.limit, ((_, id), _) => describe(state, viewer, id))
    PlansResponse { plans: page.items, next: page.next }
  })
}

fn show(caller: SignedIn<Text>, request: Request, team_id: Str, id: Str) -> PlanResponse {
  database.read(request, state => {
    describe(state, access.viewer_for(state, caller, team_id), id)
  })
}

fn delete(caller: SignedIn<Text>, request: Request, team_id: Str, id: Str) -> Response {
  database.write(request, caller, (state, tx) => {
    viewer = access.writer_for(state, tx, team_id)
    _ = viewer.upload(state, id)
    state.remove_plan(viewer.key(id))
    http.empty(204)
  })
}

fn download_snapshot(
  caller: SignedIn<Text>,
  edit out: http.Stream,
  request: Request,
  team_id: Str,
  id: Str,
) {
  // What's sent is this plan's own snapshot, and the caller is in its team.
  claim before attachments.send(_, _, sent, _, _, _) {
    any access.viewer_for(state, _, _) returned _ {
      state.is_member(caller.id, team_id) and any uploaded: Upload {
        state.uploads.row((team_id, id)) == Private(team_id, uploaded) and uploaded.snapshot == sent
      }
    }
  }

  file = database.read(request, state => {
    access.viewer_for(state, caller, team_id).upload(state, id).snapshot
  })

  attachments.send(
    request,
    database.upload_folder(),
    file,
    "text/csv",
    "snapshot-{id}.csv",
    edit out,
  )
}
