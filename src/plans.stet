// Uploading a snapshot, and looking after the plan that it asks for.
import json { Json }
import server/attachments
import server/http { Accepted, Reply, Request, Response, SignedIn }
import server/private_rows { Private }
import server/rules
import server/verbs { Verbs }
import ./access { Viewer }
import ./core/snapshot { Budget, Epoch, Policy }
import ./responses { PlanResponse }
import ./state { database, State, Upload }
import ./workers

const max_snapshot_bytes = 128 << 20

pub fn add_routes(edit router: http.Router<Text>) {
  large_body = http.Options { max_body: max_snapshot_bytes, stream_body: true }
  router.with(large_body, group => group.write_stream("POST /teams/:team_id/plans", create))
  router.read("GET /teams/:team_id/plans", list)
  router.read("GET /teams/:team_id/plans/:id", show)
  router.write("DELETE /teams/:team_id/plans/:id", delete)
  router.stream("GET /teams/:team_id/plans/:id/snapshot.csv", download_snapshot)
}

fn describe(state: State, viewer: Viewer, id: Str) -> PlanResponse {
  responses.describe(id, viewer.upload(state, id), viewer.outcome(state, id))
}

data PolicyQuery is http.Query { budget_bytes: Budget, max_age: Epoch }

fn create(
  caller: SignedIn<Text>,
  edit out: http.Stream,
  request: Request,
  team_id: Str,
  query: PolicyQuery,
) {
  attachments.receive(
    request,
    rules.caller(caller),
    database.upload_folder(),
    max_snapshot_bytes,
    edit out,
    database,
    (state, tx) => access.writer_for(state, tx, team_id).team_id(),
    (state, tx, file) => {
      viewer = access.writer_for(state, tx, team_id)
      id = tx.new_id()
      policy = Policy { budget_bytes: query.budget_bytes, max_age: query.max_age }
      uploaded = Upload { at: tx.now, policy, snapshot: file }
      state.uploads.insert(viewer.key(id), Private(team_id, uploaded))
      workers.request_plan(edit tx, team_id, id)
      Accepted(describe(state, viewer, id)).respond()
    },
  )
}

type PageSize = Int where 1 <= it <= 200
data PageQuery is http.Query { from: Text = "", limit: PageSize = 50 }
data PlansResponse { plans: List<PlanResponse>, next: Text? }
PlansResponse is Json { writes_null = true }

// The newest plan comes first.
fn list(caller: SignedIn<Text>, request: Request, team_id: Str, query: PageQuery) -> PlansResponse {
  database.read(request, state => {
    viewer = access.viewer_for(state, caller, team_id)
    rows = state.uploads.all().under(viewer.team_id()).reversed()
    page = rows.page(query.from, query.limit, ((_, id), _) => describe(state, viewer, id))
    PlansResponse { plans: page.items, next: page.next }
  })
}

fn show(caller: SignedIn<Text>, request: Request, team_id: Str, id: Str) -> PlanResponse {
  database.read(request, state => {
    describe(state, access.viewer_for(state, caller, team_id), id)
  })
}

fn delete(caller: SignedIn<Text>, request: Request, team_id: Str, id: Str) -> Response {
  database.write(request, caller, (state, tx) => {
    viewer = access.writer_for(state, tx, team_id)
    _ = viewer.upload(state, id)
    state.remove_plan(viewer.key(id))
    http.empty(204)
  })
}

fn download_snapshot(
  caller: SignedIn<Text>,
  edit out: http.Stream,
  request: Request,
  team_id: Str,
  id: Str,
) {
  file = database.read(request, state => {
    access.viewer_for(state, caller, team_id).upload(state, id).snapshot
  })

  attachments.send(
    request,
    database.upload_folder(),
    file,
    "text/csv",
    "snapshot-{id}.csv",
    edit out,
  )
}
