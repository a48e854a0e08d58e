// What becomes of the plans that earlier builds saved.
import server/attachments
import server/http { Response, SignedIn }
import server/private_rows { Private }
import server/rules
import server/saved_state
import server/scenarios { TestClient, start }
import server/verbs { Verbs }
import ./client { finished, replanned, rows_of, upload }
import ./core/policy { Budget, Epoch, Goal }
import ./core/snapshot { Object, Snapshot }
import ./core/snapshot_csv
import ./stand_in { serve_only, start_real_server, with_stand_in }
import ./state { database, Outcome, Upload }
import ./summary
import ./workers

with scenarios

// The objects as they were read before there was a column "pinned".
pub fn without_pins(contents: [u8]) -> List<Object> {
  snapshot_csv.parse(contents.replace("pinned", "ignored")).into_objects()
}

data OldQuery is http.Query { budget_bytes: Budget, max_age: Epoch, is_finished: Bool }

// Saves what the build before pinned objects did. Once a plan was finished, it had no objects.
fn upload_as_before(
  caller: SignedIn<Text>,
  team_id: Str,
  query: OldQuery,
  body: http.Body,
) -> Response {
  goal = Goal { budget_bytes: query.budget_bytes, max_age: query.max_age }
  objects = without_pins(body.bytes) catch _ { panic("it is a snapshot") }
  key: (Text, Text) = (team_id, "old")
  attachments.create_many(
    rules.caller(caller),
    team_id,
    database.upload_folder(),
    [body.bytes],
    database,
    (state, tx, files) => {
      uploaded = Upload { at: tx.now, goal, snapshot: files[0], object_count: objects.size }
      if query.is_finished {
        state.uploads.insert(key, Private(team_id, uploaded))
      } else {
        workers.request_plan(edit state, edit tx, key, uploaded, objects)
      }
    },
  )

  if query.is_finished {
    planned = summary.plan_heap(Snapshot(objects) catch _ { panic("it is a snapshot") }, goal)
    database.change(rules.caller(caller), (state, _) => {
      state.outcomes.insert(key, Private(team_id, Outcome { summary: planned.summary }))
    })
  }

  http.empty(202)
}

// It has no workers, so a plan that isn't finished at once waits for the upgrade.
fn serve_as_before() {
  with saved_state.Store = database.open() {
    serve_only(router => router.write("POST /teams/:team_id/plans", upload_as_before))
  }
}

// The scene gets Ann, her team's path and that of a plan from before pinned objects.
fn after_upgrade(snapshot: Str, query: Str, scene: fn(TestClient, Str, Str)) {
  with_stand_in(serve_as_before, (ann, team) => {
    expect ann.post("{team}/plans?{query}", snapshot, :text).status() == 202
    start_real_server()
    scene(ann, team, "{team}/plans/old")
  })
}

fn needs_upload(client: TestClient, plan: Str) -> Bool {
  reply = client.post("{plan}/replan?budget_bytes=least", "")
  reply.status() == 409 and reply.text_at("error") == "upload_needed"
}

test "a plan that was waiting at the upgrade gets its answer, but only a new upload is replanned" {
  heap = "start,end,tag,age,pinned\n0,8,3,0,1\n8,108,3,0,0\n200,300,1,1,0\n"
  after_upgrade(heap, "budget_bytes=300&max_age=2&is_finished=false", (ann, team, old_plan) => {
    expect finished(ann, old_plan).int_at("plan.object_count") == 3
    expect needs_upload(ann, old_plan)

    again = upload(ann, team, heap, 300, 2)
    expect again != old_plan
    least = replanned(ann, again, "budget_bytes=least")
    shown = finished(ann, least)
    expect shown.int_at("plan.peak_bytes") == 200 and shown.int_at("plan.floor_bytes") == 200
    expect shown.int_at("plan.pinned_count") == 1
    expect rows_of(ann.get("{least}/retags.csv")) == ["1,0x8,0x6c,100,3,4", "1,0xc8,0x12c,100,1,2"]
  })
}

test "uploading an old plan's file and values again gets a new plan, which can be replanned" {
  heap = "start,end,tag,age\n0,100,1,0\n200,300,1,1\n"
  after_upgrade(heap, "budget_bytes=100&max_age=2&is_finished=true", (ann, team, old_plan) => {
    before = ann.get(old_plan)
    expect before.text_at("status") == "planned" and needs_upload(ann, old_plan)

    again = upload(ann, team, heap, 100, 2)
    expect again != old_plan and upload(ann, team, heap, 100, 2) == again
    if each(false, true) { start([]) }
    expect finished(ann, replanned(ann, again, "budget_bytes=least")).int_at("plan.peak_bytes")
      == 100
    expect ann.get(old_plan).body == before.body
  })
}
