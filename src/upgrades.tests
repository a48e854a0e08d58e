// What becomes of the plans that earlier builds saved.
import error
import server/attachments { fake_file }
import server/http { Response, SignedIn }
import server/private_rows { Private }
import server/rules
import server/saved_state
import server/scenarios { TestClient, start }
import server/verbs { Verbs }
import ./access
import ./client { finished, replanned, rows_of, upload }
import ./core/policy { Budget, Epoch, Goal }
import ./core/snapshot { Object, Snapshot }
import ./core/snapshot_csv
import ./plans { ChangesQuery, resubmit, submit }
import ./red_team { goal, red_team }
import ./samples { pinned_snapshot, three_objects }
import ./stand_in { serve_only, start_real_server, with_stand_in }
import ./state { Outcome, State, Upload, database }
import ./summary
import ./workers

with scenarios

// The objects as they were read before there was a column "pinned".
fn without_pins(contents: [u8]) -> List<Object> {
  snapshot_csv.parse(contents.replace("pinned", "ignored")).into_objects()
}

data OldQuery is http.Query { budget_bytes: Budget, max_age: Epoch, is_finished: Bool }

// Saves what the build before pinned objects did. Once a plan was finished, it had no objects.
fn upload_as_before(
  caller: SignedIn<Text>,
  team_id: Str,
  query: OldQuery,
  body: http.Body,
) -> Response {
  asked = Goal { budget_bytes: query.budget_bytes, max_age: query.max_age }
  objects = without_pins(body.bytes) catch _ { panic("it is a snapshot") }
  key: (Text, Text) = (team_id, "old")
  attachments.create_many(
    rules.caller(caller),
    team_id,
    database.upload_folder(),
    [body.bytes],
    database,
    (state, tx, files) => {
      uploaded = Upload { at: tx.now, goal: asked, snapshot: files[0], object_count: objects.size }
      if query.is_finished {
        state.uploads.insert(key, Private(team_id, uploaded))
      } else {
        workers.request_plan(edit state, edit tx, key, uploaded, objects)
      }
    },
  )

  if query.is_finished {
    planned = summary.plan_heap(Snapshot(objects) catch _ { panic("it is a snapshot") }, asked)
    database.change(rules.caller(caller), (state, _) => {
      state.outcomes.insert(key, Private(team_id, Outcome { summary: planned.summary }))
    })
  }

  http.empty(202)
}

// It has no workers, so a plan that isn't finished at once waits for the upgrade.
fn serve_as_before() {
  with saved_state.Store = database.open() {
    serve_only(router => router.write("POST /teams/:team_id/plans", upload_as_before))
  }
}

// The scene gets Ann, her team's path and that of a plan from before pinned objects.
fn after_upgrade(snapshot: Str, query: Str, scene: fn(TestClient, Str, Str)) {
  with_stand_in(serve_as_before, (ann, team) => {
    expect ann.post("{team}/plans?{query}", snapshot, :text).status() == 202
    start_real_server()
    scene(ann, team, "{team}/plans/old")
  })
}

fn needs_upload(client: TestClient, plan: Str) -> Bool {
  reply = client.post("{plan}/replan?budget_bytes=least", "")
  reply.status() == 409 and reply.text_at("error") == "upload_needed"
}

test "a plan that was waiting at the upgrade gets its answer, but only a new upload is replanned" {
  heap = "start,end,tag,age,pinned\n0,8,3,0,1\n8,108,3,0,0\n200,300,1,1,0\n"
  after_upgrade(heap, "budget_bytes=300&max_age=2&is_finished=false", (ann, team, old_plan) => {
    expect finished(ann, old_plan).int_at("plan.object_count") == 3
    expect needs_upload(ann, old_plan)

    again = upload(ann, team, heap, 300, 2)
    expect again != old_plan
    least = replanned(ann, again, "budget_bytes=least")
    shown = finished(ann, least)
    expect shown.int_at("plan.peak_bytes") == 200 and shown.int_at("plan.floor_bytes") == 200
    expect shown.int_at("plan.pinned_count") == 1
    expect rows_of(ann.get("{least}/retags.csv")) == ["1,0x8,0x6c,100,3,4", "1,0xc8,0x12c,100,1,2"]
  })
}

test "uploading an old plan's file and values again gets a new plan, which can be replanned" {
  heap = "start,end,tag,age\n0,100,1,0\n200,300,1,1\n"
  after_upgrade(heap, "budget_bytes=100&max_age=2&is_finished=true", (ann, team, old_plan) => {
    before = ann.get(old_plan)
    expect before.text_at("status") == "planned" and needs_upload(ann, old_plan)

    again = upload(ann, team, heap, 100, 2)
    expect again != old_plan and upload(ann, team, heap, 100, 2) == again
    if each(false, true) { start([]) }
    expect finished(ann, replanned(ann, again, "budget_bytes=least")).int_at("plan.peak_bytes")
      == 100
    expect ann.get(old_plan).body == before.body
  })
}

test "a plan whose pins may not have been read asks for an upload, and another gives its objects" {
  (empty, _) = red_team()
  var state = empty, tx = saved_state.fake_tx("ann", Moment.epoch())
  objects = List.filled_by(2_001, i => Object { start: u64(i), end: u64(i + 1), tag: 1, age: 0 })
  uploaded = Upload { at: tx.now, goal, snapshot: fake_file(), object_count: objects.size }
  for (id, were_pins_read) in [("old", false), ("new", true)] {
    workers.request_plan(
      edit state,
      edit tx,
      ("red", id),
      Upload { ..uploaded, were_pins_read },
      objects,
    )
    state.outcomes.put(("red", id), Private("red", Outcome { summary: :failed }))
  }

  changes = ChangesQuery { budget_bytes: none, max_age: 2 }
  id = resubmit(edit state, edit tx, "red", "new", changes).id
  expect access.waiting_work(state, ("red", id)) == (copy objects, Goal { ..goal, max_age: 2 })

  if each(false, true) { _ = state.objects.remove_range(:under(("red", "old"))) }
  expect resubmit(edit state, edit tx, "red", "old", changes) fails error.Error {
    status: 409,
    code: "upload_needed",
    ..,
  }
}

test "an upload is matched to an earlier build's plan only if that's known to have its pins" {
  (empty, viewer) = red_team()
  var state = empty, tx = saved_state.fake_tx("ann", Moment.epoch())
  (has_pins, were_pins_read) = each((true, true), (true, false), (false, false))
  text = if has_pins { pinned_snapshot } else { pinned_snapshot.replace("50,1", "50,0") }
  file = fake_file(text)
  earlier = Upload { at: tx.now, goal, snapshot: file, object_count: 3, were_pins_read }
  state.uploads.put(("red", "old"), Private("red", earlier))

  objects = snapshot_csv.parse(text).into_objects()
  id = submit(edit state, edit tx, viewer, file, objects, goal).id
  expect (id == "old") == were_pins_read
  expect submit(edit state, edit tx, viewer, file, objects, goal).id == id
}

// What an earlier build left of an upload. Only the last of these read the column "pinned".
type Left = without_objects | without_pins | with_pins
type Choice = Int where 0 <= it <= 2
type MaxAge = Int where 1 <= it <= 2
type Asking = upload(Choice, MaxAge) | replan(u8, MaxAge)

const some_files: List<Text> = [pinned_snapshot, three_objects, "start,end,tag,age,pinned\n"]

// Returns whether the plan is known to have all of its file's pinned objects.
fn put_earlier_plan(edit state: State, id: Str, left: Left, text: Str, max_age: Epoch) -> Bool {
  var tx = saved_state.fake_tx("ann", Moment.epoch())
  objects = if left is :with_pins {
    snapshot_csv.parse(text).into_objects()
  } else {
    without_pins(text)
  }

  uploaded = Upload {
    at: tx.now,
    goal: Goal { ..goal, max_age },
    snapshot: fake_file(text),
    object_count: objects.size,
    were_pins_read: objects.any(object => object.is_pinned),
  }

  workers.request_plan(edit state, edit tx, ("red", id), uploaded, objects)
  if left is :without_objects { _ = state.objects.remove_range(:under(("red", id))) }
  objects.is_empty() or objects.any(object => object.is_pinned)
}

test "whatever earlier builds left, a request gets a plan of its file's objects, pins and all" (
  earlier: List<(Left, Choice, MaxAge)>,
  askings: List<Asking>,
) {
  (empty, viewer) = red_team()
  var state = empty, tx = saved_state.fake_tx("ann", Moment.epoch())

  // Each plan's id, its file, and whether it has to allow a replan.
  var known = List<(Text, Choice, Bool)>()
  for i, (left, file, max_age) in earlier {
    is_whole = put_earlier_plan(edit state, "old {i}", left, some_files[file], max_age)
    known.push(("old {i}", file, is_whole))
  }

  for asking in askings {
    (id, file) = match asking {
      :upload(file, max_age) => {
        (stored, objects) =
          (fake_file(some_files[file]), snapshot_csv.parse(some_files[file]).into_objects())
        (submit(edit state, edit tx, viewer, stored, objects, Goal { ..goal, max_age }).id, file)
      }
      :replan(at, max_age) => {
        if known.is_empty() { continue }
        (old_id, file, is_whole) = known[Int(at) % known.size]
        changes = ChangesQuery { budget_bytes: none, max_age }
        reply = resubmit(edit state, edit tx, "red", old_id, changes) catch error.Error(e) {
          expect e.code == "upload_needed" and not is_whole
          continue
        }

        (reply.id, file)
      }
    }

    expect viewer.objects(state, id) == snapshot_csv.parse(some_files[file]).into_objects()
    known.push((id, file, true))
  }
}
