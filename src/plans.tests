import tasks
import server/attachments { fake_file }
import server/saved_state
import server/scenarios { count_files_containing, power_loss, start, wait }
import ./client { create_team, finished, least, post_snapshot, rows_of, upload, with_team }
import ./core/advice { Advice }
import ./samples { five_objects, pinned_snapshot, sample_snapshot, three_objects, two_objects }
import ./state { Outcome, Team }
import ./summary { ReportSummary, Summary }
import ./upgrades

with scenarios

test "a snapshot stays attached to its plan, until the plan or the team is deleted" {
  with_team((ann, team) => {
    plan = upload(ann, team)
    power_loss()
    start([])
    expect ann.get("{plan}/snapshot.csv").body == sample_snapshot
    expect ann.get(plan).int_at("budget_bytes") == 112
    expect count_files_containing("start,end,tag,age") == 1

    expect ann.delete(each(plan, team)).status() == 204
    expect ann.get(plan).status() == 404 and ann.get("{plan}/snapshot.csv").status() == 404
    wait(5m)
    expect count_files_containing("start,end,tag,age") == 0
  })
}

test "a policy that's missing or out of range is refused" {
  with_team((ann, team) => {
    expect ann.post("{team}/plans", sample_snapshot, :text).status() == 400
    for (budget_bytes, max_age) in [(0, 3), ((1 << 48) + 1, 3), (64, 0), (64, 10_001)] {
      expect post_snapshot(ann, team, sample_snapshot, budget_bytes, max_age).status() == 400
    }

    for word in ["lowest", "Least", ""] {
      expect ann.post("{team}/plans?budget_bytes={word}&max_age=3", sample_snapshot, :text).status()
        == 400
    }

    expect ann.get("{team}/plans").int_at("plans.size") == 0
  })
}

test "plans are listed in pages, newest first" {
  with_team((ann, team) => {
    for max_age in 1..=3 { _ = upload(ann, team, max_age: max_age) }

    first = ann.get("{team}/plans?limit=2")
    expect first.int_at("plans.size") == 2 and first.int_at("plans.0.max_age") == 3
    rest = ann.get("{team}/plans?from={first.text_at("next")}")
    expect rest.int_at("plans.size") == 1 and rest.int_at("plans.0.max_age") == 1
  })
}

test "a page has from 1 to 200 plans, or from 1 to 10,000 retags" {
  with_team((ann, team) => {
    plan = upload(ann, team, two_objects, 64, 2)
    _ = finished(ann, plan)
    for (list, most) in [("{team}/plans", 200), ("{plan}/retags", 10_000)] {
      expect [0, 1, most, most + 1].map(limit => ann.get("{list}?limit={limit}").status())
        == [400, 200, 200, 400]
    }
  })
}

fn one_object_with_columns(extra: Int) -> Text {
  names = List.filled_by(extra, i => ",c{i}").join("")
  "start,end,tag,age{names}\n0,8,1,0{",".repeat(extra)}\n"
}

test "a snapshot can have 100 columns" {
  with_team((ann, team) => {
    plan = upload(ann, team, one_object_with_columns(96), 8, 1)
    _ = finished(ann, plan)
    expect rows_of(ann.get("{plan}/retags.csv")) == ["1,0x0,0x8,8,1,2"]
    refused = post_snapshot(ann, team, one_object_with_columns(97), 8, 1)
    expect refused.status() == 400 and refused.text_at("error") == "invalid_snapshot"
    expect refused.text_at("message").starts_with("line 1: ")
  })
}

test "a file that isn't a snapshot is told why" {
  with_team((ann, team) => {
    refused = post_snapshot(ann, team, "start,end,tag,age\n0,8,16,0\n")
    expect refused.status() == 400 and refused.text_at("error") == "invalid_snapshot"
    expect refused.text_at("message") == "line 2: tag must be from 0 to 15"
    expect ann.get("{team}/plans").int_at("plans.size") == 0
  })
}

test "the same snapshot and policy get the same plan, even at once, but only within a team" {
  with_team((ann, team) => {
    plans = simulate(only: [], () => tasks.map_index(2, _ => upload(ann, team)))
    expect plans[0] == plans[1] and upload(ann, team, max_age: 4) != plans[0]
    elsewhere = post_snapshot(ann, create_team(ann, "other"))
    expect not plans[0].ends_with(elsewhere.text_at("id"))
  })
}

test "the least budget gets a plan with its floor, and matches only itself" {
  with_team((ann, team) => {
    plan = upload(ann, team, five_objects, least, 2)
    power_loss()
    start([])
    shown = finished(ann, plan)
    expect shown.json_at("wants_least") == "true" and not shown.contains("budget_bytes")
    expect shown.json_at("plan")
      == `{"object_count":5,"total_bytes":120,"peak_bytes":60,"overdue_count":0,"floor_bytes":60}`
    expect ann.get("{plan}/retags?epoch=2").int_at("retags.size") >= 2

    expect upload(ann, team, five_objects, least, 2) == plan
    other = upload(ann, team, five_objects, each(60, 1 << 48), 2)
    expect other != plan and finished(ann, other).text_at("status") == "planned"
    expect not ann.get(other).contains("wants_least") and not ann.get(other).contains("floor_bytes")
  })
}

test "an object with tag 0 goes first, as an overdue one does, but isn't counted as overdue" {
  snapshot = "start,end,tag,age\n0,8,0,0\n16,32,2,2\n48,80,3,3\n96,160,4,0\n"
  with_team((ann, team) => {
    plan = upload(ann, team, snapshot, least, 3)
    expect finished(ann, plan).json_at("plan")
      == `{"object_count":4,"total_bytes":120,"peak_bytes":64,"overdue_count":1,"floor_bytes":64}`
    expect rows_of(ann.get("{plan}/retags.csv?epoch=1"))
      == ["1,0x0,0x8,8,0,1", "1,0x10,0x20,16,2,4", "1,0x30,0x50,32,3,5"]
  })
}

test "an empty heap's least budget is 0" {
  with_team((ann, team) => {
    shown = finished(ann, upload(ann, team, "start,end,tag,age\n", least, 2))
    expect shown.int_at("plan.peak_bytes") == 0 and shown.int_at("plan.floor_bytes") == 0
  })
}

test "if no budget is found, the least gets the report that the largest would" {
  var snapshot = "start,end,tag,age\n"
  for i in 0..257 { snapshot.add("{i << 40},{(i + 1) << 40},{1 + i % 2},0\n") }

  with_team((ann, team) => {
    shown = finished(ann, upload(ann, team, snapshot, least, 1))
    expect shown.text_at("report.reason") == "too_much_due" and shown.int_at("report.epoch") == 1
    expect shown.json_at("report.would_work") == `{"floor_bytes":282574488338432,"max_age":2}`
    expect shown.json_at("report")
      == finished(ann, upload(ann, team, snapshot, 1 << 48, 1)).json_at("report")
  })
}

fn report(is_certain: Bool, would_work: Advice?) -> Summary {
  :infeasible(ReportSummary {
    reason: :no_room,
    epoch: 1,
    is_certain,
    object_count: 1,
    total_bytes: 8,
    largest: [],
    would_work,
  })
}

// Ann is alone in the team "red".
fn red_team() -> (State, Viewer) {
  var state = State {}
  state.teams.put("red", Private("red", Team { name: "red", member_ids: ["ann"] }))
  viewer = access.writer_for(state, saved_state.fake_tx("ann", Moment.epoch()), "red")
  (state, viewer)
}

const goal = Goal { budget_bytes: 8, max_age: 1 }

test "an uncertain report with no advice and a failed plan are passed over, and no other answer" {
  advice = Advice { budget_bytes: 9, floor_bytes: 8 }
  (summary, is_matched) = each(
    (Summary.failed, false),
    (report(is_certain: false, would_work: none), false),
    (report(is_certain: false, would_work: advice), true),
    (report(is_certain: true, would_work: none), true),
    (report(is_certain: true, would_work: advice), true),
  )

  (empty, viewer) = red_team()
  var state = empty
  uploaded = Upload {
    at: Moment.epoch(),
    goal,
    snapshot: fake_file(),
    object_count: 1,
    were_pins_read: true,
  }

  state.uploads.put(("red", "m"), Private("red", uploaded))
  state.outcomes.put(("red", "m"), Private("red", Outcome { summary }))
  expect matching.earlier_plan(state, viewer, uploaded) == if is_matched { some("m") } else { none }
  if is_matched { return }

  new_id = each("a", "z")
  state.uploads.put(("red", new_id), Private("red", uploaded))
  expect matching.earlier_plan(state, viewer, uploaded) == new_id
}

test "a plan whose pins may not have been read asks for an upload, and another gives its objects" {
  (empty, _) = red_team()
  var state = empty, tx = saved_state.fake_tx("ann", Moment.epoch())
  objects = List.filled_by(2_001, i => Object { start: u64(i), end: u64(i + 1), tag: 1, age: 0 })
  uploaded = Upload { at: tx.now, goal, snapshot: fake_file(), object_count: objects.size }
  for (id, were_pins_read) in [("old", false), ("new", true)] {
    workers.request_plan(
      edit state,
      edit tx,
      ("red", id),
      Upload { ..uploaded, were_pins_read },
      objects,
    )
    state.outcomes.put(("red", id), Private("red", Outcome { summary: :failed }))
  }

  changes = ChangesQuery { budget_bytes: none, max_age: 2 }
  id = resubmit(edit state, edit tx, "red", "new", changes).id
  expect access.waiting_work(state, ("red", id)) == (copy objects, Goal { ..goal, max_age: 2 })

  if each(false, true) { _ = state.objects.remove_range(:under(("red", "old"))) }
  expect resubmit(edit state, edit tx, "red", "old", changes) fails error.Error {
    status: 409,
    code: "upload_needed",
    ..,
  }
}

test "an upload is matched to an earlier build's plan only if that's known to have its pins" {
  (empty, viewer) = red_team()
  var state = empty, tx = saved_state.fake_tx("ann", Moment.epoch())
  (has_pins, were_pins_read) = each((true, true), (true, false), (false, false))
  text = if has_pins { pinned_snapshot } else { pinned_snapshot.replace("50,1", "50,0") }
  file = fake_file(text)
  earlier = Upload { at: tx.now, goal, snapshot: file, object_count: 3, were_pins_read }
  state.uploads.put(("red", "old"), Private("red", earlier))

  objects = snapshot_csv.parse(text).into_objects()
  id = submit(edit state, edit tx, viewer, file, objects, goal).id
  expect (id == "old") == were_pins_read
  expect submit(edit state, edit tx, viewer, file, objects, goal).id == id
}

// What an earlier build left of an upload. Only the last of these read the column "pinned".
type Left = without_objects | without_pins | with_pins
type Choice = Int where 0 <= it <= 2
type FewEpochs = Int where 1 <= it <= 2
type Asking = upload(Choice, FewEpochs) | replan(u8, FewEpochs)

const some_files: List<Text> = [pinned_snapshot, three_objects, "start,end,tag,age,pinned\n"]

// Returns whether the plan is known to have all of its file's pinned objects.
fn put_earlier_plan(edit state: State, id: Str, left: Left, text: Str, max_age: Epoch) -> Bool {
  var tx = saved_state.fake_tx("ann", Moment.epoch())
  objects = if left is :with_pins {
    snapshot_csv.parse(text).into_objects()
  } else {
    upgrades.without_pins(text)
  }

  uploaded = Upload {
    at: tx.now,
    goal: Goal { ..goal, max_age },
    snapshot: fake_file(text),
    object_count: objects.size,
    were_pins_read: objects.any(object => object.is_pinned),
  }

  workers.request_plan(edit state, edit tx, ("red", id), uploaded, objects)
  if left is :without_objects { _ = state.objects.remove_range(:under(("red", id))) }
  objects.is_empty() or objects.any(object => object.is_pinned)
}

test "whatever earlier builds left, a request gets a plan of its file's objects, pins and all" (
  earlier: List<(Left, Choice, FewEpochs)>,
  askings: List<Asking>,
) {
  (empty, viewer) = red_team()
  var state = empty, tx = saved_state.fake_tx("ann", Moment.epoch())

  // Each plan's id, its file, and whether it has to allow a replan.
  var known = List<(Text, Choice, Bool)>()
  for i, (left, file, max_age) in earlier {
    is_whole = put_earlier_plan(edit state, "old {i}", left, some_files[file], max_age)
    known.push(("old {i}", file, is_whole))
  }

  for asking in askings {
    (id, file) = match asking {
      :upload(file, max_age) => {
        (stored, objects) =
          (fake_file(some_files[file]), snapshot_csv.parse(some_files[file]).into_objects())
        (submit(edit state, edit tx, viewer, stored, objects, Goal { ..goal, max_age }).id, file)
      }
      :replan(at, max_age) => {
        if known.is_empty() { continue }
        (old_id, file, is_whole) = known[Int(at) % known.size]
        changes = ChangesQuery { budget_bytes: none, max_age }
        reply = resubmit(edit state, edit tx, "red", old_id, changes) catch error.Error(e) {
          expect e.code == "upload_needed" and not is_whole
          continue
        }

        (reply.id, file)
      }
    }

    expect viewer.objects(state, id) == snapshot_csv.parse(some_files[file]).into_objects()
    known.push((id, file, true))
  }
}

test "pinned objects count toward the team's ten million" {
  (empty, viewer) = red_team()
  var state = empty, tx = saved_state.fake_tx("ann", Moment.epoch())
  _ = submit(
    edit state,
    edit tx,
    viewer,
    fake_file(),
    snapshot_csv.parse(pinned_snapshot).into_objects(),
    goal,
  )
  expect state.uploads.sum_by(it => it.objects_by_team, "red") == 3
}
