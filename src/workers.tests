import io
import server/scenarios { TestClient, checkpoint, kill, set_disk_fault, start, stored_rows, wait }
import ./client { create_team, finished, post_snapshot, replanned, upload, with_team }
import ./core/policy { Goal }
import ./plans
import ./samples { sample_snapshot }
import ./stand_in { serve_only, start_real_server, with_stand_in }
import ./state { Upload }

with scenarios

test "a snapshot is accepted at once, and planned in the background" {
  with_team((ann, team) => {
    accepted = post_snapshot(ann, team)
    expect accepted.text_at("status") == "planning"
    plan = finished(ann, "{team}/plans/{accepted.text_at("id")}")
    expect plan.text_at("status") == "planned"
    expect plan.json_at("plan")
      == `{"object_count":4,"total_bytes":240,"peak_bytes":96,"overdue_count":0}`
  })
}

test "an infeasible snapshot gets a report that names the epoch and the objects, and no plan" {
  with_team((ann, team) => {
    plan = finished(ann, upload(ann, team, budget_bytes: 95))
    expect plan.text_at("status") == "infeasible" and not plan.contains(`"plan"`)
    expect plan.text_at("report.reason") == "too_large" and plan.int_at("report.epoch") == 2
    expect plan.json_at("report.largest_objects")
      == `[{"start":"0x1060","end":"0x10c0","bytes":96,"tag":7,"age":1}]`
    expect plan.text_at("report.explanation")
      == "1 object (96 bytes) can't fit in any epoch's 95 bytes. The most urgent is due by epoch 2. A budget of 96 bytes would work, and no smaller one can."
    expect plan.json_at("report.would_work") == `{"budget_bytes":96,"floor_bytes":96}`
  })
}

test "whatever fails, an accepted snapshot is planned, and a retry doesn't add it twice" {
  set_time_limit(5m)
  with_team((ann, team) => {
    replies = simulate(() => {
      sent = tasks.map_index(2, i => post_snapshot(ann, team, budget_bytes: 112 + i))
      wait(1s)
      sent
    })

    for i, reply in replies {
      id = post_snapshot(ann, team, budget_bytes: 112 + i).text_at("id")
      if reply.end is :status(202) { expect reply.text_at("id") == id }
      expect finished(ann, "{team}/plans/{id}").text_at("status") == "planned"
    }

    expect ann.get("{team}/plans").int_at("plans.size") == 2
  })
}

test "whatever fails, an accepted replan is planned, even if the old plan is deleted" {
  set_time_limit(5m)
  with_team((ann, team) => {
    first = upload(ann, team, budget_bytes: 90)
    reply = simulate(() => {
      sent = ann.post("{first}/replan?budget_bytes=least", "")
      if sent.end is :status(202) { _ = ann.delete(first) }
      wait(1s)
      sent
    })

    second = if reply.end is :status(202) {
      "{team}/plans/{reply.text_at("id")}"
    } else {
      replanned(ann, first, "budget_bytes=least")
    }

    expect finished(ann, second).int_at("plan.peak_bytes") == 96
    expect ann.delete(first).status() is 204 | 404
    wait(5m)
    expect ann.get("{second}/snapshot.csv").body == sample_snapshot
    expect ann.get("{team}/plans").int_at("plans.size") == 1
  })
}

test "teams upload and delete at once, and only the plans that are kept get outcomes" {
  with_team((ann, red) => {
    teams = [red, create_team(ann, "blue")]
    paths = simulate(only: [], () => tasks.map_index(6, i => {
      plan = upload(ann, teams[i % 2], budget_bytes: 112 + i)
      if i >= 4 { expect ann.delete(plan).status() == 204 }
      plan
    }))

    for plan in paths[..4] { expect finished(ann, plan).text_at("status") == "planned" }
    wait(5s)
    expect stored_rows("outcomes").size == 4 and stored_rows("objects").size == 4
  })
}

// Returns the path of a plan that isn't finished yet, because the disk is slow and its report has a
// file to save first.
fn upload_slowly(client: TestClient, team: Str) -> Text {
  set_disk_fault(:slow(2s))
  plan = upload(client, team, budget_bytes: 1)
  expect client.get("{plan}/report.csv").text_at("error") == "planning"
  plan
}

test "deleting a plan or its team while it's being planned leaves no row or file" {
  with_team((ann, team) => {
    plan = upload_and_break(ann, team)
    expect stored_rows("objects").size == 1
    mend_uploads()
    expect ann.delete(each(plan, team)).status() == 204
    wait(15m)
    for table in ["uploads", "objects", "outcomes", "retags"] {
      expect stored_rows(table).is_empty()
    }

    expect scenarios.count_files_containing("0x1060,0x10c0") == 0
  })
}

test "planning waits out a full disk" {
  with_team((ann, team) => {
    plan = upload_slowly(ann, team)
    set_disk_fault(:full)
    wait(1h)
    expect ann.get(plan).text_at("status") == "planning"
    set_disk_fault(:ok)
    expect finished(ann, plan).text_at("status") == "infeasible"
  })
}

// Uploads have to leave some of the disk for the store, so this is how a disk fills up in practice.
// The next `count` files are refused, and the store still works.
fn refuse_files(count: Int) {
  for _ in 0..count { Disk.free_space.answer_next(:ok(500_000)) }
}

test "planning waits out a disk that's too full for a report, but not for the store" {
  with_team((ann, team) => {
    plan = upload_slowly(ann, team)
    kill()
    set_disk_fault(:ok)
    refuse_files(30)
    start([])
    wait(1h)
    expect ann.get(plan).text_at("status") == "planning"
    wait(5h)
    expect finished(ann, plan).text_at("status") == "infeasible"
  })
}

test "planning starts again after a crash" {
  with_team((ann, team) => {
    plan = upload_slowly(ann, team)
    kill()
    set_disk_fault(:ok)
    expect stored_rows("outcomes").is_empty()
    start([])
    expect finished(ann, plan).text_at("status") == "infeasible"
  })
}

// Returns the path of a plan whose every try fails until `mend_uploads`, because its report has
// nowhere to go. The store itself still works.
fn upload_and_break(client: TestClient, team: Str) -> Text {
  plan = upload_slowly(client, team)
  break_uploads()
  set_disk_fault(:ok)
  plan
}

fn break_uploads() {
  io.rename("data/blobs", "data/moved")
  scenarios.write_file("data/blobs", "not a folder")
}

fn mend_uploads() {
  scenarios.remove_file("data/blobs")
  io.rename("data/moved", "data/blobs")
}

fn failed_tries(since: scenarios.Checkpoint) -> Int {
  since.log_lines().count(line => line.contains("in plans failed, so it will be retried"))
}

test "after twelve tries in half an hour a plan has failed for good, and asking again gets a new one" {
  with_team((ann, team) => {
    since = checkpoint()
    plan = upload_and_break(ann, team)
    wait(20m)
    expect ann.get(plan).text_at("status") == "planning"
    wait(20m)
    expect ann.get(plan).text_at("status") == "failed"
    expect failed_tries(since) == 11 and since.was_logged("gave up on plan")
    expect stored_rows("objects").size == 1

    mend_uploads()
    kill()
    start([])
    wait(1h)
    again = if each(true, false) {
      upload(ann, team, budget_bytes: 1)
    } else {
      replanned(ann, plan, "")
    }

    expect again != plan and finished(ann, again).text_at("status") == "infeasible"
    shown = ann.get(plan)
    expect shown.text_at("status") == "failed"
    expect not shown.contains(`"plan"`) and not shown.contains(`"report"`)
    expect ann.get("{plan}/retags.csv").text_at("error") == "no_plan"
    expect ann.get("{plan}/report.csv").text_at("error") == "no_report"

    expect replanned(ann, plan, "") == again
    expect finished(ann, replanned(ann, plan, "budget_bytes=96")).text_at("status") == "planned"

    expect ann.delete(plan).status() == 204
    expect upload(ann, team, budget_bytes: 1) == again
  })
}

// A server whose jobs all end with no outcome, as one does after its last try.
fn serve_and_give_up() {
  with saved_state.Store = database.open() {
    serve_only(router => {
      plans.add_routes(edit router)
      router.background(() => PlanJobs {}.run(database, :exact, _ => {}, end_job))
    })
  }
}

test "uploads of a failed plan's file and values share one new plan, even at once" {
  with_stand_in(serve_and_give_up, (ann, team) => {
    failed = upload(ann, team)
    expect finished(ann, failed).text_at("status") == "failed"

    start_real_server()
    again = simulate(only: [], () => tasks.map_index(2, _ => upload(ann, team)))
    expect again[0] == again[1] and again[0] != failed
    expect finished(ann, again[0]).text_at("status") == "planned"
    expect upload(ann, team) == again[0]
    expect ann.get(failed).text_at("status") == "failed"
  })
}

test "a plan gets its answer if just the last try works" {
  with_team((ann, team) => {
    since = checkpoint()
    plan = upload_and_break(ann, team)
    while failed_tries(since) < 11 {
      expect ann.get(plan).text_at("status") == "planning"
      wait(1m)
    }

    mend_uploads()
    expect finished(ann, plan).text_at("status") == "infeasible"
    expect ann.get("{plan}/report.csv").contains("0x1060,0x10c0,96,7,1")
  })
}

test "a lack of room never costs a plan its answer, however long it lasts and whatever follows it" {
  set_time_limit(2m)
  (refusals, then_breaks) = (each(1, 6, 12, 18, 36), each(false, true))
  with_team((ann, team) => {
    plan = upload_slowly(ann, team)
    kill()
    set_disk_fault(:ok)
    last_refusal = Disk.free_space.calls.size + refusals
    refuse_files(refusals)
    start([])
    while Disk.free_space.calls.size < last_refusal { wait(20s) }

    // The plan still has its tries for a fault of another kind.
    if then_breaks and ann.get(plan).text_at("status") != "infeasible" {
      break_uploads()
      wait(15m)
      mend_uploads()
    }

    expect finished(ann, plan).text_at("status") == "infeasible"
    expect ann.get("{plan}/report.csv").contains("0x1060,0x10c0,96,7,1")
  })
}

test "a job that ends with no outcome marks its plan as failed, unless that was deleted" {
  var state = State {}, tx = saved_state.fake_tx("", Moment.epoch())
  goal = Goal { budget_bytes: 1, max_age: 1 }
  uploaded = Upload { at: Moment.epoch(), goal, snapshot: attachments.fake_file(), object_count: 0 }

  state.uploads.put(("red", "kept"), Private("red", uploaded))
  for plan_id in ["kept", "deleted"] {
    end_job(edit state, edit tx, PlanJob { team_id: "red", plan_id }, ())
  }

  expect state.outcomes.size() == 1
  expect state.outcomes.get(("red", "kept")) == Private("red", Outcome { summary: :failed })
}
