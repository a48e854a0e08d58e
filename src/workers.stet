// Planning in the background. The work queue shares a few workers among the teams. It's only in
// memory, so each upload also saves a job, which is tried until the plan has an outcome.
import cores
import error
import json { Json }
import tasks
import server/attachments
import server/http
import server/jobs
import server/private_rows { Private }
import server/rules
import server/saved_state { Tx }
import server/work_queue
import ./access
import ./core/snapshot { Object, Snapshot }
import ./retag_rows { RetagBatch, Row }
import ./state { database, ObjectBatch, Outcome, PlanKey, State, Upload, objects_per_batch }
import ./summary { Summarized }

// One team can't take every worker.
const worker_count = 3
const max_jobs_per_team = 2
const max_jobs = 32

// The waits between tries double from a second, so this many take about half an hour.
const max_tries = 12

// A full server isn't a failed try, so the plan waits for as long as that lasts.
const wait_for_room = 5m

data PlanJob { team_id: Text, plan_id: Text }
PlanJob is Json { is_saved = true }

fn PlanJob.key(self) -> PlanKey { (@team_id, @plan_id) }

data PlanJobs {}

PlanJobs is jobs.Queue {
  name = "plans"
  Value = PlanJob
}

pub locked port Planners = work_queue.Queue<PlanKey, ()>

pub fn new_queue() -> work_queue.Queue<PlanKey, ()> { work_queue.new(max_jobs, reserve: 0) }

// Saves an upload with its objects, and the job that has them planned.
pub fn request_plan(
  edit state: State,
  edit tx: Tx,
  key: PlanKey,
  uploaded: Upload,
  objects: [Object],
) {
  require not state.uploads.has(key) and not state.outcomes.has(key)
  proved require uploaded.object_count == objects.size
  claim state.asks_for(key, objects, uploaded.goal)

  (team_id, plan_id) = key
  state.uploads.insert(key, Private(team_id, uploaded))
  for number, chunk in objects.chunks(objects_per_batch) {
    invariant every earlier in 0..number { state.has_batch_of(key, objects, earlier) }

    state.objects.insert((team_id, plan_id, number), Private(team_id, ObjectBatch {
      objects: copy chunk,
    }))
  }

  PlanJobs {}.add(edit tx, team_id, PlanJob { team_id, plan_id })
}

pub fn add_background_work(edit router: http.Router<Text>) {
  router.background(
    () => tasks.each_index(worker_count, _ => work_queue.worker(Planners, plan_and_save))
  )
  router.background(() => PlanJobs {}.run(database, :exact, wait_for_worker, end_job, jobs.Options {
    give_up: :not_ever,
    max_concurrent: max_jobs,
    max_concurrent_per_owner: max_jobs_per_team,
    try_timeout: 1h,
  }))
}

fn wait_for_worker(job: jobs.Job<PlanJob>) {
  work_queue.call(Planners, job.value.key(), key: job.value.plan_id) catch e {
    if e.status == 507 {
      Log.line("plan {job.value.plan_id} is waiting for room: {e}")
      fail jobs.again_in(wait_for_room)
    }

    if job.earlier_tries + 1 < max_tries { fail e }
    Log.line("gave up on plan {job.value.plan_id}: {e}")
  }
}

// If no worker saved an outcome, the team is told, so that it doesn't wait forever.
fn end_job(edit state: State, edit _tx: Tx, job: PlanJob, _: ()) {
  finish(edit state, job.key(), Outcome { summary: :failed })
}

fn plan_and_save(key: PlanKey) {
  // What's planned is what's stored under this key.
  claim before summary.plan_heap(heap, goal) {
    any access.waiting_work(_, asked) returned work {
      asked == key
        and work is some((objects, stored_goal))
        and goal == stored_goal
        and heap.has_just(objects)
    }
  }

  // What's saved under it is the answer.
  claim before finish(_, saved_key, outcome, retags) {
    saved_key == key and any summary.plan_heap(_, _) returned planned {
      outcome.summary == planned.summary and retags == planned.retags
    }
  }

  (objects, goal) = access.waiting_work(database.state(), key) else return
  planned = cores.compute(() => {
    heap = Snapshot(objects) catch _ { panic("the objects were checked when they were uploaded") }
    summary.plan_heap(heap, goal)
  }) else fail error.unavailable()

  // The plan owns its report, so that a team whose quota is now full still gets its answer.
  csv_files: List<[u8]> = if planned.report_csv is some(bytes) { [bytes[..]] } else { [] }
  attachments.create_many(
    rules.no_caller(),
    key.1,
    database.upload_folder(),
    csv_files,
    database,
    (state, _, saved) => {
      finish(
        edit state,
        key,
        Outcome { summary: planned.summary, report_csv: saved.first() },
        planned.retags,
      )
    },
  )
}

// The plan may have been deleted by now, or finished by an earlier try.
fn finish(edit state: State, key: PlanKey, take outcome: Outcome, retags: [RetagBatch] = []) {
  claim if (old state).is_waiting(key) {
    state.outcomes.row(key) == Private(key.0, old outcome)
  } else {
    identical(state, old state)
  }

  claim every rows: List<Row> {
    if (old state).is_waiting(key)
        and (old outcome).summary is :planned(plan)
        and plan.object_count == rows.size
        and retag_rows.are_by_epoch(rows)
        and retag_rows.are_batches_of(retags, rows) {
      state.has_retags(key, rows)
    }
  }

  if not state.is_waiting(key) { return }
  (team_id, id) = key
  state.outcomes.insert(key, Private(team_id, outcome))
  for number, batch in retags {
    invariant every earlier in 0..number {
      state.retags.row((team_id, id, earlier)) == Private(team_id, retags[earlier])
    }

    state.retags.insert((team_id, id, number), Private(team_id, batch))
  }
}
