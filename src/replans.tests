// Asking for another plan of a snapshot that's already uploaded.
import tasks
import url
import server/scenarios {
  anonymous, count_files_containing, kill, power_loss, set_disk_fault, start, wait,
}
import ./client { create_team, finished, least, replanned, sign_up, upload, with_team }
import ./samples { five_objects, three_objects, two_objects }

with scenarios

test "a replan with the advised budget gets a plan, and leaves the report as it was" {
  with_team((ann, team) => {
    first = upload(ann, team, budget_bytes: 90)
    reported = finished(ann, first)
    expect reported.text_at("report.reason") == "too_large" and reported.int_at("report.epoch") == 2
    expect reported.json_at("report.would_work") == `{"budget_bytes":96,"floor_bytes":96}`

    second = replanned(ann, first, "budget_bytes=96")
    shown = finished(ann, second)
    expect second != first
      and shown.int_at("max_age") == 3
      and shown.int_at("plan.peak_bytes") == 96
    expect ann.get(first).body == reported.body
    expect upload(ann, team, budget_bytes: 96) == second
    expect replanned(ann, second, "budget_bytes=90&max_age=") == first
  })
}

test "a replan with the advised max_age keeps the budget" {
  with_team((ann, team) => {
    first = upload(ann, team, three_objects, 100, 2)
    expect finished(ann, first).text_at("report.reason") == "no_room"
    expect ann.get(first).json_at("report.would_work")
      == `{"budget_bytes":120,"floor_bytes":120,"max_age":3}`

    shown = finished(ann, replanned(ann, first, "max_age=3"))
    expect shown.int_at("budget_bytes") == 100 and shown.int_at("plan.peak_bytes") == 60
  })
}

test "a replan keeps or drops the least budget, and is refused for the values that an upload is" {
  with_team((ann, team) => {
    first = upload(ann, team, five_objects, least, 2)
    expect replanned(ann, first, "") == first
    fixed = replanned(ann, first, "budget_bytes=60")
    expect fixed != first and not ann.get(fixed).contains("wants_least")
    expect replanned(ann, fixed, "budget_bytes=least") == first

    shown = finished(ann, replanned(ann, first, "max_age=5"))
    expect shown.json_at("wants_least") == "true"
    expect shown.int_at("plan.peak_bytes") == 30 and shown.int_at("plan.floor_bytes") == 30

    for query in ["budget_bytes=lowest", "budget_bytes=0", "max_age=0", "max_age=10001"] {
      expect ann.post("{first}/replan?{query}", "").status() == 400
    }

    expect ann.get("{team}/plans").int_at("plans.size") == 3
  })
}

test "a replan is refused if it has a body, or a name that it doesn't know" {
  with_team((ann, team) => {
    first = upload(ann, team, two_objects, 128, 2)
    for (query, body, message) in [
      ("?budget=64", "", `a replan takes budget_bytes and max_age, and not "budget"`),
      (
        "?budget_byte=64&max_age=3",
        "",
        `a replan takes budget_bytes and max_age, and not "budget_byte"`,
      ),
      (
        "",
        `{"budget_bytes": 64}`,
        "a replan has no body: budget_bytes and max_age belong in the query",
      ),
    ] {
      refused = ann.post("{first}/replan{query}", body)
      expect refused.status() == 400 and refused.text_at("message") == message
    }

    // That's more than most routes take.
    expect ann.post("{first}/replan", two_objects + "\n".repeat(100_000), :text).status() == 400
    expect ann.get("{team}/plans").int_at("plans.size") == 1

    same = ann.post("{first}/replan", "")
    expect same.status() == 202 and first.ends_with(same.text_at("id"))
    expect finished(ann, replanned(ann, first, "budget_bytes=64&max_age="))
        .int_at("plan.peak_bytes")
      == 64

    // An upload still ignores other names.
    expect ann.post("{team}/plans?budget_bytes=128&max_age=2&note=x", two_objects, :text).status()
      == 202
  })
}

test "a replan's query is refused before its plan is looked for, and can't give a value twice" {
  with_team((ann, team) => {
    expect ann.post("{team}/plans/unknown/replan?budget=64", "").status() == 400
    expect ann.post("{team}/plans/unknown/replan", "").status() == 404
    expect ann.post("{upload(ann, team)}/replan?max_age=3&max_age=4", "").status() == 400
  })
}

type OtherName = Text where it != "budget_bytes" and it != "max_age"

test "a replan uses all that it's sent, or else is refused and makes no plan" (
  sends_budget: Bool,
  sends_age: Bool,
  other: OtherName?,
  body: Text?,
) {
  var query = ""
  if sends_budget { url.add_param(edit query, "budget_bytes", "64") }
  if other is some(name) { url.add_param(edit query, name, "64") }
  if sends_age { query.add("&max%5Fage=64") }

  sent = body else ""
  with_team((ann, team) => {
    reply = ann.post("{upload(ann, team, two_objects, 128, 2)}/replan?{query}", sent, :text)
    if other is none and sent.is_empty() {
      expect reply.int_at("budget_bytes") == if sends_budget { 64 } else { 128 }
      expect reply.int_at("max_age") == if sends_age { 64 } else { 2 }
    } else {
      expect reply.status() == 400 and ann.get("{team}/plans").int_at("plans.size") == 1
    }
  })
}

test "a replan outlasts the old plan and a crash, and is only for the team" {
  with_team((ann, team) => {
    first = upload(ann, team, three_objects, 50, 2)
    second = replanned(ann, first, "budget_bytes=120")
    expect ann.delete(first).status() == 204
    each(kill(), power_loss())
    start([])
    expect finished(ann, second).text_at("status") == "planned"
    wait(5m)
    expect ann.get("{second}/snapshot.csv").body == three_objects

    bo = sign_up("bo")
    missing = ann.post("{first}/replan", "")
    misplaced = second.replace(team, create_team(bo, "other"))
    for refused in [missing, bo.post("{second}/replan", ""), bo.post("{misplaced}/replan", "")] {
      expect refused.status() == 404 and refused.body == missing.body
    }

    expect anonymous().post("{second}/replan", "").status() == 401
    expect ann.delete(replanned(ann, second, "max_age=9")).status() == 204
    wait(5m)
    expect ann.get("{second}/snapshot.csv").body == three_objects
    expect count_files_containing("200,260,1,0") == 1
  })
}

test "replans that race with a deletion get one whole plan, or else 404" {
  set_time_limit(2m)
  with_team((ann, team) => {
    first = upload(ann, team, three_objects, 50, 2)
    replies = simulate(only: [], () => tasks.map_index(3, i => {
      if i == 1 { ann.delete(first) } else { ann.post("{first}/replan?budget_bytes=120", "") }
    }))

    expect replies[1].status() == 204
    var ids = Set<Text>()
    for reply in [replies[0], replies[2]] {
      if reply.status() == 202 {
        ids.add(reply.text_at("id"))
      } else {
        expect reply.status() == 404
      }
    }

    wait(5m)
    expect ids.size <= 1 and ann.get("{team}/plans").int_at("plans.size") == ids.size
    expect count_files_containing("200,260,1,0") == ids.size
    for id in ids {
      expect ann.get("{team}/plans/{id}").text_at("status") == "planned"
      expect ann.get("{team}/plans/{id}/snapshot.csv").body == three_objects
    }
  })
}

test "a replan gets 404 if the old plan is deleted at any moment before it's saved" {
  set_time_limit(2m)
  delay = each(0ms, 500ms, 1500ms, 2500ms, 5s)
  with_team((ann, team) => {
    first = upload(ann, team, three_objects, 120, 2)
    _ = finished(ann, first)
    set_disk_fault(:slow(1s))
    replies = tasks.map_index(2, i => {
      if i == 0 { return ann.delete(first) }
      wait(delay)
      ann.post("{first}/replan", "")
    })

    expect replies.map(reply => reply.status()) == [204, 404]
  })
}

test "a replan has its own plan's snapshot, among others of the same size from other teams" {
  with_team((ann, team) => {
    bo = sign_up("bo")
    (people, teams) = ([ann, bo], [team, create_team(bo, "other")])
    snapshots = List.filled_by(6, i => "start,end,tag,age\n0,{10 + i},1,0\n")
    plans = tasks.map_index(6, i => upload(people[i % 2], teams[i % 2], snapshots[i]))
    for i, plan in plans {
      second = replanned(people[i % 2], plan, "budget_bytes=least")
      expect finished(people[i % 2], second).int_at("plan.peak_bytes") == 10 + i
      expect people[i % 2].get("{second}/snapshot.csv").body == snapshots[i]
    }
  })
}

test "a replan shares its file, which goes with the last plan that has it" {
  with_team((ann, team) => {
    first = upload(ann, team, three_objects, 50, 2)
    plans = [first, replanned(ann, first, "budget_bytes=120")]
    for plan in plans { _ = finished(ann, plan) }
    expect count_files_containing("start,end,tag,age") == 1

    gone = each(0, 1)
    expect ann.delete(plans[gone]).status() == 204
    start([])
    wait(5m)
    expect ann.get("{plans[1 - gone]}/snapshot.csv").body == three_objects
    expect ann.delete(plans[1 - gone]).status() == 204
    wait(5m)
    expect count_files_containing("start,end,tag,age") == 0
    expect scenarios.stored_rows("objects").is_empty()
  })
}
