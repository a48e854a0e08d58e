// These tests run the real server on a simulated network, disk and clock.
import codec
import json
import tasks
import server/access_test { Customer }
import server/request_search
import server/scenarios { anonymous, day, kill, start, stored_rows, wait }
import server/two_worlds
import ./client { add_member, create_team, finished, post_snapshot, replanned, sign_up, upload }

with scenarios

fn with_server(scenario: fn()) { scenarios.run(main, scenario) }

test "a team survives a crash, and goes with its last member's account" {
  with_server(() => {
    ann = sign_up("ann")
    _ = create_team(ann, "runtime")
    kill()
    start([])
    expect stored_rows("teams").size == 1
    expect ann.delete("/me").status() == 204
    wait(1m)
    expect stored_rows("teams").is_empty()
  })
}

test "a deleted account's own teams go with all their rows, and a shared team keeps its plans" {
  with_server(() => {
    (ann, bo) = (sign_up("ann"), sign_up("bo"))
    teams = ["first", "shared", "last"].map(name => create_team(ann, name))
    _ = add_member(ann, teams[1], "bo")
    plans = teams.map(team => upload(ann, team))
    for plan in plans { _ = finished(ann, plan) }
    retags = bo.get("{plans[1]}/retags.csv").body

    expect ann.delete("/me").status() == 204
    wait(1m)
    for table in ["teams", "uploads", "objects", "outcomes", "retags"] {
      expect stored_rows(table).size == 1
    }

    expect bo.get("{teams[1]}/members").int_at("members.size") == 1
    expect bo.get("{plans[1]}/retags.csv").body == retags
  })
}

test "two accounts that are deleted at once leave nothing behind, even across a crash" {
  set_time_limit(2m)
  with_server(() => {
    people = [sign_up("ann"), sign_up("bo")]
    shared = create_team(people[0], "shared")
    _ = add_member(people[0], shared, "bo")
    _ = upload(people[0], shared)
    for person in people {
      _ = finished(person, upload(person, create_team(person, "own")))
    }

    simulate(() => {
      _ = tasks.map_index(2, i => people[i].delete("/me"))
      wait(1s)
    })

    for person in people { expect person.delete("/me").status() is 204 | 401 }
    wait(5m)
    for table in ["teams", "uploads", "objects", "outcomes", "retags"] {
      expect stored_rows(table).is_empty()
    }
  })
}

test "a member sees the team from when they're added until they're removed" {
  with_server(() => {
    (ann, bo) = (sign_up("ann"), sign_up("bo"))
    team = create_team(ann, "runtime")
    expect bo.get("{team}/members").status() == 404
    expect ann.post("{team}/members", `{"name":"cy"}`).status() == 400

    seat = add_member(ann, team, "bo")
    expect add_member(ann, team, "bo") == seat
    expect bo.get("/teams").text_at("teams.0.name") == "runtime"
    expect bo.get("{team}/members").int_at("members.size") == 2

    expect ann.delete(seat).status() == 204
    expect bo.get("/teams").int_at("teams.size") == 0 and bo.delete(team).status() == 404
    expect ann.delete(team).status() == 204 and ann.get("/teams").int_at("teams.size") == 0
  })
}

test "when a team's two members leave at once, one of them has to stay" {
  with_server(() => {
    people = [sign_up("ann"), sign_up("bo")]
    team = create_team(people[0], "runtime")
    seats = ["ann", "bo"].map(name => add_member(people[0], team, name))
    statuses =
      simulate(only: [], () => tasks.map_index(2, i => people[i].delete(seats[i]).status()))
    expect statuses.sorted() == [204, 409]
  })
}

test "a member can be in 100 teams, and has room again after leaving one" {
  with_server(() => {
    (ann, bo) = (sign_up("ann"), sign_up("bo"))
    for _ in 0..99 { _ = create_team(ann, "own") }
    teams = ["first", "second"].map(name => create_team(bo, name))
    seat = add_member(bo, teams[0], "ann")

    expect ann.post("/teams", `{"name":"more"}`).text_at("error") == "too_many_teams"
    expect bo.post("{teams[1]}/members", `{"name":"ann"}`).status() == 409
    expect add_member(bo, teams[0], "ann") == seat

    expect ann.delete(seat).status() == 204
    _ = add_member(bo, teams[1], "ann")
    expect ann.get("/teams").int_at("teams.size") == 100
  })
}

test "a team can have 1,000 members" {
  set_time_limit(5m)
  with_server(() => {
    ann = sign_up("ann")
    team = create_team(ann, "runtime")
    for number in 2..=1_001 {
      wait(6s)  // An address gets 600 sign-ups an hour.
      _ = sign_up("member{number}")
      added = ann.post("{team}/members", json.object().put("name", "member{number}").finish())
      expect added.status() == if number <= 1_000 { 200 } else { 409 }
    }

    expect ann.get("{team}/members").int_at("members.size") == 1_000
  })
}

test "logging out ends just that session" {
  with_server(() => {
    first = sign_up("ann")
    login = anonymous().post("/login", "name=ann&password=ann+password", :form)
    second = scenarios.as_user("ann").with_login(login)
    expect second.get("/teams").status() == 200
    expect second.post("/logout", "").status() == 204
    expect second.get("/teams").status() == 401 and first.get("/teams").status() == 200
  })
}

test "the health check needs no token" {
  with_server(() => { expect anonymous().get("/healthz").status() == 200 })
}

test "an old session needs the password to delete the account" {
  with_server(() => {
    ann = sign_up("ann")
    wait(day)
    expect ann.delete("/me").status() == 403
    expect ann.call("DELETE", "/me", `{"password":"ann password"}`).status() == 204
  })
}

// The tests that use this find each route by themselves.
fn set_up_customer(name: Str) -> Customer {
  (founder, spare) = (sign_up(name), sign_up("{name}-spare"))
  team = create_team(founder, "{name} team")
  seat = add_member(founder, team, "{name}-spare")

  // A report has only numbers, so the object's address spells the name, and is as long as an id.
  address = codec.hex(name.pad_end(7, '_').first_bytes(7))
  snapshot = "start,end,tag,age,note\n0x{address}00,0x{address}40,1,0,{name}\n"
  for (budget_bytes, downloads) in [(1, ["report.csv"][..]), (64, ["retags", "retags.csv"][..])] {
    plan = upload(founder, team, snapshot, budget_bytes)
    _ = finished(founder, plan)
    for download in downloads { expect founder.get("{plan}/{download}").status() == 200 }

    // A made-up replan would have a body, and be refused for that.
    _ = replanned(founder, plan, "budget_bytes={budget_bytes}&max_age=3")
  }

  Customer { people: [founder], leavers: [(spare, founder.new_request("DELETE", seat, ""))] }
}

test "each route keeps teams apart" {
  set_time_limit(5m)

  // A team may add anyone who has an account, so a name works for whoever knows it.
  access_test.run(with_server, set_up_customer, [
    :shared_input("POST /teams/:team_id/members", "name"),
  ])
}

// The access test only notes it if both teams get the same report.csv, so this compares the rows.
test "each download has its own plan's objects, and only for its team" {
  with_server(() => {
    people = [sign_up("ann"), sign_up("bo")]
    (both, teams) = (sign_up("cy"), people.map(person => create_team(person, "runtime")))
    for at, person in people { _ = add_member(person, teams[at], "cy") }

    // Each team has two reports and two plans, and each of those has an address of its own.
    addresses = List.filled_by(8, i => "0xfeed{i}00")
    plans = simulate(only: [], () => tasks.map_index(8, i => {
      snapshot = "start,end,tag,age\n{addresses[i]},0xfeed{i}40,1,0\n"
      upload(people[i % 2], teams[i % 2], snapshot, budget_bytes: if i < 4 { 1 } else { 64 })
    }))

    for i, plan in plans {
      (owner, stranger) = (people[i % 2], people[1 - i % 2])
      _ = finished(owner, plan)
      downloads: List<Text> = if i < 4 { ["", "/report.csv"] } else { ["/retags", "/retags.csv"] }
      for download in downloads + ["/snapshot.csv"] {
        for member in [owner, both] {
          reply = member.get(plan + download)
          expect addresses.filter(address => reply.contains(address)) == [addresses[i]]
        }

        // A refusal is the same as for a plan that doesn't exist.
        missing = owner.get("{teams[i % 2]}/plans/unknown{download}")
        misplaced = plan.replace(teams[i % 2], teams[1 - i % 2]) + download
        for refused in [
          stranger.get(plan + download),
          stranger.get(misplaced),
          both.get(misplaced),
        ] {
          expect refused.status() == 404 and refused.body == missing.body
        }

        expect anonymous().get(plan + download).status() == 401
      }
    }
  })
}

test "no sequence of requests breaks a rule or gets a 500" (seed: request_search.Seed) {
  set_time_limit(5m)
  request_search.run(with_server, seed, set_up_customer)
}

test "nobody outside the team can tell that Ann has uploaded a snapshot" {
  set_time_limit(5m)
  two_worlds.run(with_server, worlds => {
    (ann, bo) = (set_up_customer("ann").people[0], set_up_customer("bo").people[0])
    team = "/teams/{ann.get("/teams").text_at("teams.0.id")}"
    _ = worlds.secretly(owner: ann, outsiders: [bo, anonymous()], () => post_snapshot(ann, team))
  })
}
