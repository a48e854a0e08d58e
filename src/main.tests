// These tests run the real server on a simulated network, disk and clock.
import tasks
import server/access_test { Customer }
import server/request_search
import server/scenarios { anonymous, day, kill, start, stored_rows, wait }
import server/two_worlds
import ./client { add_member, create_team, finished, post_snapshot, sign_up, upload }

with scenarios

fn with_server(scenario: fn()) { scenarios.run(main, scenario) }

test "a team survives a crash, and goes with its last member's account" {
  with_server(() => {
    ann = sign_up("ann")
    _ = create_team(ann, "runtime")
    kill()
    start([])
    expect stored_rows("teams").size == 1
    expect ann.delete("/me").status() == 204
    wait(1m)
    expect stored_rows("teams").is_empty()
  })
}

test "a deleted account's own teams go with all their rows, and a shared team keeps its plans" {
  with_server(() => {
    (ann, bo) = (sign_up("ann"), sign_up("bo"))
    teams = ["first", "shared", "last"].map(name => create_team(ann, name))
    _ = add_member(ann, teams[1], "bo")
    plans = teams.map(team => upload(ann, team))
    for plan in plans { _ = finished(ann, plan) }
    retags = bo.get("{plans[1]}/retags.csv").body

    expect ann.delete("/me").status() == 204
    wait(1m)
    for table in ["teams", "uploads", "outcomes", "retags"] { expect stored_rows(table).size == 1 }
    expect bo.get("{teams[1]}/members").int_at("members.size") == 1
    expect bo.get("{plans[1]}/retags.csv").body == retags
  })
}

test "a member sees the team from when they're added until they're removed" {
  with_server(() => {
    (ann, bo) = (sign_up("ann"), sign_up("bo"))
    team = create_team(ann, "runtime")
    expect bo.get("{team}/members").status() == 404
    expect ann.post("{team}/members", `{"name":"cy"}`).status() == 400

    seat = add_member(ann, team, "bo")
    expect add_member(ann, team, "bo") == seat
    expect bo.get("/teams").text_at("teams.0.name") == "runtime"
    expect bo.get("{team}/members").int_at("members.size") == 2

    expect ann.delete(seat).status() == 204
    expect bo.get("/teams").int_at("teams.size") == 0 and bo.delete(team).status() == 404
    expect ann.delete(team).status() == 204 and ann.get("/teams").int_at("teams.size") == 0
  })
}

test "when a team's two members leave at once, one of them has to stay" {
  with_server(() => {
    people = [sign_up("ann"), sign_up("bo")]
    team = create_team(people[0], "runtime")
    seats = ["ann", "bo"].map(name => add_member(people[0], team, name))
    statuses =
      simulate(only: [], () => tasks.map_index(2, i => people[i].delete(seats[i]).status()))
    expect statuses.sorted() == [204, 409]
  })
}

test "an old session needs the password to delete the account" {
  with_server(() => {
    ann = sign_up("ann")
    wait(day)
    expect ann.delete("/me").status() == 403
    expect ann.call("DELETE", "/me", `{"password":"ann password"}`).status() == 204
  })
}

// The tests that use this find each route by themselves.
fn set_up_customer(name: Str) -> Customer {
  (founder, spare) = (sign_up(name), sign_up("{name}-spare"))
  team = create_team(founder, "{name} team")
  seat = add_member(founder, team, "{name}-spare")
  for (budget_bytes, downloads) in [(1, ["report.csv"][..]), (64, ["retags", "retags.csv"][..])] {
    plan = upload(founder, team, "start,end,tag,age,note\n0,64,1,0,{name}\n", budget_bytes)
    _ = finished(founder, plan)
    for download in downloads { expect founder.get("{plan}/{download}").status() == 200 }
  }

  Customer { people: [founder], leavers: [(spare, founder.new_request("DELETE", seat, ""))] }
}

test "each route keeps teams apart" {
  set_time_limit(5m)

  // A team may add anyone who has an account, so a name works for whoever knows it.
  access_test.run(with_server, set_up_customer, [
    :shared_input("POST /teams/:team_id/members", "name"),
  ])
}

test "no sequence of requests breaks a rule or gets a 500" (seed: request_search.Seed) {
  set_time_limit(5m)
  request_search.run(with_server, seed, set_up_customer)
}

test "nobody outside the team can tell that Ann has uploaded a snapshot" {
  set_time_limit(5m)
  two_worlds.run(with_server, worlds => {
    (ann, bo) = (set_up_customer("ann").people[0], set_up_customer("bo").people[0])
    team = "/teams/{ann.get("/teams").text_at("teams.0.id")}"
    _ = worlds.secretly(owner: ann, outsiders: [bo, anonymous()], () => post_snapshot(ann, team))
  })
}
