// These tests run the real server on a simulated network, disk and clock.
import server/access_test { Customer }
import server/request_search
import server/scenarios { day, kill, start, stored_rows, wait }
import ./client { create_team, sign_up }

with scenarios

fn with_server(scenario: fn()) { scenarios.run(main, scenario) }

test "a team survives a crash, and goes with its last member's account" {
  with_server(() => {
    ann = sign_up("ann")
    _ = create_team(ann, "runtime")
    kill()
    start([])
    expect stored_rows("teams").size == 1
    expect ann.delete("/me").status() == 204
    wait(1m)
    expect stored_rows("teams").is_empty()
  })
}

test "an old session needs the password to delete the account" {
  with_server(() => {
    ann = sign_up("ann")
    wait(day)
    expect ann.delete("/me").status() == 403
    expect ann.call("DELETE", "/me", `{"password":"ann password"}`).status() == 204
  })
}

// The tests that use this find each route by themselves.
fn set_up_customer(name: Str) -> Customer {
  founder = sign_up(name)
  _ = create_team(founder, "{name} team")
  Customer { people: [founder] }
}

test "each route keeps teams apart" {
  set_time_limit(5m)
  access_test.run(with_server, set_up_customer)
}

test "no sequence of requests breaks a rule or gets a 500" (seed: request_search.Seed) {
  request_search.run(with_server, seed, set_up_customer)
}
