// Helpers for the tests that run the whole server.
import json
import server/scenarios { Reply, TestClient, anonymous, as_user, becomes_true }
import ./main
import ./samples { sample_snapshot }

pub fn sign_up(name: Str) -> TestClient {
  as_user(name).with_login(anonymous().post("/join", "name={name}&password={name}+password", :form))
}

// Returns the new team's path.
pub fn create_team(client: TestClient, name: Str) -> Text {
  "/teams/{client.post("/teams", json.object().put("name", name).finish()).text_at("id")}"
}

// Returns the new member's path.
pub fn add_member(client: TestClient, team: Str, name: Str) -> Text {
  added = client.post("{team}/members", json.object().put("name", name).finish())
  "{team}/members/{added.text_at("id")}"
}

// To ask for the least budget, pass this as `budget_bytes`.
pub const least: Int? = none

pub fn post_snapshot(
  client: TestClient,
  team: Str,
  snapshot: Str = sample_snapshot,
  budget_bytes: Int? = 112,
  max_age: Int = 3,
) -> Reply {
  budget = if budget_bytes is some(bytes) { "{bytes}" } else { "least" }
  client.post("{team}/plans?budget_bytes={budget}&max_age={max_age}", snapshot, :text)
}

// Returns the new plan's path.
pub fn upload(
  client: TestClient,
  team: Str,
  snapshot: Str = sample_snapshot,
  budget_bytes: Int? = 112,
  max_age: Int = 3,
) -> Text {
  reply = post_snapshot(client, team, snapshot, budget_bytes, max_age)
  expect reply.status() == 202
  if budget_bytes == least { expect reply.json_at("wants_least") == "true" }
  "{team}/plans/{reply.text_at("id")}"
}

// Returns the path of the plan that the reply names.
pub fn replanned(client: TestClient, plan: Str, query: Str) -> Text {
  reply = client.post("{plan}/replan?{query}", "")
  expect reply.status() == 202
  "{plan.cut_last('/').0}/{reply.text_at("id")}"
}

// Waits until the plan has an outcome, and returns it.
pub fn finished(client: TestClient, plan: Str) -> Reply {
  expect becomes_true(15m, () => client.get(plan).text_at("status") != "planning")
  client.get(plan)
}

// Returns a spreadsheet's lines, below its header.
pub fn rows_of(reply: Reply) -> List<Text> {
  expect reply.status() == 200 and reply.header("content-type").starts_with("text/csv")
  reply.body.lines()[1..].map(line => "{line}")
}

// Ann is signed in, and the text is her team's path.
pub fn with_team(scene: fn(TestClient, Str)) {
  scenarios.run(main.main, () => {
    ann = sign_up("ann")
    scene(ann, create_team(ann, "runtime"))
  })
}
