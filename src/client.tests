// Helpers for the tests that run the whole server.
import json
import server/scenarios { TestClient, anonymous, as_user }

pub fn sign_up(name: Str) -> TestClient {
  as_user(name).with_login(anonymous().post("/join", "name={name}&password={name}+password", :form))
}

// Returns the new team's path.
pub fn create_team(client: TestClient, name: Str) -> Text {
  "/teams/{client.post("/teams", json.object().put("name", name).finish()).text_at("id")}"
}

// Returns the new member's path.
pub fn add_member(client: TestClient, team: Str, name: Str) -> Text {
  added = client.post("{team}/members", json.object().put("name", name).finish())
  "{team}/members/{added.text_at("id")}"
}
