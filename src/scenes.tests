// Helpers for the tests that run the real server on a simulated network, disk and clock.
import json
import server/scenarios { Reply, TestClient, anonymous, as_user }
import ./main

pub fn with_server(scene: fn()) {
  scenarios.run(main.main, settings: ["PLANNER_NAME=lead", "PLANNER_PASSWORD=lead password"], scene)
}

fn enter(path: Str, name: Str) -> TestClient {
  as_user(name).with_login(anonymous().post(path, "name={name}&password={name}+password", :form))
}

pub fn sign_up(name: Str) -> TestClient { enter("/join", name) }

pub fn log_in(name: Str) -> TestClient { enter("/login", name) }

// Returns the new consultation's path.
pub fn open_consultation(planner: TestClient) -> Text {
  id = planner.post("/consultations", `{"title":"Route 12"}`).text_at("id")
  "/consultations/{id}"
}

// Returns the new statement's id.
pub fn post_statement(rider: TestClient, path: Str, text: Str) -> Text {
  rider.post("{path}/statements", json.object().put("text", text).finish()).text_at("id")
}

pub fn mark_duplicate(client: TestClient, path: Str, id: Str, original: Str) -> Reply {
  client.put("{path}/statements/{id}/duplicate", json.object().put("of", original).finish())
}

pub fn send_vote(rider: TestClient, path: Str, id: Str, vote: Str) -> Reply {
  rider.put("{path}/statements/{id}/vote", json.object().put("vote", vote).finish())
}
