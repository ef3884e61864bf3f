// Helpers for the scenes, which run the real server on a simulated network, disk and clock.
import json
import server/scenarios { Reply, TestClient, anonymous, as_user }
import ./main

pub fn with_server(scene: fn()) {
  settings = ["ADMIN_EMAIL=admin@example.edu", "ADMIN_PASSWORD=admin's password"]
  scenarios.run(main.main, settings: settings, scene)
}

pub fn try_log_in(name: Str) -> Reply {
  body = json.object().put("email", "{name}@example.edu").put("password", "{name}'s password")
  anonymous().post("/login", body.finish())
}

pub fn log_in(name: Str) -> TestClient { as_user(name).with_login(try_log_in(name)) }

// Queues a command that has no arguments, and returns its id.
pub fn queue(operator: TestClient, name: Str) -> Text {
  operator.post("/commands", json.object().put("name", name).finish()).text_at("id")
}
