// Steps that the scenario tests share.

import json
import server/scenarios { Reply, TestClient, as_user }
import ./main

const admin_token = "the-administrators-token"

pub fn with_server(scene: fn()) {
  scenarios.run(main.main, settings: ["ADMIN_TOKEN={admin_token}"], scene)
}

pub fn with_token(name: Str, token: Str) -> TestClient {
  as_user(name).with_header("authorization", "Bearer {token}")
}

pub fn admin() -> TestClient { with_token("admin", admin_token) }

// Enters a radio, and returns a client that calls as that radio.
pub fn new_radio(name: Str) -> TestClient {
  with_token(
    name,
    admin().post("/radios", json.object().put("name", name).finish()).text_at("token"),
  )
}

pub fn new_channel(name: Str) {
  expect admin().post("/channels", json.object().put("name", name).finish()).status() == 201
}

pub fn set_link(a: Str, b: Str, channel: Str, allowance: Int = 1_000_000_000) -> Reply {
  link = json.object().put("channel", channel).put("daily_allowance_bytes", allowance)
  admin().put("/links/{a}/{b}", link.finish())
}
