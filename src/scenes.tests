// Steps that the scenario tests share.

import json
import server/scenarios { Reply, TestClient, as_user, checkpoint, move_clock, wait }
import ./main

pub const admin_token = "the-administrators-token"

pub fn with_server(scene: fn()) {
  scenarios.run(main.main, settings: ["ADMIN_TOKEN={admin_token}"], scene)
}

// ## The server's clock

pub fn now() -> Moment { Moment.from_ms(checkpoint().at) }

// Makes the clock jump, and waits for the jobs, which notice that within 2 s.
pub fn jump_clock(by: Duration) {
  move_clock(by)
  wait(3s)
}

pub fn set_clock(moment: Moment) { jump_clock(moment - now()) }

// ## The administrator's calls

pub fn with_token(name: Str, token: Str) -> TestClient {
  as_user(name).with_header("authorization", "Bearer {token}")
}

pub fn admin() -> TestClient { with_token("admin", admin_token) }

// Enters a radio, and returns a client that calls as that radio.
pub fn new_radio(name: Str) -> TestClient {
  with_token(
    name,
    admin().post("/radios", json.object().put("name", name).finish()).text_at("token"),
  )
}

pub fn new_channel(name: Str) {
  expect admin().post("/channels", json.object().put("name", name).finish()).status() == 201
}

pub fn set_link(a: Str, b: Str, channel: Str, allowance: Int = 1_000_000_000) -> Reply {
  link = json.object().put("channel", channel).put("daily_allowance_bytes", allowance)
  admin().put("/links/{a}/{b}", link.finish())
}

// Enters radios in a line, each linked to the next, and returns their clients.
pub fn new_line(names: [Str], channel: Str, allowance: Int = 1_000_000_000) -> List<TestClient> {
  radios = names.map(name => new_radio(name))
  _ = admin().post("/channels", json.object().put("name", channel).finish())
  for i in 1..names.size {
    expect set_link(names[i - 1], names[i], channel, allowance).status() == 200
  }

  radios
}

pub fn ask_for_test(route: [Str], bytes: Int = 1_000_000, slow_below: Int = 1000) -> Reply {
  names: List<Text> = route.map(name => copy name)
  plan = json.object().put("route", names).put("bytes", bytes).put("slow_below_kbps", slow_below)
  admin().post("/tests", plan.finish())
}

// Returns the new test's id.
pub fn new_test(route: [Str], bytes: Int = 1_000_000, slow_below: Int = 1000) -> Text {
  ask_for_test(route, bytes, slow_below).text_at("id")
}

pub fn cancel(id: Str) {
  expect admin().post("/tests/{id}/cancel", "").status() == 200
}

// Returns how many tests were removed.
pub fn prune_before(cutoff: Moment) -> Int {
  reply = admin().post("/tests/prune", json.object().put("before", "{cutoff}").finish())
  expect reply.status() == 200
  reply.int_at("removed")
}

pub fn shown(id: Str) -> Reply { admin().get("/tests/{id}") }

pub fn status_of(id: Str) -> Text { shown(id).text_at("status") }

pub fn count_of(list: Str) -> Int { admin().get("{list}?limit=1000").int_at("items.size") }

// The bytes that the link between two radios has used today.
pub fn used_today(a: Str, b: Str) -> Int {
  (links, radios) = (admin().get("/links"), "[\"{min(a, b)}\",\"{max(a, b)}\"]")
  for i in 0..links.int_at("items.size") {
    if links.json_at("items.{i}.radios") == radios {
      return links.int_at("items.{i}.used_today_bytes")
    }
  }

  panic("the radios are linked")
}

pub fn silent_radios() -> Text { admin().get("/silent-radios").json_at("items") }

// ## A radio's calls

pub fn ask_for_work(radio: TestClient) -> Reply { radio.post("/work", "") }

// The step, and its time left in seconds, rounded up.
pub fn step_of(work: Reply) -> Text {
  "{work.text_at("step")} {work.int_at("ms_left").ceil_div(1000)}"
}

fn attempt_path(work: Reply) -> Text {
  "/tests/{work.text_at("test")}/attempts/{work.int_at("attempt")}"
}

pub fn accept_work(radio: TestClient, work: Reply) -> Reply {
  radio.post("{attempt_path(work)}/accept", "")
}

// Has both ends accept their next test, and returns the work as the second then sees it.
pub fn start_work(first: TestClient, second: TestClient) -> Reply {
  work = ask_for_work(first)
  expect accept_work(first, work).status() == 200
  accept_work(second, work)
}

pub fn report_work(radio: TestClient, work: Reply, bytes: Int, ms: Int) -> Reply {
  radio.post(
    "{attempt_path(work)}/report",
    json.object().put("bytes", bytes).put("ms", ms).finish(),
  )
}

// The bytes and the ms that one end reports.
pub type Said = (Int, Int)

// Starts the next test of two radios, has each report in turn, and returns its id. `reports` is
// given the test's bytes.
pub fn run_attempt(first: TestClient, second: TestClient, reports: fn(Int) -> [Said; 2]) -> Text {
  work = start_work(first, second)
  said = reports(work.int_at("bytes"))
  for i, radio in [first, second] {
    expect report_work(radio, work, said[i].0, said[i].1).status() == 204
  }

  work.text_at("test")
}

// Both ends report all of the bytes, at this speed.
pub fn measure(first: TestClient, second: TestClient, kbps: Int) -> Text {
  run_attempt(first, second, bytes => [(bytes, (bytes * 8).ceil_div(kbps)); 2])
}
