// The whole service, under faults and under requests that nobody thought of.

import tasks
import server/access_test { Customer }
import server/request_search
import server/scenarios { TestClient, anonymous, becomes_true, move_clock, wait }
import ./scenes {
  accept_work, admin, ask_for_work, cancel, count_of, measure, new_line, new_radio, new_test,
  report_work, set_link, shown, start_work, used_today, with_server, with_token,
}

with scenarios

// Does as a radio should: polls, and takes the step that it's given. Any call may go unanswered.
// The link between b and c is the slow one.
fn take_a_step(radio: TestClient) {
  work = ask_for_work(radio)
  if work.end is not :status(200) { return }
  route = work.json_at("route")
  ms = if route.contains(`"b","c"`) { 20_000 } else { 1000 }
  match work.text_at("step") {
    "accept" => _ = accept_work(radio, work)
    "run" | "report" => _ = report_work(radio, work, 1_000_000, ms)
    else => {}
  }
}

fn is_air_free() -> Bool {
  tests = admin().get("/tests").json_at("items")
  not tests.contains(`"offered"`) and not tests.contains(`"running"`)
}

test "whatever fails, each link is charged for just what ran, and the slow link is found" {
  set_time_limit(120s)
  with_server(() => {
    radios = new_line(["a", "b", "c"], "36")
    id = new_test(["a", "b", "c"])
    _ = simulate(() => tasks.map([radios[0], radios[2]], radio => {
      for _ in 0..3 {
        take_a_step(radio)
        wait(1s)
      }
    }))

    // An attempt that the faults interrupted now lapses, and then its pause passes. The job may
    // not notice the jump, and then acts when the attempt's own time is up.
    move_clock(2m)
    expect becomes_true(93s, is_air_free)
    move_clock(2m)

    for _ in 0..7 {
      for radio in radios { take_a_step(radio) }
    }

    result = shown(id)
    expect result.text_at("trace.conclusion") == "slow_links_found"
    expect result.int_at("trace.suspects.size") == 1
    expect result.json_at("trace.suspects.0.link") == `["b","c"]`
    expect count_of("/tests") == 3

    // A long outage can cost the route an attempt that it had been charged for.
    reruns = result.json_at("missed_attempts").count("unreported")
    for end in ["a", "c"] { expect used_today(end, "b") == (2 + reruns) * 1_000_000 }
  })
}

const radio_routes = [
  "POST /work",
  "POST /tests/:id/attempts/:attempt/accept",
  "POST /tests/:id/attempts/:attempt/report",
]

// The routes come from the server, so a new one is taken to be the administrator's.
test "every route refuses strangers, and whoever else it isn't for" {
  with_server(() => {
    [a, _] = new_line(["a", "b"], "36") else panic("two radios")
    values: List<Text> = ["a", "b", "36", "1", new_test(["a", "b"])]
    routes = scenarios.served_routes()
    expect radio_routes.all(line => routes.any(route => "{route.0} {route.1}" == line))
    for (method, pattern) in routes {
      if (method, pattern) == ("GET", "/healthz") { continue }
      other = if radio_routes.has("{method} {pattern}") { admin() } else { copy a }
      for path in scenarios.fill_in_path(pattern, values) {
        expect other.call(method, path, "").status() == 403
        expect anonymous().call(method, path, "").status() == 401
        expect with_token("guesser", "a-token-that-nobody-has").call(method, path, "").status()
          == 401
      }
    }
  })
}

type Revocation = new_token | new_radio

// Takes radio b's token away, leaves a test from a to b waiting, and returns b's new client.
fn revoke(how: Revocation, waiting: Str) -> TestClient {
  if how is :new_token {
    return with_token("b", admin().post("/radios/b/token", "").text_at("token"))
  }

  cancel(waiting)
  for path in ["/links/a/b", "/radios/b"] { expect admin().delete(path).status() == 204 }
  b = new_radio("b")
  _ = set_link("a", "b", "36")
  _ = new_test(["a", "b"])
  b
}

test "no call that's on its way when its token is revoked is told anything, or changes anything" {
  (line, how) = (radio_routes[each(0..radio_routes.size)], each(Revocation.all))
  stage = each("waiting", "offered", "running")
  with_server(() => {
    [a, b] = new_line(["a", "b"], "36") else panic("two radios")
    id = new_test(["a", "b"])
    path = line.trim_prefix("POST ").replace(":id", id).replace(":attempt", "1")
    replies = tasks.map([true, false], is_radio => {
      if is_radio { return b.with_slow_body(2s).post(path, `{"bytes":1,"ms":1}`) }
      wait(1s)
      new_b = revoke(how, id)
      if stage == "offered" { _ = ask_for_work(a) }
      if stage == "running" { _ = start_work(a, new_b) }
      admin().get("/tests")
    })

    expect replies[1].text_at("items.0.status") == stage
    expect replies[0].status() == 401 and replies[0].text_at("error") == "token_revoked"
    expect admin().get("/tests").body == replies[1].body
  })
}

// Leaves a traced route behind, with one of its links' tests running, and little allowance left.
fn set_up_network(name: Str) -> Customer {
  (a, b, c) = ("{name}-a", "{name}-b", "{name}-c")
  radios = new_line([a, b, c], "36", allowance: 2000)
  _ = admin().put("/earshot/{a}/{c}", "")
  _ = admin().delete("/earshot/{a}/{c}")
  _ = admin().put("/earshot/{a}/{c}", "")
  _ = new_test([a, b, c], 1000)
  _ = measure(radios[0], radios[2], 100)
  _ = start_work(radios[0], radios[1])
  Customer { people: radios, staff: [admin()] }
}

test "no sequence of requests breaks a rule" (seed: request_search.Seed) {
  set_time_limit(120s)
  request_search.run(with_server, seed, set_up_network)
}
