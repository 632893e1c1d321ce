import server/scenarios { Reply, move_clock }
import ./homes {
  Network, at, cancel, count_of, fast, set_clock, size, slow, threshold, watch_body, watch_home,
  with_homes,
}
import ./scenes { admin, new_test, report_work, start_work }

with scenarios

fn shown(id: Str) -> Reply { admin().get("/tests/{id}") }

fn new_matching_test(route: [Str]) -> Text { new_test(route, size, threshold) }

// Makes a home's watch, has its test found slow, and returns that test's id.
fn slow_watch(network: Network, home: Str) -> Text {
  id = watch_home(home).text_at("latest.id")
  expect network.measure("gw", home, slow) == id
  id
}

// The tests that a trace judges its suspects by, in the route's order.
fn suspects(id: Str) -> List<Text> {
  result = shown(id)
  List.filled_by(
    result.int_at("trace.suspects.size"),
    i => result.text_at("trace.suspects.{i}.test"),
  )
}

test "two slow watches share the waiting tests of their common links, even one that's canceled" {
  with_homes(network => {
    for home in ["h1", "h2"] { _ = watch_home(home) }
    routes = ["h1", "h2"].map(home => network.measure("gw", home, slow))
    expect count_of("/tests") == 2 + 4
    common = copy suspects(routes[0])[..2]
    expect suspects(routes[1])[..2] == common
    for id in common { expect shown(id).text_at("route_test") == routes[0] }

    cancel(common[1])
    for (from, to) in [("gw", "ridge"), ("mast", "h1"), ("mast", "h2")] {
      _ = network.measure(from, to, fast)
    }

    for id in routes {
      expect shown(id).text_at("trace.conclusion") == "inconclusive" and suspects(id) == [common[1]]
      expect shown(id).text_at("trace.suspects.0.verdict") == "unmeasured"
    }

    expect admin().get("/links").int_at("items.0.used_today_bytes") == 3 * size
  })
}

test "a trace shares the oldest waiting test that matches, whoever queued it" {
  is_watched = each(false, true)
  with_homes(network => {
    _ = watch_home("h1")
    _ = new_matching_test(["mast", "ridge"])
    _ = new_test(["ridge", "mast"], size + 1, threshold)
    _ = new_test(["ridge", "mast"], size, threshold + 1)
    _ = new_matching_test(["ridge", "mast", "h1"])
    cancel(new_matching_test(["ridge", "mast"]))
    oldest = if is_watched {
      admin().post("/watches", watch_body("trunk", ["ridge", "mast"])).text_at("latest.id")
    } else {
      new_matching_test(["ridge", "mast"])
    }

    _ = new_matching_test(["ridge", "mast"])

    queued = shown(oldest)
    expect suspects(network.measure("gw", "h1", slow))[1] == oldest
    expect count_of("/tests") == 8 + 2 and shown(oldest).body == queued.body
  })
}

test "a shared test keeps its attempts and its expiry" {
  with_homes(network => {
    id = new_matching_test(["ridge", "mast"])
    (ridge, mast) = (network.radio("ridge"), network.radio("mast"))
    work = start_work(ridge, mast)
    _ = (report_work(ridge, work, 1, 1), report_work(mast, work, 2, 1))

    set_clock(at("06:00") + 167h)
    route = slow_watch(network, "h1")
    expect suspects(route)[1] == id and shown(id).int_at("missed_attempts.size") == 1
    set_clock(at("06:01") + 168h)
    expect shown(id).text_at("status") == "expired"
    expect shown(route).text_at("trace.suspects.1.verdict") == "unmeasured"
    expect shown(route).text_at("trace.suspects.0.verdict") == "pending"
  })
}

test "a test that's a week old isn't shared, even before it has been marked expired" {
  with_homes(network => {
    id = new_matching_test(["ridge", "mast"])
    set_clock(at("05:59") + 168h + 30s)
    route = watch_home("h1").text_at("latest.id")
    (gw, home) = (network.radio("gw"), network.radio("h1"))
    work = start_work(gw, home)
    _ = report_work(gw, work, size, 20_000)
    move_clock(1m)
    _ = report_work(home, work, size, 20_000)
    expect suspects(route).size == 3 and not suspects(route).has(id)
  })
}

test "a route that a volunteer queues shares no waiting test" {
  with_homes(network => {
    _ = (watch_home("h1"), new_matching_test(["gw", "ridge", "mast", "h1"]))
    watched = network.measure("gw", "h1", slow)
    asked = network.measure("gw", "h1", slow)
    expect count_of("/tests") == 8
    expect not suspects(asked).any(id => suspects(watched).has(id))
  })
}
