import server/scenarios { Reply, kill, move_clock, start }
import ./homes {
  Network, allowance, ask, at, fast, size, slow, the_route, threshold, watch_body, watch_home,
  with_homes, with_route,
}
import ./scenes {
  admin, cancel, count_of, new_channel, new_test, report_work, run_attempt, set_clock, set_link,
  shown, start_work, status_of, used_today,
}

with scenarios

// Makes a home's watch, has its test found slow, and returns that test's id.
fn slow_watch(network: Network, home: Str) -> Text {
  id = watch_home(home).text_at("latest.id")
  expect network.measure("gw", home, slow) == id
  id
}

// The tests that a trace judges its suspects by, in the route's order.
fn suspects(id: Str) -> List<Text> {
  result = shown(id)
  List.filled_by(
    result.int_at("trace.suspects.size"),
    i => result.text_at("trace.suspects.{i}.test"),
  )
}

test "two slow watches share the waiting tests of their common links, even one that's canceled" {
  with_homes(network => {
    for home in ["h1", "h2"] { _ = watch_home(home) }
    routes = ["h1", "h2"].map(home => network.measure("gw", home, slow))
    expect count_of("/tests") == 2 + 4
    common = copy suspects(routes[0])[..2]
    expect suspects(routes[1])[..2] == common
    for id in common { expect shown(id).text_at("route_test") == routes[0] }

    cancel(common[1])
    for (from, to) in [("gw", "ridge"), ("mast", "h1"), ("mast", "h2")] {
      _ = network.measure(from, to, fast)
    }

    for id in routes {
      expect shown(id).text_at("trace.conclusion") == "inconclusive" and suspects(id) == [common[1]]
      expect shown(id).text_at("trace.suspects.0.verdict") == "unmeasured"
    }

    expect used_today("gw", "ridge") == 3 * size
  })
}

test "a trace shares the oldest waiting test that matches, whoever queued it" {
  is_watched = each(false, true)
  with_homes(network => {
    _ = watch_home("h1")
    _ = ask(["mast", "ridge"])
    _ = new_test(["ridge", "mast"], size + 1, threshold)
    _ = new_test(["ridge", "mast"], size, threshold + 1)
    _ = ask(["ridge", "mast", "h1"])
    cancel(ask(["ridge", "mast"]))
    oldest = if is_watched {
      admin().post("/watches", watch_body("trunk", ["ridge", "mast"])).text_at("latest.id")
    } else {
      ask(["ridge", "mast"])
    }

    _ = ask(["ridge", "mast"])

    queued = shown(oldest)
    expect suspects(network.measure("gw", "h1", slow))[1] == oldest
    expect count_of("/tests") == 8 + 2 and shown(oldest).body == queued.body
  })
}

// The attempt doesn't count, since more arrives than was sent.
const mismatched = [(1, 1), (2, 1)]

test "a shared test keeps its attempts and its expiry" {
  with_homes(network => {
    id = ask(["ridge", "mast"])
    _ = run_attempt(network.radio("ridge"), network.radio("mast"), _ => mismatched)
    set_clock(at("06:00") + 167h)
    route = slow_watch(network, "h1")
    expect suspects(route)[1] == id and shown(id).int_at("missed_attempts.size") == 1
    set_clock(at("06:01") + 168h)
    expect status_of(id) == "expired"
    expect shown(route).text_at("trace.suspects.1.verdict") == "unmeasured"
    expect shown(route).text_at("trace.suspects.0.verdict") == "pending"
  })
}

test "a test that's a week old isn't shared, even before it has been marked expired" {
  with_homes(network => {
    id = ask(["ridge", "mast"])
    set_clock(at("05:59") + 168h + 30s)
    route = watch_home("h1").text_at("latest.id")
    (gw, home) = (network.radio("gw"), network.radio("h1"))
    work = start_work(gw, home)
    _ = report_work(gw, work, size, 20_000)
    move_clock(1m)
    _ = report_work(home, work, size, 20_000)
    expect suspects(route).size == 3 and not suspects(route).has(id)
  })
}

test "a route that a volunteer queues shares no waiting test" {
  with_homes(network => {
    _ = (watch_home("h1"), ask(the_route))
    watched = network.measure("gw", "h1", slow)
    asked = network.measure("gw", "h1", slow)
    expect count_of("/tests") == 8
    expect not suspects(asked).any(id => suspects(watched).has(id))
  })
}

test "eight homes behind one slow link have it tested alone just once" {
  with_homes(network => {
    var routes: List<Text> = [slow_watch(network, "h1")]
    _ = network.measure("gw", "ridge", fast)
    culprit = network.measure("ridge", "mast", slow)
    _ = network.measure("mast", "h1", fast)

    others = ["h2", "h3", "h4", "h5", "h6", "h7", "h8"]
    for home in others { _ = watch_home(home) }
    for home in others {
      before = count_of("/tests")
      routes.push(network.measure("gw", home, slow))
      expect count_of("/tests") == before + 1
    }

    for home in others { _ = network.measure("mast", home, fast) }
    for id in routes {
      expect shown(id).text_at("trace.conclusion") == "slow_links_found"
        and suspects(id) == [culprit]
    }

    expect count_of("/tests") == 18 and count_of("/traces") == 8
    expect used_today("gw", "ridge") == 45_000_000 and used_today("ridge", "mast") == 45_000_000
  })
}

// Queues a test of one link, runs it at this speed, and returns its id.
fn measure_link(network: Network, from: Str, to: Str, kbps: Int) -> Text {
  id = ask([from, to])
  expect network.measure(from, to, kbps) == id
  id
}

fn verdicts(id: Str) -> List<Text> {
  List.filled_by(suspects(id).size, i => shown(id).text_at("trace.suspects.{i}.verdict"))
}

const all_pending: List<Text> = ["pending", "pending", "pending"]

test "recent measurements that are all fast explain nothing" {
  with_homes(network => {
    for (from, to) in [("gw", "ridge"), ("ridge", "mast"), ("mast", "h1")] {
      _ = measure_link(network, from, to, fast)
    }

    set_clock(at("06:10"))
    route = slow_watch(network, "h1")
    expect count_of("/tests") == 3 + 1 + 3
    expect shown(route).text_at("trace.conclusion") == "tracing" and verdicts(route) == all_pending
  })
}

type Difference = nothing | later | earlier | direction | bytes | threshold | volunteer

test "a slow measurement is used only if it's recent and matches, and only for a watch" {
  difference = each(Difference.all)
  with_homes(network => {
    _ = new_test(
      if difference is :direction { ["mast", "ridge"] } else { ["ridge", "mast"] },
      if difference is :bytes { 4_000_000 } else { size },
      if difference is :threshold { 4000 } else { threshold },
    )

    first = network.measure("ridge", "mast", slow)
    set_clock(at(match difference {
      :later => "06:31"
      :earlier => "05:55"
      else => "06:29"
    }))

    if difference is :volunteer { _ = ask(the_route) } else { _ = watch_home("h1") }

    route = network.measure("gw", "h1", slow)
    if difference is :nothing {
      expect verdicts(route) == ["pending", "slow", "pending"] and suspects(route)[1] == first
      expect count_of("/tests") == 2 + 2
    } else {
      expect verdicts(route) == all_pending and count_of("/tests") == 2 + 3
    }
  })
}

test "a recent measurement comes before a waiting test, and the choice is final" {
  with_homes(network => {
    first = measure_link(network, "ridge", "mast", slow)
    waiting = ask(["ridge", "mast"])
    route = slow_watch(network, "h1")
    chosen = shown(route)
    expect suspects(route)[1] == first

    expect network.measure("ridge", "mast", fast) == waiting
    set_clock(at("08:00"))
    expect shown(route).body == chosen.body
  })
}

test "a recent measurement still counts after its link is entered again on a new channel" {
  with_route(network => {
    first = measure_link(network, "ridge", "mast", slow)
    expect admin().delete("/links/ridge/mast").status() == 204
    new_channel("48")
    expect set_link("ridge", "mast", "48", allowance).status() == 200

    route = slow_watch(network, "h1")
    expect verdicts(route) == ["pending", "slow", "pending"] and suspects(route)[1] == first
    expect count_of("/tests") == 4
  })
}

test "a link's last measurement is the one that was saved last, though the clock was set back" {
  with_homes(network => {
    set_clock(at("06:20"))
    _ = measure_link(network, "ridge", "mast", slow)
    set_clock(at("06:10"))
    _ = measure_link(network, "ridge", "mast", fast)
    kill()
    start([])
    set_clock(at("06:25"))
    expect verdicts(slow_watch(network, "h1")) == all_pending
  })
}

test "a link's last measurement may be of a test that was queued earlier" {
  with_homes(network => {
    older = ask(["ridge", "mast"])
    _ = run_attempt(network.radio("ridge"), network.radio("mast"), _ => mismatched)
    _ = measure_link(network, "ridge", "mast", fast)
    set_clock(at("06:02"))
    expect network.measure("ridge", "mast", slow) == older
    expect suspects(slow_watch(network, "h1"))[1] == older
  })
}
