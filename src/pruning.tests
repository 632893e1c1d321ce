import runtime
import tasks
import server/scenarios { Reply, power_loss, start }
import ./homes { Network, ask, at, fast, size, slow, the_route, watch_home, with_route }
import ./scenes {
  admin, ask_for_work, cancel, count_of, jump_clock, now, prune_before, report_work, set_clock,
  shown, start_work, status_of,
}

with scenarios

fn tomorrow() -> Moment { at("06:00") + 24h }

test "finished tests from before the time are gone for good, and their usage stays" {
  with_route(network => {
    a = ask(the_route)
    _ = network.measure("gw", "h1", fast)
    set_clock(at("06:10"))
    cancel(ask(the_route))
    set_clock(at("06:20"))
    c = ask(the_route)
    _ = network.measure("gw", "h1", fast)
    (gw, report) = (network.radio("gw"), `{"bytes":5000000,"ms":2000}`)
    expect gw.post("/tests/{a}/attempts/1/report", report).status() == 204
    links = admin().get("/links").body
    expect links.count(`"used_today_bytes":10000000`) == 3

    body = `{"before":` + shown(c).json_at("queued_at") + "}"
    expect admin().post("/tests/prune", body).body == `{"removed":2}`
    if each(false, true) {
      power_loss()
      start([])
    }

    expect admin().get("/tests").json_at("items") == "[{shown(c).body}]"
    expect shown(a).status() == 404 and admin().post("/tests/{a}/cancel", "").status() == 404
    expect gw.post("/tests/{a}/attempts/1/report", report).status() == 404
    expect gw.post("/tests/{a}/attempts/1/accept", "").status() == 404
    expect admin().get("/links").body == links
    expect admin().post("/tests/prune", body).body == `{"removed":0}`
  })
}

test "unfinished tests stay, and go on" {
  with_route(network => {
    ids = [ask(["gw", "ridge"]), ask(["mast", "h1"]), ask(the_route)]
    work = start_work(network.radio("gw"), network.radio("ridge"))
    _ = ask_for_work(network.radio("mast"))
    expect prune_before(tomorrow()) == 0
    expect ids.map(id => status_of(id)) == ["running", "offered", "waiting"]

    for end in ["gw", "ridge"] { _ = report_work(network.radio(end), work, size, 2000) }
    for sender in ["mast", "gw"] { _ = network.measure(sender, "h1", fast) }
    expect ids.all(id => shown(id).int_at("measurement.kbps") == fast)
    expect prune_before(tomorrow()) == 3
  })
}

// Measures the route's three links, of which only the middle one is slow.
fn measure_links(network: Network) {
  for i, kbps in [fast, slow, fast] { _ = network.measure(the_route[i], the_route[i + 1], kbps) }
}

test "a slow route goes with its narrower tests" {
  with_route(network => {
    _ = ask(the_route)
    _ = network.measure("gw", "h1", slow)
    measure_links(network)
    expect prune_before(at("07:00")) == 4
    expect count_of("/tests") == 0 and count_of("/traces") == 0
  })
}

test "a watch keeps its latest test, and its turns" {
  with_route(network => {
    _ = watch_home("h1", every_hours: 1)
    for time_of_day in ["07:00", "08:00", "08:30"] {
      _ = network.measure("gw", "h1", fast)
      set_clock(at(time_of_day))
    }

    watch = admin().get("/watches/h1")
    expect watch.int_at("skipped") == 0 and watch.text_at("next_at").contains("T09:00")
    expect watch.text_at("latest.queued_at").contains("T08:00")
    expect prune_before(tomorrow()) == 2
    expect admin().get("/watches/h1").body == watch.body
    expect admin().get("/watches/h1/tests").json_at("items") == "[{watch.json_at("latest")}]"
    set_clock(at("09:00"))
    expect count_of("/watches/h1/tests") == 2
  })
}

test "a deleted watch's last test can go, even if its name is used again" {
  is_made_again = each(false, true)
  with_route(network => {
    _ = watch_home("h1")
    id = network.measure("gw", "h1", fast)
    expect prune_before(tomorrow()) == 0
    expect admin().delete("/watches/h1").status() == 204
    if is_made_again { expect watch_home("h1").status() == 201 }
    expect prune_before(tomorrow()) == 1 and shown(id).status() == 404
  })
}

test "a later trace can't use a measurement that has been pruned" {
  with_route(network => {
    _ = ask(["ridge", "mast"])
    _ = network.measure("ridge", "mast", slow)
    set_clock(at("06:05"))
    expect prune_before(at("06:05")) == 1
    _ = watch_home("h1")
    set_clock(at("06:10"))
    id = network.measure("gw", "h1", slow)
    expect count_of("/tests") == 1 + 3 and shown(id).json_at("trace").count(`"pending"`) == 3
  })
}

test "a prune needs a time, and the administrator" {
  with_route(network => {
    id = ask(the_route)
    cancel(id)
    for body in ["", `{}`, `{"before":"yesterday"}`, `{"before":5}`, `{"before":null}`] {
      expect admin().post("/tests/prune", body).status() == 400
    }

    body = `{"before":"2027-03-02T00:00:00Z"}`
    expect network.radio("gw").post("/tests/prune", body).status() == 403
    expect status_of(id) == "canceled"
  })
}

test "a cancel that repeats its idempotency key doesn't show a pruned test" {
  with_route(_ => {
    (id, keyed) = (ask(the_route), admin().with_header("idempotency-key", "once"))
    for _ in 0..2 { expect keyed.post("/tests/{id}/cancel", "").status() == 200 }
    expect prune_before(tomorrow()) == 1
    expect keyed.post("/tests/{id}/cancel", "").status() == 404
  })
}

test "a prune ignores its idempotency key, and a pruned test's key queues nothing" {
  with_route(_ => {
    plan = `{"route":["gw","ridge","mast","h1"],"bytes":5000000,"slow_below_kbps":5000}`
    asker = admin().with_header("idempotency-key", "a")
    first = asker.post("/tests", plan)
    cancel(first.text_at("id"))

    pruner = admin().with_header("idempotency-key", "b")
    for removed in [1, 0] {
      reply = pruner.post("/tests/prune", `{"before":"2027-03-02T00:00:00Z"}`)
      expect reply.int_at("removed") == removed
    }

    again = asker.post("/tests", plan)
    expect again.status() == 201 and again.text_at("status") == "waiting"
    expect again.body == first.body and count_of("/tests") == 0
  })
}

test "failed and expired tests go, and a silence that one of them began stays" {
  with_route(network => {
    ids = [ask(["gw", "ridge"]), ask(["mast", "h1"])]
    for _ in 0..5 {
      for radio in ["ridge", "gw"] { _ = ask_for_work(network.radio(radio)) }
      for pause in [2m, 130m] { jump_clock(pause) }
    }

    jump_clock(168h)
    expect ids.map(id => status_of(id)) == ["failed", "expired"]
    expect prune_before(now()) == 2 and count_of("/silent-radios") == 2
  })
}

test "tests go by when they were queued, though the clock was set back" {
  with_route(_ => {
    ids = ["06:20", "06:05", "06:30", "06:10"].map(time_of_day => {
      set_clock(at(time_of_day))
      id = ask(the_route)
      cancel(id)
      id
    })

    next = admin().get("/tests?limit=1").text_at("next")
    expect prune_before(at("06:15")) == 2
    expect ids.map(id => shown(id).status()) == [200, 404, 200, 404]
    expect admin().get("/tests?from={next}").int_at("items.size") == 2
  })
}

// ## Traces

test "a slow route stays until its trace has concluded" {
  with_route(network => {
    _ = ask(the_route)
    _ = network.measure("gw", "h1", slow)
    _ = network.measure("gw", "ridge", fast)
    expect prune_before(tomorrow()) == 0
    expect admin().get("/traces").text_at("items.0.trace.conclusion") == "tracing"

    _ = (network.measure("ridge", "mast", slow), network.measure("mast", "h1", fast))
    expect admin().get("/traces").text_at("items.0.trace.conclusion") == "slow_links_found"
    expect prune_before(tomorrow()) == 4
  })
}

test "a watch's slow latest test keeps its whole trace, until its next turn" {
  with_route(network => {
    _ = watch_home("h1", every_hours: 1)
    id = network.measure("gw", "h1", slow)
    measure_links(network)
    traced = shown(id)
    expect prune_before(tomorrow()) == 0 and shown(id).body == traced.body
    set_clock(at("07:00"))
    expect prune_before(tomorrow()) == 4 and count_of("/tests") == 1
  })
}

test "an old measurement stays until every trace that shares it has gone" {
  with_route(network => {
    culprit = ask(["ridge", "mast"])
    _ = network.measure("ridge", "mast", slow)
    routes = [("h1", "06:10"), ("h2", "06:20")].map(((home, time_of_day)) => {
      set_clock(at(time_of_day))
      _ = watch_home(home)
      expect admin().delete("/watches/{home}").status() == 204
      network.measure(home, "gw", slow)
    })

    for (end, peer) in [("gw", "ridge"), ("h1", "mast"), ("h2", "mast")] {
      _ = network.measure(end, peer, fast)
    }

    traced = shown(routes[1])
    expect traced.text_at("trace.suspects.0.test") == culprit
    expect prune_before(at("06:05")) == 0
    expect prune_before(at("06:15")) == 2 and shown(routes[1]).body == traced.body
    expect prune_before(at("06:25")) == 4 and shown(culprit).status() == 404
  })
}

test "narrower tests outlast their route, and still name it" {
  with_route(network => {
    id = ask(the_route)
    set_clock(at("06:10"))
    _ = network.measure("gw", "h1", slow)
    measure_links(network)
    expect prune_before(at("06:05")) == 1
    expect admin().get("/tests").body.count(`"route_test":"` + id) == 3
    expect count_of("/traces") == 0 and prune_before(tomorrow()) == 3
  })
}

test "a prune doesn't bring back the blame on a repaired link" {
  with_route(network => {
    _ = watch_home("h1")
    _ = network.measure("gw", "h1", slow)
    measure_links(network)
    set_clock(at("06:10"))
    _ = ask(["ridge", "mast"])
    _ = network.measure("ridge", "mast", fast)
    expect prune_before(tomorrow()) == 0

    _ = watch_home("h2")
    set_clock(at("06:20"))
    id = network.measure("gw", "h2", slow)
    expect count_of("/tests") == 6 + 3 and shown(id).json_at("trace").count(`"pending"`) == 3
    for (from, to, kbps) in [("gw", "ridge", fast), ("ridge", "mast", fast), ("mast", "h2", slow)] {
      _ = network.measure(from, to, kbps)
    }

    expect shown(id).int_at("trace.suspects.size") == 1
    expect shown(id).json_at("trace.suspects.0.link") == `["mast","h2"]`
    for home in ["h1", "h2"] { expect admin().delete("/watches/{home}").status() == 204 }
    expect prune_before(tomorrow()) == 9
  })
}

test "a link's last measurement stays with one that it replaced, though that was queued later" {
  with_route(network => {
    ids = [("06:20", slow), ("06:10", slow), ("06:05", fast)].map(((time_of_day, kbps)) => {
      set_clock(at(time_of_day))
      _ = ask(["ridge", "mast"])
      network.measure("ridge", "mast", kbps)
    })

    set_clock(at("06:25"))
    expect prune_before(at("06:15")) == 1 and shown(ids[1]).status() == 404
    _ = watch_home("h1")
    expect shown(network.measure("gw", "h1", slow)).json_at("trace").count(`"pending"`) == 3
    set_clock(at("06:00") + 100h)
    expect prune_before(at("06:15")) == 0 and prune_before(at("06:21")) == 2
  })
}

test "one prune removes a slow route, its old measurement, and the older test that replaced that" {
  with_route(network => {
    older = ask(["ridge", "mast"])
    network.break_off("ridge", "mast")
    _ = trace_by_old_measurement(network)
    set_clock(at("06:10"))
    expect network.measure("ridge", "mast", fast) == older
    expect prune_before(tomorrow()) == 5
  })
}

// ## Faults and races

fn ask_to_prune() -> Reply {
  admin().post("/tests/prune", `{"before":"2027-03-02T00:00:00Z"}`)
}

// Leaves a measurement, a later slow route that's judged by it, the route's two narrower tests,
// and two tests that are waiting. Returns the route's id.
fn trace_by_old_measurement(network: Network) -> Text {
  _ = ask(["ridge", "mast"])
  _ = network.measure("ridge", "mast", slow)
  _ = watch_home("h1")
  expect admin().delete("/watches/h1").status() == 204
  id = network.measure("gw", "h1", slow)
  for link in [["gw", "ridge"], ["mast", "h1"]] {
    _ = network.measure(link[0], link[1], fast)
    _ = ask(link)
  }

  id
}

test "whatever fails, a prune breaks no trace, can be repeated, and is final once it has replied" {
  set_time_limit(120s)
  with_route(network => {
    id = trace_by_old_measurement(network)
    traced = shown(id)
    first = simulate(() => ask_to_prune())
    power_loss()
    start([])
    left = count_of("/tests")
    if first.end is :status(200) { expect first.int_at("removed") == 4 and left == 2 }
    expect shown(id).status() == 404 or shown(id).body == traced.body
    expect prune_before(tomorrow()) == left - 2
    expect admin().get("/tests").body.count(`"waiting"`) == 2 and count_of("/tests") == 2
  })
}

// The simulated shortage leaves room for the administrator's small writes, and test/pruning.py
// goes on until those are refused too.
test "pruning works when memory is too short for a trace" {
  with_route(network => {
    cancel(ask(the_route))
    _ = ask(the_route)
    work = start_work(network.radio("gw"), network.radio("h1"))
    _ = report_work(network.radio("gw"), work, size, 20_000)
    runtime.simulate_memory_shortage(true)
    expect report_work(network.radio("h1"), work, size, 20_000).status() == 507
    expect prune_before(tomorrow()) == 1
  })
}

test "prunes of several batches that run together count each test once" {
  with_route(_ => {
    for n in 0..3 * batch_size {
      id = ask(the_route)
      if n % 3 > 0 { cancel(id) }
    }

    expect tasks.map_index(3, _ => prune_before(tomorrow())).sum() == 2 * batch_size
    expect count_of("/tests") == batch_size
  })
}

test "a measurement that's being pruned is either kept for a new trace, or not used by it" {
  with_route(network => {
    culprit = ask(["ridge", "mast"])
    _ = network.measure("ridge", "mast", slow)
    id = watch_home("h1").text_at("latest.id")
    work = start_work(network.radio("gw"), network.radio("h1"))
    _ = report_work(network.radio("gw"), work, size, 20_000)
    replies = simulate(only: [], () => tasks.map([true, false], is_radio => {
      if is_radio { report_work(network.radio("h1"), work, size, 20_000) } else { ask_to_prune() }
    }))

    expect replies[0].status() == 204
    is_kept = replies[1].int_at("removed") == 0
    expect shown(id).contains(culprit) == is_kept and (shown(culprit).status() == 200) == is_kept
    expect count_of("/tests") == 4
  })
}

test "a poll is answered while its test is canceled and pruned" {
  with_route(network => {
    id = ask(the_route)
    replies = simulate(only: [], () => tasks.map([true, false], is_radio => {
      if is_radio { return ask_for_work(network.radio("gw")) }
      cancel(id)
      ask_to_prune()
    }))

    expect replies[0].status() is 200 | 204 and replies[1].int_at("removed") == 1
  })
}
