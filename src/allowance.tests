import server/scenarios { checkpoint, move_clock, wait }
import ./homes { Network, ask, at, fast, size, slow, threshold, watch_home, with_route }
import ./scenes {
  accept_work, admin, ask_for_work, measure, new_line, new_test, set_clock, set_link, shown,
  start_work, status_of, used_today, with_server,
}

with scenarios

fn move_to_before_midnight(left: Duration) {
  move_clock(24h - Duration.from_ms(checkpoint().at % 24h.ms()) - left)
}

test "every link of a route is charged when the test starts, and for that day alone" {
  with_server(() => {
    [a, _, c, _] = new_line(["a", "b", "c", "d"], "36", allowance: 500) else panic("four radios")
    _ = new_test(["c", "b", "a"], 500)
    work = ask_for_work(a)
    _ = accept_work(a, work)
    expect used_today("a", "b") == 0
    _ = accept_work(c, work)
    _ = accept_work(c, work)
    expect [used_today("a", "b"), used_today("b", "c"), used_today("c", "d")] == [500, 500, 0]
    move_clock(24h)
    expect used_today("a", "b") == 0
  })
}

test "an allowance can be cut to what today has used, and no lower" {
  with_server(() => {
    [a, b] = new_line(["a", "b"], "36") else panic("two radios")
    _ = new_test(["a", "b"], 500)
    _ = start_work(a, b)
    expect set_link("a", "b", "36", 499).text_at("error") == "allowance_used"
    expect set_link("a", "b", "36", 500).int_at("used_today_bytes") == 500
  })
}

test "a cut stops a test that's waiting or offered, and charges no link for it" {
  with_server(() => {
    [a, _, c] = new_line(["a", "b", "c"], "36") else panic("three radios")
    _ = new_test(["a", "b", "c"], 500)
    _ = set_link("b", "c", "36", 499)
    expect ask_for_work(a).status() == 204

    _ = set_link("b", "c", "36", 500)
    work = ask_for_work(a)
    _ = accept_work(a, work)
    _ = set_link("b", "c", "36", 499)
    expect accept_work(c, work).text_at("error") == "allowance_used"
    expect used_today("a", "b") == 0
  })
}

test "no test is offered that could run past midnight" {
  with_server(() => {
    [a, _] = new_line(["a", "b"], "36") else panic("two radios")
    _ = new_test(["a", "b"])
    move_to_before_midnight(119s)
    expect ask_for_work(a).status() == 204
    move_clock(2m)
    expect ask_for_work(a).status() == 200
  })
}

test "a test that doesn't fit today waits for tomorrow, and both directions share the allowance" {
  with_server(() => {
    [a, b] = new_line(["a", "b"], "36", allowance: 1000) else panic("two radios")
    ids = [new_test(["a", "b"], 600), new_test(["b", "a"], 401), new_test(["b", "a"], 400)]
    expect measure(a, b, 100) == ids[0]
    expect measure(a, b, 100) == ids[2]
    expect ask_for_work(a).status() == 204 and used_today("a", "b") == 1000
    move_clock(24h)
    expect measure(a, b, 100) == ids[1]

    // Setting the clock back doesn't bring back the day's allowance.
    move_clock(-24h)
    _ = new_test(["a", "b"], 1, slow_below: 8)
    expect ask_for_work(a).status() == 204
  })
}

test "removing a link and entering it again refunds nothing" {
  with_server(() => {
    [a, b] = new_line(["a", "b"], "36", allowance: 1000) else panic("two radios")
    _ = new_test(["a", "b"], 600)
    _ = measure(a, b, 100)
    expect admin().delete("/links/a/b").status() == 204
    expect set_link("b", "a", "36", 1000).int_at("used_today_bytes") == 600
  })
}

// ## Room for traces

const home_names: [Str; 8] = ["h1", "h2", "h3", "h4", "h5", "h6", "h7", "h8"]

// Queues a test from gw to each home, with room for just those eight on ridge to mast, and finds
// the first seven slow. Returns their ids.
fn find_seven_slow(network: Network, is_watched: Bool) -> List<Text> {
  expect set_link("ridge", "mast", "40", 8 * size).status() == 200
  ids = home_names.map(home => {
    if not is_watched { return ask(["gw", "ridge", "mast", home]) }
    watch_home(home, every_hours: 1).text_at("latest.id")
  })

  for i in 0..7 { expect network.measure("gw", home_names[i], slow) == ids[i] }
  ids
}

test "watches leave room for the test that their traces are waiting for" {
  with_route(network => {
    ids = find_seven_slow(network, is_watched: true)
    expect ask_for_work(network.radio("gw")).json_at("route") == `["gw","ridge"]`
    _ = network.measure("gw", "ridge", fast)
    for radio in ["gw", "h8"] { expect ask_for_work(network.radio(radio)).status() == 204 }
    _ = network.measure("ridge", "mast", slow)
    for home in home_names[..7] { _ = network.measure(home, "mast", fast) }
    for id in ids[..7] {
      expect shown(id).text_at("trace.conclusion") == "slow_links_found"
    }

    expect used_today("ridge", "mast") == 40_000_000

    expect status_of(ids[7]) == "waiting" and shown(ids[7]).int_at("missed_attempts.size") == 0
    expect ask_for_work(network.radio("gw")).status() == 204
    set_clock(at("00:00") + 24h)
    expect ask_for_work(network.radio("gw")).text_at("test") == ids[7]
  })
}

test "a route that isn't a watch's leaves no room" {
  with_route(network => {
    ids = find_seven_slow(network, is_watched: false)
    expect ask_for_work(network.radio("gw")).text_at("test") == ids[7]
  })
}

test "a test that's queued after a watch's route is offered doesn't stop it from starting" {
  with_route(network => {
    expect set_link("ridge", "mast", "40", 9_999_999).status() == 200
    route = watch_home("h1").text_at("latest.id")
    expect ask_for_work(network.radio("gw")).text_at("test") == route
    link = ask(["ridge", "mast"])
    expect network.measure("gw", "h1", fast) == route and status_of(route) == "measured"
    expect ask_for_work(network.radio("ridge")).status() == 204 and status_of(link) == "waiting"
  })
}

type Rival = matching | retrying | silent | week_old | reversed | larger | stricter

test "a watch's route gives way only to a matching test that's under a week old" {
  rival = each(Rival.all)
  with_route(network => {
    (ridge, mast) = (network.radio("ridge"), network.radio("mast"))
    _ = new_test(
      if rival is :reversed { ["mast", "ridge"] } else { ["ridge", "mast"] },
      if rival is :larger { size + 1 } else { size },
      if rival is :stricter { threshold + 1 } else { threshold },
    )

    if rival is :retrying | :silent {
      for end in [ridge, mast] { expect ask_for_work(end).status() == 200 }
      wait(61s)
    }

    if rival is :retrying {
      for end in [ridge, mast] { expect ask_for_work(end).status() == 204 }
    }

    expect set_link("ridge", "mast", "40", 2 * size - 1).status() == 200
    if rival is :week_old { set_clock(at("06:00") + 167h) }
    _ = watch_home("h1")
    if rival is :week_old { move_clock(61m) }
    is_held = rival is :matching | :retrying | :silent
    expect ask_for_work(network.radio("gw")).status() == if is_held { 204 } else { 200 }
    expect set_link("ridge", "mast", "40", 2 * size).status() == 200
    expect ask_for_work(network.radio("gw")).status() == 200
  })
}
