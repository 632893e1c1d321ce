import server/scenarios { checkpoint, move_clock }
import ./scenes {
  accept_work, admin, measure, ask_for_work, new_line, new_test, set_link, start_work, with_server,
}

with scenarios

fn used_today(link: Int) -> Int {
  admin().get("/links").int_at("items.{link}.used_today_bytes")
}

fn move_to_before_midnight(left: Duration) {
  move_clock(24h - Duration.from_ms(checkpoint().at % 24h.ms()) - left)
}

test "every link of a route is charged when the test starts, and for that day alone" {
  with_server(() => {
    [a, _, c, _] = new_line(["a", "b", "c", "d"], "36", allowance: 500) else panic("four radios")
    _ = new_test(["c", "b", "a"], 500)
    work = ask_for_work(a)
    _ = accept_work(a, work)
    expect used_today(0) == 0
    _ = accept_work(c, work)
    _ = accept_work(c, work)
    expect [used_today(0), used_today(1), used_today(2)] == [500, 500, 0]
    move_clock(24h)
    expect used_today(0) == 0
  })
}

test "an allowance can be cut to what today has used, and no lower" {
  with_server(() => {
    [a, b] = new_line(["a", "b"], "36") else panic("two radios")
    _ = new_test(["a", "b"], 500)
    _ = start_work(a, b)
    expect set_link("a", "b", "36", 499).text_at("error") == "allowance_used"
    expect set_link("a", "b", "36", 500).int_at("used_today_bytes") == 500
  })
}

test "a cut stops a test that's waiting or offered, and charges no link for it" {
  with_server(() => {
    [a, _, c] = new_line(["a", "b", "c"], "36") else panic("three radios")
    _ = new_test(["a", "b", "c"], 500)
    _ = set_link("b", "c", "36", 499)
    expect ask_for_work(a).status() == 204

    _ = set_link("b", "c", "36", 500)
    work = ask_for_work(a)
    _ = accept_work(a, work)
    _ = set_link("b", "c", "36", 499)
    expect accept_work(c, work).text_at("error") == "allowance_used"
    expect used_today(0) == 0
  })
}

test "no test is offered that could run past midnight" {
  with_server(() => {
    [a, _] = new_line(["a", "b"], "36") else panic("two radios")
    _ = new_test(["a", "b"])
    move_to_before_midnight(119s)
    expect ask_for_work(a).status() == 204
    move_clock(2m)
    expect ask_for_work(a).status() == 200
  })
}

test "a test that doesn't fit today waits for tomorrow, and both directions share the allowance" {
  with_server(() => {
    [a, b] = new_line(["a", "b"], "36", allowance: 1000) else panic("two radios")
    ids = [new_test(["a", "b"], 600), new_test(["b", "a"], 401), new_test(["b", "a"], 400)]
    expect measure(a, b, 100) == ids[0]
    expect measure(a, b, 100) == ids[2]
    expect ask_for_work(a).status() == 204 and used_today(0) == 1000
    move_clock(24h)
    expect measure(a, b, 100) == ids[1]

    // Setting the clock back doesn't bring back the day's allowance.
    move_clock(-24h)
    _ = new_test(["a", "b"], 1, slow_below: 8)
    expect ask_for_work(a).status() == 204
  })
}

test "removing a link and entering it again refunds nothing" {
  with_server(() => {
    [a, b] = new_line(["a", "b"], "36", allowance: 1000) else panic("two radios")
    _ = new_test(["a", "b"], 600)
    _ = measure(a, b, 100)
    expect admin().delete("/links/a/b").status() == 204
    expect set_link("b", "a", "36", 1000).int_at("used_today_bytes") == 600
  })
}
