import tasks
import server/scenarios { wait }
import ./scenes {
  accept_work, admin, ask_for_work, cancel, new_line, new_test, report_work, set_link, shown,
  start_work, status_of, with_server,
}

with scenarios

test "a test starts only when both ends have accepted" {
  with_server(() => {
    [barn, silo, mill] = new_line(["barn", "silo", "mill"], "36") else panic("three radios")
    expect ask_for_work(barn).status() == 204
    id = new_test(["barn", "silo", "mill"])
    expect ask_for_work(silo).status() == 204

    work = ask_for_work(mill)
    expect work.text_at("role") == "receiver" and work.text_at("peer") == "barn"
    expect work.text_at("step") == "accept"
    expect accept_work(mill, work).text_at("step") == "wait"
    expect accept_work(mill, work).text_at("step") == "wait"
    expect accept_work(silo, work).status() == 404
    expect accept_work(admin(), work).status() == 403
    expect status_of(id) == "offered"

    expect ask_for_work(barn).text_at("role") == "sender"
    expect accept_work(barn, work).text_at("step") == "run"
    expect status_of(id) == "running"

    wait(10s)
    again = accept_work(mill, work)
    expect again.text_at("step") == "run" and 49_000 < again.int_at("ms_left") <= 50_000
  })
}

test "a test waits for a relay that's in use, and a younger one may pass it" {
  with_server(() => {
    [a, _, c, _, e] = new_line(["a", "b", "c", "d", "e"], "36") else panic("five radios")
    [x, _] = new_line(["x", "y"], "40") else panic("two radios")
    expect set_link("x", "b", "40").status() == 200
    _ = new_test(["a", "b", "c"])
    _ = start_work(a, c)
    blocked = new_test(["x", "b"])
    free = new_test(["x", "y"])
    expect ask_for_work(x).text_at("test") == free
    expect status_of(blocked) == "waiting"

    // Radio d is linked to c, so it's within earshot, and it's on the same channel.
    _ = new_test(["e", "d"])
    expect ask_for_work(e).status() == 204
  })
}

test "an offer can't start once the map shows that a running test would interfere" {
  with_server(() => {
    [a, b] = new_line(["a", "b"], "36") else panic("two radios")
    [x, y] = new_line(["x", "y"], "36") else panic("two radios")
    _ = new_test(["a", "b"])
    second = new_test(["x", "y"])
    work = ask_for_work(x)
    _ = accept_work(x, work)
    expect start_work(a, b).text_at("step") == "run"
    expect admin().put("/earshot/b/y", "").status() == 204
    expect accept_work(y, work).text_at("error") == "air_busy"
    expect status_of(second) == "offered"
  })
}

test "an offer can be canceled, and a running test can't" {
  with_server(() => {
    [a, b] = new_line(["a", "b"], "36") else panic("two radios")
    (first, second) = (new_test(["a", "b"]), new_test(["a", "b"]))
    work = ask_for_work(a)
    cancel(first)
    expect accept_work(a, work).text_at("error") == "attempt_over"
    _ = start_work(a, b)
    expect admin().post("/tests/{second}/cancel", "").text_at("error") == "running"
  })
}

test "when radios within earshot all poll and accept at once, one test runs" {
  with_server(() => {
    radios = new_line(["a", "b", "c", "d"], "36")
    ids = [new_test(["a", "b"]), new_test(["c", "d"]), new_test(["b", "c"])]
    _ = simulate(only: [], () => tasks.map(radios, radio => {
      for _ in 0..2 {
        work = ask_for_work(radio)
        if work.status() == 200 { expect accept_work(radio, work).status() == 200 }
        wait(1s)
      }
    }))

    expect ids.map(id => status_of(id)).sorted() == ["running", "waiting", "waiting"]
  })
}

test "a test counts, and gives up the air, only when both ends have reported" {
  with_server(() => {
    [a, b, c] = new_line(["a", "b", "c"], "36") else panic("three radios")
    id = new_test(["a", "b", "c"])
    next = new_test(["b", "c"])
    offer = ask_for_work(a)
    expect report_work(a, offer, 1_000_000, 2000).text_at("error") == "attempt_over"

    work = start_work(a, c)
    expect report_work(b, work, 1_000_000, 2000).status() == 404
    expect report_work(a, work, 1_000_001, 2000).text_at("error") == "too_large"
    expect report_work(a, work, 1_000_000, 0).status() == 400
    expect report_work(a, work, 1_000_000, 2000).status() == 204
    expect report_work(a, work, 1_000_000, 2000).status() == 204
    expect report_work(a, work, 1_000_000, 1000).text_at("error") == "already_reported"
    expect ask_for_work(a).text_at("step") == "wait"
    expect status_of(id) == "running" and ask_for_work(b).status() == 204

    wait(61s)
    expect ask_for_work(c).text_at("step") == "report"
    expect report_work(c, work, 900_000, 1500).status() == 204
    expect report_work(c, work, 900_000, 1500).status() == 204
    result = shown(id)
    expect result.text_at("status") == "measured" and result.int_at("measurement.kbps") == 3600
    expect admin().post("/tests/{id}/cancel", "").text_at("error") == "ended"
    expect ask_for_work(b).text_at("test") == next
  })
}

test "reports that can't both be true don't count, and the test is run again" {
  with_server(() => {
    [a, b] = new_line(["a", "b"], "36") else panic("two radios")
    id = new_test(["a", "b"])
    first = start_work(a, b)
    _ = report_work(a, first, 10, 1000)
    _ = report_work(b, first, 11, 1000)
    expect shown(id).text_at("missed_attempts.0.reason") == "mismatched"
    expect ask_for_work(a).status() == 204
    wait(1m)
    expect ask_for_work(a).int_at("attempt") == 2
    expect accept_work(a, first).text_at("error") == "attempt_over"
  })
}

test "a report of a longer time than any attempt lasts is refused, and may be made again" {
  with_server(() => {
    [barn, silo] = new_line(["barn", "silo"], "36") else panic("two radios")
    for (ms, kbps, is_slow) in [(1000, 40_000, "false"), (90_000, 444, "true")] {
      id = new_test(["barn", "silo"], 5_000_000, slow_below: 2000)
      work = start_work(barn, silo)
      for radio in [barn, silo] {
        before = shown(id)
        expect report_work(radio, work, 5_000_000, 90_001).status() == 400
        expect shown(id).body == before.body
        expect report_work(radio, work, 5_000_000, ms).status() == 204
      }

      result = shown(id)
      expect result.int_at("measurement.attempt") == 1 and result.int_at("measurement.kbps") == kbps
      expect result.json_at("measurement.is_slow") == is_slow
    }
  })
}
