import tasks
import server/saved_state
import server/scenarios { becomes_true, kill, move_clock, set_disk_fault, start, wait }
import ./scenes {
  accept_work, admin, ask_for_work, cancel, jump_clock, measure, new_line, new_radio, new_test,
  report_work, shown, silent_radios, start_work, status_of, used_today, with_server,
}

with scenarios

test "an offer lapses, and an acceptance isn't carried over to the next" {
  with_server(() => {
    [a, b] = new_line(["a", "b"], "36") else panic("two radios")
    id = new_test(["a", "b"])
    first = ask_for_work(a)
    _ = accept_work(a, first)
    jump_clock(1m)
    expect accept_work(b, first).text_at("error") == "attempt_over"
    expect shown(id).text_at("missed_attempts.0.reason") == "unaccepted"

    jump_clock(1m)
    expect accept_work(b, ask_for_work(b)).text_at("step") == "wait"
    expect accept_work(a, first).text_at("error") == "attempt_over"
    expect status_of(id) == "offered"
    expect used_today("a", "b") == 0
  })
}

test "reports on different attempts are never paired, and each attempt is charged" {
  with_server(() => {
    [a, b] = new_line(["a", "b"], "36") else panic("two radios")
    id = new_test(["a", "b"], 500)
    first = start_work(a, b)
    _ = report_work(a, first, 500, 10)
    wait(91s)
    expect shown(id).text_at("missed_attempts.0.reason") == "unreported"

    jump_clock(1m)
    second = start_work(a, b)
    expect report_work(b, first, 500, 10).text_at("error") == "attempt_over"
    expect report_work(b, second, 500, 20).status() == 204
    expect report_work(a, first, 500, 10).status() == 204  // This repeats what it had said.
    expect status_of(id) == "running"
    expect report_work(a, second, 500, 20).status() == 204
    expect shown(id).int_at("measurement.attempt") == 2
    expect used_today("a", "b") == 1000
  })
}

test "an unreported test keeps the air through a restart, until its time is up" {
  with_server(() => {
    [a, b, c] = new_line(["a", "b", "c"], "36") else panic("three radios")
    _ = new_test(["a", "b"])
    _ = new_test(["b", "c"])
    _ = start_work(a, b)
    kill()
    start([])
    wait(83s)
    expect ask_for_work(c).status() == 204
    expect becomes_true(15s, () => ask_for_work(c).status() == 200)
  })
}

test "a test fails after five attempts, with longer and longer pauses between them" {
  with_server(() => {
    [a, b] = new_line(["a", "b"], "36") else panic("two radios")
    id = new_test(["a", "b"])
    for pause in [1m, 5m, 25m, 125m] {
      expect ask_for_work(a).status() == 200
      jump_clock(1m)
      jump_clock(pause - 10s)
      for radio in [b, a] { expect ask_for_work(radio).status() == 204 }
      jump_clock(10s)
    }

    expect ask_for_work(a).int_at("attempt") == 5
    jump_clock(1m)
    expect status_of(id) == "failed"
  })
}

test "a test that nobody polls for expires after a week" {
  with_server(() => {
    _ = new_line(["a", "b"], "36")
    id = new_test(["a", "b"])
    jump_clock(167h)
    expect status_of(id) == "waiting"
    jump_clock(1h)
    expect status_of(id) == "expired"
  })
}

test "a dead radio holds up its peer for one offer, and gets its tests when it comes back" {
  with_server(() => {
    [barn, silo, mill, _] =
      new_line(["barn", "silo", "mill", "pond"], "36") else panic("four radios")
    to_mill = List.filled_by(10, _ => new_test(["silo", "mill"]))
    to_barn = new_test(["silo", "barn"])
    _ = accept_work(silo, ask_for_work(silo))
    wait(61s)
    expect silent_radios() == `["mill"]`
    expect ask_for_work(silo).text_at("test") == to_barn
    expect measure(silo, barn, 1000) == to_barn

    kill()
    start([])
    for _ in 0..60 {
      expect ask_for_work(silo).status() == 204
      jump_clock(3m)
    }

    for i, id in to_mill {
      result = shown(id)
      expect result.text_at("status") == "waiting"
      expect result.int_at("missed_attempts.size") == if i == 0 { 1 } else { 0 }
      if i == 0 {
        expect result.text_at("missed_attempts.0.reason") == "unaccepted"
      }
    }

    work = ask_for_work(mill)
    expect work.text_at("test") == to_mill[0] and work.int_at("attempt") == 2
    expect silent_radios() == "[]"
  })
}

test "when neither end accepts, both have to poll before the next offer" {
  with_server(() => {
    [barn, _, mill] = new_line(["barn", "silo", "mill"], "36") else panic("three radios")
    _ = new_test(["barn", "silo", "mill"])
    expect ask_for_work(barn).status() == 200
    wait(61s)
    expect silent_radios() == `["barn","mill"]`
    wait(1m)
    expect ask_for_work(barn).status() == 204 and silent_radios() == `["mill"]`
    expect ask_for_work(mill).int_at("attempt") == 2
  })
}

test "a silent relay holds nothing up" {
  with_server(() => {
    [barn, _, mill] = new_line(["barn", "silo", "mill"], "36") else panic("three radios")
    _ = new_test(["mill", "silo"])
    _ = accept_work(mill, ask_for_work(mill))
    wait(61s)
    across = new_test(["barn", "silo", "mill"])
    expect measure(barn, mill, 1000) == across and silent_radios() == `["silo"]`
  })
}

test "a canceled offer, an unreported run and an expiry make nobody silent" {
  with_server(() => {
    [a, b] = new_line(["a", "b"], "36") else panic("two radios")
    (first, second) = (new_test(["a", "b"]), new_test(["a", "b"]))
    expect ask_for_work(a).text_at("test") == first
    cancel(first)
    wait(61s)
    expect silent_radios() == "[]"
    _ = start_work(a, b)
    wait(91s)
    jump_clock(168h)
    expect status_of(second) == "expired" and silent_radios() == "[]"
  })
}

test "only a poll ends a silence, and a silent radio's test still expires" {
  with_server(() => {
    [a, b] = new_line(["a", "b"], "36") else panic("two radios")
    id = new_test(["a", "b"])
    work = ask_for_work(a)
    wait(61s)
    expect accept_work(b, work).status() == 409 and report_work(b, work, 1, 1).status() == 409
    _ = admin().post("/radios/b/token", "")
    expect ask_for_work(b).status() == 401
    jump_clock(168h)
    expect status_of(id) == "expired" and silent_radios() == `["a","b"]`

    // While nothing at all can be saved, a poll is refused, and doesn't seem to have worked.
    set_disk_fault(:full)
    expect ask_for_work(a).status() == 507
    set_disk_fault(:ok)
    expect ask_for_work(a).status() == 204 and silent_radios() == `["b"]`
  })
}

test "silent radios are listed by name in pages, and one that's removed isn't silent again" {
  with_server(() => {
    [silo, _] = new_line(["silo", "barn"], "36") else panic("two radios")
    id = new_test(["silo", "barn"])
    _ = ask_for_work(silo)
    wait(61s)
    first = admin().get("/silent-radios?limit=1")
    expect first.json_at("items") == `["barn"]`
    expect admin().get("/silent-radios?from={first.text_at("next")}").body == `{"items":["silo"]}`

    cancel(id)
    for path in ["/links/barn/silo", "/radios/barn"] { expect admin().delete(path).status() == 204 }
    _ = new_radio("barn")
    expect silent_radios() == `["silo"]`
  })
}

test "when both silent ends poll at once, both silences end and their test is offered" {
  with_server(() => {
    radios = new_line(["a", "b"], "36")
    id = new_test(["a", "b"])
    _ = ask_for_work(radios[0])
    wait(121s)
    _ = simulate(only: [], () => tasks.map(radios, radio => ask_for_work(radio)))
    expect silent_radios() == "[]" and status_of(id) == "offered"
  })
}

// A poll and the job that times runs out each choose their test before their change begins.
test "a test that has gone since it was chosen is neither offered nor timed out" {
  var state = State {}, tx = saved_state.fake_tx("a", Moment.epoch(), 0)
  offer(edit state, tx, "gone")
  time_out(edit state, edit tx, "gone")
  expect state.tests.size() == 0
}
