// Offers, runs and pauses go by real time, as the radios do, though the server's clock may jump
// either way and the service may restart.

import random
import runtime
import server/scenarios {
  Reply, TestClient, becomes_true, checkpoint, kill, move_clock, set_disk_fault, start, wait,
}
import ./homes { Network, ask, size, with_route }
import ./scenes {
  accept_work, ask_for_work, new_line, new_test, now, report_work, shown, silent_radios, start_work,
  status_of, step_of, with_server,
}

with scenarios

fn real_ms() -> Int { checkpoint().since }

// ## A restart

test "an offer keeps its acceptance and the rest of its time through a restart" {
  with_route(network => {
    (gw, ridge) = (network.radio("gw"), network.radio("ridge"))
    _ = ask(["gw", "ridge"])
    _ = accept_work(gw, ask_for_work(gw))
    wait(20s)
    kill()
    start([])

    (waiting, offer) = (ask_for_work(gw), ask_for_work(ridge))
    expect waiting.text_at("step") == "wait" and offer.text_at("step") == "accept"
    for work in [waiting, offer] { expect 39_000 < work.int_at("ms_left") < 40_000 }
    expect offer.int_at("attempt") == 1 and accept_work(ridge, offer).text_at("step") == "run"
  })
}

test "a pause before a retry keeps the rest of its time through a restart" {
  with_route(network => {
    _ = ask(["gw", "ridge"])
    network.break_off("gw", "ridge")
    reported_at = now()
    wait(30s)
    kill()
    start([])

    wait(reported_at + 55s - now())
    expect ask_for_work(network.radio("gw")).status() == 204
    wait(reported_at + 61s - now())
    work = ask_for_work(network.radio("gw"))
    expect work.text_at("step") == "accept" and work.int_at("attempt") == 2
  })
}

// ## A full disk, and full memory

test "a run that can't be timed out while the disk is full is timed out afterward" {
  with_server(() => {
    [a, b] = new_line(["a", "b"], "36") else panic("two radios")
    id = new_test(["a", "b"])
    _ = start_work(a, b)
    set_disk_fault(:full)
    wait(100s)
    expect status_of(id) == "running"
    set_disk_fault(:ok)
    expect becomes_true(15s, () => status_of(id) == "waiting")
  })
}

fn start_and_kill() -> (TestClient, Text) {
  [a, b] = new_line(["a", "b"], "36") else panic("two radios")
  id = new_test(["a", "b"])
  _ = start_work(a, b)
  kill()
  (a, id)
}

test "a run goes on after a restart, though the disk is full" {
  with_server(() => {
    (radio, _) = start_and_kill()
    set_disk_fault(:full, optional: true)
    start([])
    expect ask_for_work(radio).text_at("step") == "run"
  })
}

test "the service starts with memory too short for its timers, and sets them once there's room" {
  with_server(() => {
    (radio, id) = start_and_kill()
    move_clock(-72h)
    runtime.simulate_memory_shortage(true)
    start([])
    expect ask_for_work(radio).status() == 204
    wait(10m)
    runtime.simulate_memory_shortage(false)
    expect becomes_true(5m, () => status_of(id) == "waiting")
  })
}

// ## A jump forward

test "a test keeps the air for 90 real seconds when the clock jumps forward" {
  jump = each(10m, 85s, 30s, 100h)
  with_server(() => {
    [barn, silo, mill, _] =
      new_line(["barn", "silo", "mill", "pond"], "36") else panic("four radios")

    (first, second) = (new_test(["barn", "silo"]), new_test(["mill", "pond"]))
    _ = start_work(barn, silo)
    wait(5s)
    move_clock(jump)
    for _ in 0..28 {
      wait(3s)
      expect ask_for_work(mill).status() == 204
    }

    wait(2s)
    expect ask_for_work(mill).text_at("test") == second
    expect shown(first).text_at("missed_attempts.0.reason") == "unreported"
  })
}

test "a run keeps the air when the clock jumps forward after a restart" {
  with_server(() => {
    [a, b, c] = new_line(["a", "b", "c"], "36") else panic("three radios")
    _ = (new_test(["a", "b"]), new_test(["b", "c"]))
    _ = start_work(a, b)
    wait(30s)
    kill()
    start([])
    move_clock(1h)
    wait(58s)
    expect ask_for_work(c).status() == 204
    wait(3s)
    expect ask_for_work(c).status() == 200
  })
}

test "both reports give up the air at once, though the run's timer has time left" {
  with_server(() => {
    [a, b, c] = new_line(["a", "b", "c"], "36") else panic("three radios")
    (_, second) = (new_test(["a", "b"]), new_test(["b", "c"]))
    work = start_work(a, b)
    move_clock(80s)
    for radio in [a, b] { expect report_work(radio, work, 1000, 1).status() == 204 }
    expect ask_for_work(c).text_at("test") == second
  })
}

// ## A clock that's set back

test "a clock that's set back gives a radio no longer to send" {
  with_server(() => {
    [a, b] = new_line(["a", "b"], "36") else panic("two radios")
    _ = new_test(["a", "b"])
    _ = start_work(a, b)
    move_clock(-1h)
    expect step_of(ask_for_work(a)) == "run 60"
    wait(50s)
    expect step_of(ask_for_work(a)) == "run 10"
    wait(10s)
    expect step_of(ask_for_work(a)) == "report 30"
  })
}

test "a radio that's told to run by a clock that was set back keeps the air once that's put right" {
  (is_poll, restarts) = (each(true, false), each(false, true))
  with_server(() => {
    [a, b, c] = new_line(["a", "b", "c"], "36") else panic("three radios")
    (_, second) = (new_test(["a", "b"]), new_test(["b", "c"]))
    work = start_work(a, b)
    wait(40s)
    move_clock(-1h)
    if restarts {
      kill()
      start([])
    }

    // A restart begins the run's count again.
    told = if is_poll { ask_for_work(a) } else { accept_work(a, work) }
    seconds = if restarts { 60 } else { 20 }
    expect told.text_at("step") == "run" and told.int_at("ms_left").ceil_div(1000) == seconds
    move_clock(1h)
    wait(1s * seconds + 29s)
    expect ask_for_work(c).status() == 204
    wait(2s)
    expect ask_for_work(c).text_at("test") == second
  })
}

// ## A clock that was ahead

const year = 8760h

// Starts a test from gw to ridge with the clock a year ahead, and queues one from ridge to mast.
// The clock is put right 5 s later, and gw reports. Returns the first's work, and when it started.
fn start_a_year_ahead(network: Network, restarts: Bool) -> (Reply, Int) {
  move_clock(year)
  _ = (ask(["gw", "ridge"]), ask(["ridge", "mast"]))
  work = start_work(network.radio("gw"), network.radio("ridge"))
  started = real_ms()
  wait(5s)
  move_clock(-year)
  expect report_work(network.radio("gw"), work, size, 2000).status() == 204
  if restarts {
    kill()
    start([])
  }

  (work, started)
}

test "a run from a clock that was ahead keeps the air for its own time, and then gives it up" {
  restarts = each(false, true)
  with_route(network => {
    (work, started) = start_a_year_ahead(network, restarts)
    (put_right, id) = (real_ms(), work.text_at("test"))
    var needs_air_until = started + 90_000
    while status_of(id) == "running" {
      expect real_ms() < put_right + 5m.ms()
      told = ask_for_work(network.radio("ridge"))
      if told.status() == 200 and told.text_at("step") == "run" {
        needs_air_until = max(needs_air_until, real_ms() + told.int_at("ms_left") + 30_000)
      }

      if ask_for_work(network.radio("mast")).status() == 200 { break }
      wait(3s)
    }

    expect real_ms() >= needs_air_until
    expect ask_for_work(network.radio("mast")).json_at("route") == `["ridge","mast"]`
    expect shown(id).int_at("missed_attempts.size") == 1
    expect shown(id).text_at("missed_attempts.0.reason") == "unreported"
  })
}

test "a run from a clock that was ahead still takes its reports" {
  (restarts, delay) = (each(false, true), each(60s, 89s))
  with_route(network => {
    (work, started) = start_a_year_ahead(network, restarts)
    wait(delay - 1ms * (real_ms() - started))
    expect report_work(network.radio("ridge"), work, size, 2000).status() == 204
    expect status_of(work.text_at("test")) == "measured"
  })
}

test "an offer from a clock that was ahead lapses" {
  with_route(network => {
    move_clock(72h)
    id = ask(["gw", "ridge"])
    expect ask_for_work(network.radio("gw")).text_at("step") == "accept"
    move_clock(-72h)
    expect becomes_true(5m, () => shown(id).int_at("missed_attempts.size") == 1)
    expect shown(id).text_at("missed_attempts.0.reason") == "unaccepted"
    expect silent_radios() == `["gw","ridge"]`
  })
}

test "a retry doesn't wait for a clock that was ahead" {
  jump = each(72h, 65s)
  with_route(network => {
    id = ask(["gw", "ridge"])
    expect ask_for_work(network.radio("gw")).text_at("step") == "accept"
    move_clock(jump)
    wait(5s)
    expect status_of(id) == "waiting"
    move_clock(-jump)
    wait(70s)
    expect ask_for_work(network.radio("ridge")).status() == 204
    expect ask_for_work(network.radio("gw")).int_at("attempt") == 2
  })
}

// ## Any jumps

// `needs_air_until` is in real time, and comes only from what the radio has done and been told.
data Rooftop { client: TestClient, offer: Reply? = none, needs_air_until: Int = 0 }

// Radios 0 and 1 are the ends of one link, and 2 and 3 of another that interferes with it.
fn hear(edit radios: List<Rooftop>, at: Int, work: Reply) {
  if work.status() != 200 { return }
  for other, radio in radios {
    if other / 2 != at / 2 { expect real_ms() >= radio.needs_air_until }
  }

  if work.text_at("step") == "run" {
    radios[at].needs_air_until = max(radios[at].needs_air_until, real_ms() + work.int_at("ms_left"))
  }
}

fn poll_and_accept(edit radios: List<Rooftop>, at: Int) {
  work = ask_for_work(radios[at].client)
  hear(edit radios, at, work)
  if work.status() != 200 or work.text_at("step") != "accept" { return }
  radios[at].offer = work
  accepted_at = real_ms()
  reply = accept_work(radios[at].client, work)
  if reply.status() == 200 and reply.text_at("step") == "run" {
    for end in [at, at ^ 1] { radios[end].needs_air_until = accepted_at + 90_000 }
  }

  hear(edit radios, at, reply)
}

const jumps = [20s, 45s, 70s, 10m, 3h]

test "however the clock jumps, no test is offered over one that still needs the air" (seed: u64) {
  set_time_limit(120s)
  with_server(() => {
    var rng = random.new(seed)
    var radios = new_line(["a", "b", "c", "d"], "36").map(client => Rooftop { client })
    for _ in 0..4 {
      for route in [["a", "b"], ["c", "d"]] { _ = new_test(route) }
    }

    for _ in 0..60 {
      at = rng.below(radios.size)
      match rng.below(10) {
        0 | 1 => move_clock(jumps[rng.below(jumps.size)])
        2 | 3 => move_clock(-jumps[rng.below(jumps.size)])
        4 | 5 => wait(10s * (1 + rng.below(5)))
        6 => if radios[at].offer is some(offer) {
          hear(edit radios, at, accept_work(radios[at].client, offer))
        }
        7 => if radios[at].offer is some(offer) {
          if report_work(radios[at].client, offer, 1, 1).status() == 204 {
            radios[at].needs_air_until = 0
          }
        }
        else => for i in 0..4 { poll_and_accept(edit radios, (at + i) % 4) }
      }
    }
  })
}

const set_backs = [5s, 20s, 50s, 70s, 10m, 72h, year]

// Lets 5 s pass at a time, until `is_over` says so. Meanwhile the clock is often set back, and the
// service may restart once. `is_over` is given the real time since this began or last restarted.
fn set_back_until(edit rng: random.Rng, is_over: fn(Duration) -> Bool) {
  var since = real_ms(), steps_to_restart = rng.below(30)
  while not is_over(1ms * (real_ms() - since)) {
    wait(5s)
    if rng.below(3) == 0 { move_clock(-set_backs[rng.below(set_backs.size)]) }
    if steps_to_restart == 0 {
      kill()
      start([])
      since = real_ms()
    }

    steps_to_restart -= 1
  }
}

test "however the clock is set back, no offer, run or pause outlasts its real time" (seed: u64) {
  set_time_limit(120s)
  with_server(() => {
    var rng = random.new(seed)
    [a, b] = new_line(["a", "b"], "36") else panic("two radios")
    id = new_test(["a", "b"])
    var work = ask_for_work(a)
    for missed, pause in [1m, 5m] {
      runs = rng.below(3) > 0
      if runs { _ = start_work(a, b) }
      began = real_ms()
      var needs_air_until = began + if runs { 90_000 } else { 60_000 }
      set_back_until(edit rng, waited => {
        if status_of(id) == "waiting" { return true }
        expect waited < 5m
        if runs and 80_000 <= real_ms() - began < 89_000 {
          expect report_work(b, work, 1, 1).status() == 204
        }

        told = ask_for_work(a)
        if told.status() == 200 and told.text_at("step") == "run" {
          needs_air_until = max(needs_air_until, real_ms() + told.int_at("ms_left") + 30_000)
        }

        false
      })

      expect real_ms() >= needs_air_until
      set_back_until(edit rng, waited => waited >= pause)
      _ = ask_for_work(b)
      work = ask_for_work(a)
      expect work.int_at("attempt") == missed + 2
    }
  })
}
