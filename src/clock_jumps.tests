// The server's clock may jump either way, while the radios go on in real time.

import random
import server/scenarios { Reply, TestClient, checkpoint, becomes_true, move_clock, wait }
import ./scenes {
  accept_work, admin, ask_for_work, new_line, new_test, report_work, start_work, with_server,
}

with scenarios

test "a test keeps the air for 90 real seconds when the clock jumps forward" {
  jump = each(10m, 85s, 30s, 100h)
  with_server(() => {
    [barn, silo, mill, _] =
      new_line(["barn", "silo", "mill", "pond"], "36") else panic("four radios")

    (first, second) = (new_test(["barn", "silo"]), new_test(["mill", "pond"]))
    _ = start_work(barn, silo)
    wait(5s)
    move_clock(jump)
    for _ in 0..28 {
      wait(3s)
      expect ask_for_work(mill).status() == 204
    }

    wait(2s)
    expect ask_for_work(mill).text_at("test") == second
    expect admin().get("/tests/{first}").text_at("missed_attempts.0.reason") == "unreported"
  })
}

fn real_ms() -> Int { checkpoint().since }

// `needs_air_until` is in real time, and comes only from what the radio has done and been told.
data Rooftop { client: TestClient, offer: Reply? = none, needs_air_until: Int = 0 }

// Radios 0 and 1 are the ends of one link, and 2 and 3 of another that interferes with it.
fn hear(edit radios: List<Rooftop>, at: Int, work: Reply) {
  if work.status() != 200 { return }
  for other, radio in radios {
    if other / 2 != at / 2 { expect real_ms() >= radio.needs_air_until }
  }

  if work.text_at("step") == "run" {
    radios[at].needs_air_until = max(radios[at].needs_air_until, real_ms() + work.int_at("ms_left"))
  }
}

fn poll_and_accept(edit radios: List<Rooftop>, at: Int) {
  work = ask_for_work(radios[at].client)
  hear(edit radios, at, work)
  if work.status() != 200 or work.text_at("step") != "accept" { return }
  radios[at].offer = work
  accepted_at = real_ms()
  reply = accept_work(radios[at].client, work)
  if reply.status() == 200 and reply.text_at("step") == "run" {
    for end in [at, at ^ 1] { radios[end].needs_air_until = accepted_at + 90_000 }
  }

  hear(edit radios, at, reply)
}

const jumps = [20s, 45s, 70s, 10m, 3h]

test "however the clock jumps, no test is offered over one that still needs the air" (seed: u64) {
  set_time_limit(120s)
  with_server(() => {
    var rng = random.new(seed)
    var radios = new_line(["a", "b", "c", "d"], "36").map(client => Rooftop { client })
    for _ in 0..4 {
      for route in [["a", "b"], ["c", "d"]] { _ = new_test(route) }
    }

    for _ in 0..60 {
      at = rng.below(radios.size)
      match rng.below(10) {
        0 | 1 => move_clock(jumps[rng.below(jumps.size)])
        2 | 3 => move_clock(-jumps[rng.below(jumps.size)])
        4 | 5 => wait(10s * (1 + rng.below(5)))
        6 => if radios[at].offer is some(offer) {
          hear(edit radios, at, accept_work(radios[at].client, offer))
        }
        7 => if radios[at].offer is some(offer) {
          if report_work(radios[at].client, offer, 1, 1).status() == 204 {
            radios[at].needs_air_until = 0
          }
        }
        else => for i in 0..4 { poll_and_accept(edit radios, (at + i) % 4) }
      }
    }
  })
}
