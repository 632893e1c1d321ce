import tasks
import time
import server/scenarios { anonymous, becomes_true, kill, move_clock, set_disk_fault, start, wait }
import ./homes { at, fast, slow, watch_home, with_homes }
import ./scenes { admin, cancel, count_of, now, set_clock, set_link, shown, status_of }

with scenarios

// The number of watch h1's tests, its skipped turns, and the time of day of its next turn.
fn turns() -> (Int, Int, Text) {
  watch = admin().get("/watches/h1")
  (count_of("/watches/h1/tests"), watch.int_at("skipped"), copy watch.text_at("next_at")[11..16])
}

fn next_at() -> Moment {
  time.parse(admin().get("/watches/h1").text_at("next_at")) else panic("a time")
}

fn stop_until(moment: Moment) {
  kill()
  move_clock(moment - now())
  start([])
  wait(3s)
}

test "a watch queues a test at its turn" {
  with_homes(network => {
    _ = watch_home("h1", every_hours: 6)
    first_turn = next_at()
    set_clock(at("06:20"))
    first = network.measure("gw", "h1", fast)
    set_clock(at("11:59"))
    expect turns() == (1, 0, "12:00")

    wait(first_turn - 1s - now())
    expect turns() == (1, 0, "12:00")
    wait(3s)
    expect turns() == (2, 0, "18:00") and next_at() == first_turn + 6h

    newest = admin().get("/watches/h1/tests?limit=1")
    expect newest.text_at("items.0.status") == "waiting" and newest.text_at("items.0.watch") == "h1"
    expect newest.json_at("items.0") == admin().get("/watches/h1").json_at("latest")
    expect admin().get("/watches/h1/tests?from={newest.text_at("next")}").text_at("items.0.id")
      == first
  })
}

test "turns are skipped behind an unfinished test and during a stop, and none is repeated" {
  is_jump = each(false, true)
  with_homes(network => {
    _ = watch_home("h1", every_hours: 1)
    first_turn = next_at()
    if is_jump { set_clock(at("09:30")) } else { wait(at("09:30") - now(), jumps: 10) }
    expect turns() == (1, 3, "10:00")

    _ = network.measure("gw", "h1", fast)
    set_clock(at("09:40"))
    stop_until(at("13:20"))
    expect turns() == (2, 6, "14:00") and next_at() == first_turn + 7h

    _ = network.measure("gw", "h1", fast)
    for time_of_day in ["12:30", "13:01", "13:30"] {
      set_clock(at(time_of_day))
      expect turns() == (2, 6, "14:00")
    }

    set_clock(at("14:00"))
    expect turns() == (3, 6, "15:00")
  })
}

test "a turn is skipped if its test would be refused, and the watch still holds its link" {
  with_homes(_ => {
    id = watch_home("h1", every_hours: 1).text_at("latest.id")
    cancel(id)
    expect admin().delete("/links/mast/h1").text_at("error") == "in_use"
    expect set_link("mast", "h1", "36", 4_000_000).status() == 200
    set_clock(at("07:01"))
    expect turns() == (1, 1, "08:00")

    expect admin().delete("/watches/h1").status() == 204
    expect admin().get("/watches/h1").status() == 404
    expect shown(id).text_at("watch") == "h1"
    expect admin().delete("/links/mast/h1").status() == 204
    set_clock(at("08:01"))
    expect count_of("/tests") == 1
  })
}

test "an unfinished trace skips no turn, and the new test joins the back of the queue" {
  with_homes(network => {
    _ = watch_home("h1", every_hours: 1)
    traced = network.measure("gw", "h1", slow)
    set_clock(at("07:00"))
    expect turns() == (2, 0, "08:00")
    expect shown(traced).text_at("trace.conclusion") == "tracing"
    expect admin().get("/tests").text_at("items.0.watch") == "h1"
  })
}

test "a test that expired during a stop skips no turn" {
  with_homes(_ => {
    id = watch_home("h1", every_hours: 168).text_at("latest.id")
    simulate(only: [], () => stop_until(at("06:00") + 169h))

    // The simulation can hold the start up for longer than that waits.
    expect becomes_true(10s, () => anonymous().get("/healthz").end is :status(200))
    wait(3s)
    expect turns() == (2, 0, "06:00") and status_of(id) == "expired"
  })
}

test "a turn that can't be saved while the disk is full is taken afterward" {
  with_homes(_ => {
    cancel(watch_home("h1", every_hours: 1).text_at("latest.id"))
    set_disk_fault(:full)
    set_clock(at("07:00"))
    expect turns() == (1, 0, "07:00")
    set_disk_fault(:ok)
    expect becomes_true(65s, () => turns() == (2, 0, "08:00"))
  })
}

test "whatever fails during a turn, it queues just one test" {
  set_time_limit(120s)
  with_homes(_ => {
    cancel(watch_home("h1", every_hours: 1).text_at("latest.id"))
    simulate(() => set_clock(at("07:00")))
    expect becomes_true(65s, () => turns() == (2, 0, "08:00"))
    expect count_of("/tests") == 2
  })
}

test "a watch that's deleted and made again during its turn keeps only its own test" {
  with_homes(_ => {
    for home in ["h1", "h2"] {
      cancel(watch_home(home, every_hours: 1).text_at("latest.id"))
    }

    set_clock(at("06:59") + 50s)
    until_turn = next_at() - now()
    _ = simulate(only: [], () => tasks.map([-2ms, 0ms, 2ms], offset => {
      wait(until_turn + offset)
      _ = admin().delete("/watches/h1")
      _ = watch_home("h1", every_hours: 2)
    }))

    wait(3s)
    expect count_of("/watches/h1/tests") == 1 and count_of("/watches/h2/tests") == 2
    expect admin().get("/watches/h1").int_at("skipped") == 0
  })
}
