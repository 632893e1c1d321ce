// A network that many scenes share: gw, ridge and mast in a line, and the homes h1 to h8 behind the
// mast. Each scene begins at 06:00.

import json
import time
import server/scenarios { Reply, TestClient, move_clock, start }
import ./main
import ./scenes {
  admin, admin_token, measure, new_channel, new_line, new_radio, new_test, now, run_attempt,
  set_link,
}

pub const allowance = 50_000_000
pub const size = 5_000_000
pub const threshold = 5000
pub const fast = 20_000  // kbit/s, which takes 2,000 ms
pub const slow = 2000
pub const the_route: [Str; 4] = ["gw", "ridge", "mast", "h1"]

pub data Network { radios: Map<Text, TestClient> }

// A time of the scene's first day, such as "06:20".
pub fn at(time_of_day: Str) -> Moment {
  time.parse("2027-03-01T{time_of_day}:00Z") else panic("a time of day")
}

// Every link is on one channel.
pub fn with_homes(scene: fn(Network)) {
  scenarios.run(main.main, autostart: false, () => {
    move_clock(at("06:00") - now())
    start(["ADMIN_TOKEN={admin_token}"])
    trunk = ["gw", "ridge", "mast"]
    var radios = Map<Text, TestClient>()
    for i, radio in new_line(trunk, "36", allowance) { radios[trunk[i]] = radio }
    for n in 1..=8 {
      radios["h{n}"] = new_radio("h{n}")
      expect set_link("mast", "h{n}", "36", allowance).status() == 200
    }

    scene(Network { radios })
  })
}

// As `with_homes`, but each link of `the_route` has a channel of its own.
pub fn with_route(scene: fn(Network)) {
  with_homes(network => {
    for (from, to, channel) in [("ridge", "mast", "40"), ("mast", "h1", "44")] {
      new_channel(channel)
      expect set_link(from, to, channel, allowance).status() == 200
    }

    scene(network)
  })
}

pub fn ask(route: [Str]) -> Text { new_test(route, size, threshold) }

// Runs the next test of two radios to its end, at this speed, and returns its id.
pub fn Network.measure(self, first: Str, second: Str, kbps: Int) -> Text {
  measure(@radio(first), @radio(second), kbps)
}

// Both ends report one quick packet, so the attempt is missed as `incomplete`.
pub fn Network.break_off(self, first: Str, second: Str) {
  _ = run_attempt(@radio(first), @radio(second), _ => [(1460, 1); 2])
}

pub fn Network.radio(self, name: Str) -> TestClient { @radios.get(name) else panic("a radio") }

pub fn watch_body(name: Str, route: [Str], every_hours: Int = 24, bytes: Int = size) -> Text {
  names: List<Text> = route.map(radio => copy radio)
  json.object()
    .put("name", name)
    .put("route", names)
    .put("bytes", bytes)
    .put("slow_below_kbps", threshold)
    .put("every_hours", every_hours)
    .finish()
}

// The watch has its home's name, and runs from gw to that home.
pub fn watch_home(home: Str, every_hours: Int = 24, bytes: Int = size) -> Reply {
  admin().post("/watches", watch_body(home, ["gw", "ridge", "mast", home], every_hours, bytes))
}
