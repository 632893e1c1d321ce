// A summary of what's on the air, for searching a long queue. Comparing each waiting test with each
// one on the air took over half a minute when both were full. This only guides the search: an offer
// and a start are still decided by `interference.interfere`.

import ./mesh { Mesh }
import ./route { Route }
import ./state { State }

pub type Airspace {
  busy_radios: Set<Text> = Set(),
  noisy: Set<(Text, Text)> = Set(),  // a radio, and a channel on which it can hear a test
}

pub fn Airspace.of(state: State) -> Airspace {
  var air = Airspace {}
  for row in state.tests.all_with_key(it => it.holds_air, true) {
    air.occupy(state.mesh, row.value().plan.route)
  }

  air
}

fn Airspace.occupy(edit self, mesh: Mesh, route: Route) {
  for radio in route { @busy_radios.add(radio) }
  for i in 1..route.size {
    channel = channel_of(mesh, route[i - 1], route[i])
    for end in route[i - 1..=i] {
      for (a, b) in mesh.earshot.all_with_key(it => it.radio, end).keys() {
        @noisy.add((if a == end { b } else { a }, channel))
      }
    }
  }
}

pub fn Airspace.is_clear_for(self, mesh: Mesh, route: Route) -> Bool {
  if route.any(radio => @busy_radios.has(radio)) { return false }
  for i in 1..route.size {
    channel = channel_of(mesh, route[i - 1], route[i])
    if route[i - 1..=i].any(end => @noisy.has((end, channel))) { return false }
  }

  true
}

fn channel_of(mesh: Mesh, a: Str, b: Str) -> Text {
  mesh.channel_between(a, b) else panic("a link isn't removed while an open test crosses it")
}
