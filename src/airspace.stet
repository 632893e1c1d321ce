// A summary of what's on the air, for searching a long queue. Every poll that has a test waiting
// makes one, so it reads the earshot of just the radios that it's asked about, and each only once.
// This only guides the search: an offer and a start are still decided by `interference.interfere`.

import ./mesh { Mesh }
import ./route { Route }
import ./state { State }

pub type Airspace {
  used: Map<Text, List<Text>> = Map(),  // each busy radio, and the channels that it's using
  heard: Map<Text, Set<Text>> = Map(),  // each radio asked about, and the channels it hears in use
}

pub fn Airspace.of(state: State) -> Airspace {
  var air = Airspace {}
  for row in state.tests.all_with_key(it => it.holds_air, true) {
    air.occupy(state.mesh, row.value().plan.route)
  }

  air
}

fn Airspace.occupy(edit self, mesh: Mesh, route: Route) {
  for i in 1..route.size {
    channel = channel_of(mesh, route[i - 1], route[i])
    for end in route[i - 1..=i] { @used.get_or_insert(end, []).push(channel) }
  }
}

pub fn Airspace.is_clear_for(edit self, mesh: Mesh, route: Route) -> Bool {
  if route.any(radio => @used.has(radio)) { return false }
  for i in 1..route.size {
    channel = channel_of(mesh, route[i - 1], route[i])
    for end in route[i - 1..=i] {
      edit heard = @heard.get_or_insert_by(end, () => channels_heard_by(mesh, @used, end))
      if heard.has(channel) { return false }
    }
  }

  true
}

fn channels_heard_by(mesh: Mesh, used: Map<Text, List<Text>>, radio: Str) -> Set<Text> {
  var channels = Set<Text>()
  for (a, b) in mesh.earshot.all_with_key(it => it.radio, radio).keys() {
    if used.get(if a == radio { b } else { a }) is some(theirs) { channels.extend(theirs) }
  }

  channels
}

fn channel_of(mesh: Mesh, a: Str, b: Str) -> Text {
  mesh.channel_between(a, b) else panic("a link isn't removed while an open test crosses it")
}
