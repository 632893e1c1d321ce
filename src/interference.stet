// Which tests can't be on the air together.

import ./mesh { Mesh, Pair, pair }
import ./route { Route }

// Two routes clash if they share a radio, even as a relay, or if a link of one is on the same
// channel as a link of the other and within earshot of it.
pub spec fn clash(mesh: Mesh, a: Route, b: Route) -> Bool {
  (any radio in a { b.has(radio) }) or any i in 1..a.size {
    any j in 1..b.size { links_clash(mesh, a[i - 1], a[i], b[j - 1], b[j]) }
  }
}

// Receivers transmit too, if only to acknowledge, so either end of a link counts.
spec fn links_clash(mesh: Mesh, a1: Str, a2: Str, b1: Str, b2: Str) -> Bool {
  mesh.links.row(pair(a1, a2))?.channel == mesh.links.row(pair(b1, b2))?.channel
    and (hear(mesh, a1, b1) or hear(mesh, a1, b2) or hear(mesh, a2, b1) or hear(mesh, a2, b2))
}

spec fn hear(mesh: Mesh, a: Str, b: Str) -> Bool { mesh.earshot.row(pair(a, b)) is not none }

pub fn interfere(mesh: Mesh, a: Route, b: Route) -> Bool {
  claim result == clash(mesh, a, b)

  if a.any(radio => b.has(radio)) { return true }

  for i in 1..a.size {
    channel = mesh.channel_between(a[i - 1], a[i])
    for j in 1..b.size {
      if mesh.channel_between(b[j - 1], b[j]) != channel { continue }
      if hears_link(mesh, a[i - 1], b[j - 1], b[j]) or hears_link(mesh, a[i], b[j - 1], b[j]) {
        return true
      }
    }
  }

  false
}

fn hears_link(mesh: Mesh, radio: Str, one_end: Str, other_end: Str) -> Bool {
  mesh.earshot.has(pair(radio, one_end)) or mesh.earshot.has(pair(radio, other_end))
}

// It doesn't matter which of two tests starts first.
pub proof fn clashing_is_mutual(mesh: Mesh, a: Route, b: Route) {
  claim clash(mesh, a, b) == clash(mesh, b, a)
}

// `clash` relies on this of the map, and it's proved of every change. Linked radios are within
// earshot, and no pair is kept the wrong way round, where nothing would find it.
pub spec fn map_is_sound(mesh: Mesh) -> Bool {
  every radios: Pair {
    (mesh.links.row(radios) is none or mesh.earshot.row(radios) is not none)
      and (mesh.earshot.row(radios) is none or radios.0 <= radios.1)
  }
}

pub proof fn map_begins_sound() { claim map_is_sound(Mesh {}) }

// Tests on one channel at the two ends of a link clash, though nobody has entered any earshot.
pub proof fn linked_radios_clash(mesh: Mesh, a: Route, b: Route, i: Int, j: Int, x: Str, y: Str) {
  require map_is_sound(mesh), 1 <= i < a.size, 1 <= j < b.size
  require x == a[i - 1] or x == a[i], y == b[j - 1] or y == b[j]
  require mesh.links.row(pair(x, y)) is not none
  require mesh.channel_between(a[i - 1], a[i]) == mesh.channel_between(b[j - 1], b[j])

  claim clash(mesh, a, b)
}
