import ./mesh { Link, Name }

// Two lines, a1-a2-a3 and b1-b2, that can't hear each other. Link a1-a2 is on channel "red", and
// link a2-a3 is on "blue".
fn two_lines(b_channel: Name) -> Mesh {
  var mesh = Mesh {}
  names: List<Name> = ["a1", "a2", "a3", "b1", "b2"]
  for name in names { mesh.add_radio(name, token_hash: name) }
  channels: List<Name> = ["red", "blue", "green"]
  for name in channels { mesh.add_channel(name) }
  mesh.put_link(pair("a1", "a2"), Link { channel: "red", daily_allowance_bytes: 1 })
  mesh.put_link(pair("a2", "a3"), Link { channel: "blue", daily_allowance_bytes: 1 })
  mesh.put_link(pair("b1", "b2"), Link { channel: b_channel, daily_allowance_bytes: 1 })
  mesh
}

test "tests that share a radio interfere, even on different channels" {
  mesh = two_lines("green")
  expect interfere(mesh, ["a1", "a2"], ["a2", "a3"])
  expect interfere(mesh, ["a1", "a2"], ["a2", "a1"])
}

test "a channel can be used twice out of earshot" {
  expect not interfere(two_lines("red"), ["a1", "a2", "a3"], ["b1", "b2"])
}

test "within earshot, only the channels that the hearing radio is using matter" {
  (radio, channel, expected) = each<(Name, Name, Bool)>(
    ("a1", "red", true),
    ("a1", "blue", false),
    ("a2", "red", true),
    ("a2", "blue", true),
    ("a2", "green", false),
    ("a3", "red", false),
    ("a3", "blue", true),
  )

  var mesh = two_lines(channel)
  mesh.add_earshot(pair(radio, each("b1", "b2")))
  expect interfere(mesh, ["a1", "a2", "a3"], ["b1", "b2"]) == expected
  expect interfere(mesh, ["b2", "b1"], ["a3", "a2", "a1"]) == expected
}
