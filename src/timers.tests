import error

test "the attempt is over if its test has gone since the radio's work was read" {
  var state = State {}
  expect extend(edit state, "gone", 1, Clock.monotonic() + 90s) fails error.Error {
    status: 409,
    ..,
  }
}
