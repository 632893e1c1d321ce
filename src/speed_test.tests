const noon = Moment.epoch() + 12h
const whole = Report { bytes: 500, ms: 10 }

fn offered_at_noon() -> SpeedTest {
  plan = Plan { route: ["a", "b"], bytes: 500, slow_below_kbps: 1 }
  var test = SpeedTest { plan, queued_at: noon }
  test.offer(noon)
  test
}

// The job that times tests out may be late, so each step checks the deadline for itself.
test "an acceptance or a report is refused from the moment of its deadline" {
  var test = offered_at_noon()
  expect not test.accept(:sender, 1, noon)
  expect test.accept(:receiver, 1, noon + 60s) fails _
  started = noon + 60s - 1ms
  expect test.accept(:receiver, 1, started)

  test.report(:sender, 1, whole, started)
  expect test.report(:receiver, 1, whole, started + 90s) fails _
  test.report(:receiver, 1, whole, started + 90s - 1ms)
  expect test.phase is :measured(_)
}

test "a test that's under way as its week ends isn't queued again" {
  var test = offered_at_noon()
  test.time_out(noon + 168h)
  expect test.phase is :expired
}
