// Adding tests to the queue, and taking them out of it.

import error
import server/saved_state { Tx }
import ./route { links_along }
import ./speed_test { Plan, SpeedTest, WatchTag }
import ./state { State }

const max_open_tests = 10_000

// Returns the new test's id.
pub fn add(edit state: State, edit tx: Tx, take plan: Plan, take watch: WatchTag? = none) -> Text {
  // A report takes at least 1 ms. This isn't a `where` on Plan, since older saved plans break it.
  can_pass = plan.bytes * 8 >= plan.slow_below_kbps
  error.check(can_pass, "the test is too small to reach its threshold", code: "too_small")

  for radios in links_along(plan.route) {
    link = state.mesh.links.get(radios)
      else fail error.new(404, "two radios in a row have no link", code: "unknown_link")

    if plan.bytes > link.daily_allowance_bytes {
      fail error.conflict("the test is larger than a link's daily allowance", code: "too_large")
    }
  }

  if state.tests.count_by(it => it.is_open, true) >= max_open_tests {
    fail error.conflict("too many tests are waiting", code: "over_quota")
  }

  id = tx.new_id()
  state.tests.insert(id, SpeedTest { plan, queued_at: tx.now, watch })
  id
}

pub fn cancel(edit state: State, tx: Tx, id: Str) {
  var test = error.found(state.tests.get(id))
  test.cancel()
  state.save_test(id, test, tx.now, Clock.monotonic())
}
