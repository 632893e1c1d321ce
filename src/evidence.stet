// The existing tests that a watch's trace can use, so that routes which share a link don't each
// test it again. A test matches a link of a route if it has the plan that a narrower test would.

import ./speed_test { Plan }
import ./state { Tests, link_key }

// Returns the test that each link of a slow route can use, if any, in the route's order.
pub fn find(tests: Tests, plan: Plan, now: Moment) -> List<Text?> {
  List.filled_by(plan.route.size - 1, link => oldest_waiting(tests, plan, link, now))
}

// No matching test is offered or running, since the slow route has held its radios until now.
fn oldest_waiting(tests: Tests, plan: Plan, link: Int, now: Moment) -> Text? {
  for row in tests.all_with_key(it => it.waiting_link, link_key(plan, link)) {
    if now < row.value().expires_at() { return row.key() }
  }

  none
}
