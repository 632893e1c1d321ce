// Finds the existing tests of one link. A watch's trace uses them, so that routes which share a
// link don't each test it again. The scheduler leaves room for the waiting ones, and a prune keeps
// a link's last measurement. A test matches a link of a route if it has the plan that a narrower
// test would.

import ./invariants { is_recent, link_measured_by, tests_link, was_measured_after, was_slow }
import ./speed_test { LinkKey, Plan, SpeedTest }
import ./state { Tests }

const recent_for = 30m

// Returns the test that each link of a slow route can use, if any, in the route's order.
pub fn find(tests: Tests, plan: Plan, now: Moment) -> List<Text?> {
  claim result.size == plan.route.size - 1
  claim every link in 0..result.size {
    if result[link] is some(id) { can_judge(tests, id, plan, link, now) }
  }

  // Measurements are used only along with a slow one.
  claim (every found in result {
    if found is some(id) { tests.row(id)?.phase is some(:waiting) }
  })
    or any found in result {
      found is some(id) and tests.row(id) is some(test) and was_slow(test)
    }

  recent = List.filled_by(plan.route.size - 1, link => recent_measurement(tests, plan, link, now))

  // If none of them is slow, something has changed, and earlier results can't explain it.
  can_explain = recent.any(found => found is some((_, test)) and test.is_slow())
  List.filled_by(recent.size, link => {
    if can_explain and recent[link] is some((id, _)) { return some(copy id) }

    // No matching test is offered or running, since the slow route has held its radios until now.
    oldest_waiting(tests, plan, link, now)
  })
}

// The test matches the link, and is either recent or yet to run.
pub spec fn can_judge(tests: Tests, id: Str, plan: Plan, link: Int, now: Moment) -> Bool {
  tests.row(id) is some(test)
    and tests_link(test.plan, plan, link)
    and (test.phase is :waiting or is_recent(test, now))
}

// Only a link's last measurement can be recent, even if the clock has since been set back.
fn recent_measurement(tests: Tests, plan: Plan, link: Int, now: Moment) -> (Text, SpeedTest)? {
  claim if result is some((id, test)) {
    identical(tests.row(id), some(test))
      and tests_link(test.plan, plan, link)
      and is_recent(test, now)
  }

  (id, test) = try last_measurement(tests, plan.link_key(link))
  :measured(last) = test.phase else panic("only measured tests are in this index")
  if last.started_at <= now < last.started_at + recent_for { (id, test) } else { none }
}

// Returns the link's matching measurement that was saved last.
pub fn last_measurement(tests: Tests, link: LinkKey) -> (Text, SpeedTest)? {
  claim if result is some((id, last)) {
    identical(tests.row(id), some(last)) and link_measured_by(last) == some(link)
  }

  claim every id: Text {
    if tests.row(id) is some(test) and link_measured_by(test) == some(link) {
      result is some((_, last)) and not was_measured_after(test, last)
    }
  }

  matching = tests.all_by(it => it.measured_link).under(link)
  matching.reversed().limit(1).to_list().first()
}

// Returns whether this is a link's last measurement, and an earlier one would stand in for it.
pub fn is_last_of_several(tests: Tests, id: Str, test: SpeedTest) -> Bool {
  claim if not result
      and identical(tests.row(id), some(test))
      and link_measured_by(test) is not none {
    has_later_result(tests, id, test) or every other: Text {
      if tests.row(other) is some(found) and measure_same_link(test, found) { other == id }
    }
  }

  if test.phase is not :measured(_) { return false }
  link = test.plan.own_link() else return false
  (last, _) = last_measurement(tests, link) else panic("the test is a measurement itself")
  if last != id { return false }
  for row in tests.all_by(it => it.measured_link).under(link) {
    if row.key() != id { return true }
  }

  false
}

// Another measurement of this test's link was saved no earlier.
pub spec fn has_later_result(tests: Tests, id: Str, test: SpeedTest) -> Bool {
  any other: Text {
    other != id
      and tests.row(other) is some(later)
      and measure_same_link(test, later)
      and not was_measured_after(test, later)
  }
}

// Both tests are measurements of the same link, and they match.
pub spec fn measure_same_link(one: SpeedTest, other: SpeedTest) -> Bool {
  link_measured_by(one) is some(link) and link_measured_by(other) == some(link)
}

// Returns the oldest matching test that's waiting, and isn't a week old.
pub fn oldest_waiting(tests: Tests, plan: Plan, link: Int, now: Moment) -> Text? {
  claim if result is some(id) { is_waiting_for(tests, id, plan, link, now) }
  claim if result is none {
    every id: Text { not is_waiting_for(tests, id, plan, link, now) }
  }

  for row in tests.all_with_key(it => it.waiting_link, plan.link_key(link)) {
    if now < row.value().expires_at() { return row.key() }
  }

  none
}

spec fn is_waiting_for(tests: Tests, id: Str, plan: Plan, link: Int, now: Moment) -> Bool {
  tests.row(id) is some(test)
    and tests_link(test.plan, plan, link)
    and test.phase is :waiting
    and now < test.queued_at + 168h
}
