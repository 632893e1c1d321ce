// The changes to the map that affect tests which are already under way, watches or silent radios.

import error
import time
import ./mesh { Link, Pair }
import ./route { crosses, touches }
import ./speed_test { Run, SpeedTest }
import ./state { State, Tests }

pub fn remove_radio(edit state: State, name: Str) {
  state.mesh.remove_radio(name)
  state.silent.remove(name)
}

pub fn put_link(edit state: State, radios: Pair, link: Link, now: Moment) {
  if link.daily_allowance_bytes < state.usage.on(radios, time.date(now)) {
    fail error.conflict("the link has already used more than that today", code: "allowance_used")
  }

  // Other tests would be kept off the new channel, while this one might still be on the old.
  if state.mesh.links.get(radios)?.channel != some(link.channel) and state.runs_across(radios) {
    fail error.conflict("a test is running across the link", code: "in_use")
  }

  state.mesh.put_link(radios, link)
  spoil_clashing_runs(edit state, radios)
}

pub fn remove_link(edit state: State, radios: Pair) {
  for row in state.tests.all_with_key(it => it.is_open, true) {
    if crosses(row.value().plan.route, radios) {
      fail error.conflict("a test that hasn't ended crosses the link", code: "in_use")
    }
  }

  for row in state.watches.all() {
    if crosses(row.value().plan.route, radios) {
      fail error.conflict("a watch crosses the link", code: "in_use")
    }
  }

  state.mesh.remove_link(radios)
}

pub fn add_earshot(edit state: State, radios: Pair) {
  state.mesh.add_earshot(radios)
  spoil_clashing_runs(edit state, radios)
}

// Two radios that are newly within earshot may both be in running tests, which then turn out to be
// interfering. Neither of those attempts may count.
fn spoil_clashing_runs(edit state: State, radios: Pair) {
  spoil(edit state.tests, clashing_runs(state, radios))
}

fn clashing_runs(state: State, radios: Pair) -> List<Text> {
  claim every id: Text {
    if is_clashing_run(state, id, radios) { result.has(id) }
  }

  var ids = List<Text>()
  on_air = state.tests.all_with_key(it => it.holds_air, true).keys()
  for done, id in on_air {
    invariant every earlier in on_air[..done] {
      if is_clashing_run(state, earlier, radios) { ids.has(earlier) }
    }

    route = state.tests.get(id)?.plan.route else panic("the index has just given its id")
    if touches(route, radios) and state.meets_running_test(id, route) { ids.push(id) }
  }

  ids
}

spec fn is_clashing_run(state: State, id: Str, radios: Pair) -> Bool {
  state.tests.row(id) is some(test)
    and test.phase is :running(_)
    and touches(test.plan.route, radios)
    and state.clashes_with_running_test(id, test.plan.route)
}

fn spoil(edit tests: Tests, ids: [Text]) {
  claim are_spoiled(old tests, tests, ids)

  for done, id in ids {
    invariant are_spoiled(old tests, tests, ids[..done])

    _ = tests.update(id, test => test.spoil())
  }
}

// Those of these tests that are running have been spoiled, and nothing else has changed.
spec fn are_spoiled(before: Tests, after: Tests, ids: [Text]) -> Bool {
  every id: Text {
    if ids.has(id) and before.row(id) is some(test) and test.phase is :running(run) {
      identical(
        after.row(id),
        some(SpeedTest { ..test, phase: :running(Run { ..run, is_spoiled: true }) }),
      )
    } else {
      identical(after.row(id), before.row(id))
    }
  }
}
