// Decides which test a radio is offered, and applies what its ends then say.

import error
import time
import server/saved_state { Tx }
import ./airspace { Airspace }
import ./allowance
import ./evidence
import ./interference { interfere }
import ./measurement { Report }
import ./mesh { pair }
import ./speed_test { Role, SpeedTest, time_to_accept, time_to_send }
import ./state { Silence, State }
import ./timers { TimerStatus }
import ./tracing

// Returns the offered or running test that this radio is an end of.
pub fn current_test(state: State, radio: Str) -> (Text, SpeedTest)? {
  state.tests.find(it => it.working_end, radio)
}

// Returns the oldest test that could be offered now, of those that this radio is an end of.
pub fn next_test(state: State, radio: Str, now: Moment, steady: MonotonicTime) -> Text? {
  if state.tests.count_by(it => it.waiting_end, radio) == 0 { return none }
  if current_test(state, radio) is not none { return none }

  var air = Airspace.of(state)
  for row in state.tests.all_with_key(it => it.waiting_end, radio) {
    (id, test) = (row.key(), row.value())
    if not air.is_clear_for(state.mesh, test.plan.route) { continue }
    if needs_only_air(state, id, test, now, steady) { return id }
  }

  none
}

// Offers a test to both of its ends, unless something has got in its way since it was chosen.
pub fn offer(edit state: State, tx: Tx, id: Str) {
  // Asking for work isn't accepting it.
  claim identical(state.tests.row(id), (old state).tests.row(id))
    or (state.tests.row(id)?.phase is some(:offered(made)) and made.accepted_by is none)

  var test = state.tests.get(id) else return
  _ = callers_role(test, tx)
  steady = Clock.monotonic()
  if not needs_only_air(state, id, test, tx.now, steady) { return }
  for row in state.tests.all_with_key(it => it.holds_air, true) {
    if interfere(state.mesh, test.plan.route, row.value().plan.route) { return }
  }

  test.offer(tx.now)
  state.save_test(id, test, tx.now, steady)
}

fn needs_only_air(
  state: State,
  id: Str,
  test: SpeedTest,
  now: Moment,
  steady: MonotonicTime,
) -> Bool {
  test.is_ready(now, state.timers.status(id, steady) is :run_out)
    and not state.silent.has(test.plan.radio_for(:sender))
    and not state.silent.has(test.plan.radio_for(:receiver))
    and allowance.ends_today(now, time_to_accept + time_to_send)
    and state.usage.has_room(state.mesh, test.plan, time.date(now))
    and not has_to_give_way(state, test, now)
}

// A watch's route doesn't take the last of a link's allowance from a matching test, which a trace
// may be waiting for.
fn has_to_give_way(state: State, test: SpeedTest, now: Moment) -> Bool {
  (plan, route, today) = (test.plan, test.plan.route, time.date(now))
  test.watch is not none and not plan.is_of_one_link() and any i in 0..route.size - 1 {
    not state.usage.has_room_for_two(state.mesh, pair(route[i], route[i + 1]), today, plan.bytes)
      and evidence.oldest_waiting(state.tests, plan, i, now) is not none
  }
}

// The map may have changed since the offer, so the air and the allowances are checked again as the
// test starts. If either refuses, the offer stands, and may be accepted again.
pub fn accept(edit state: State, tx: Tx, id: Str, attempt: Int) {
  claim changes_only_attempt(old state, state, id, attempt)

  // A start sets the run's timer for 90 s of real time.
  claim if (old state).tests.row(id)?.phase is some(:offered(_))
      and state.tests.row(id)?.phase is some(:running(_)) {
    any Clock.monotonic() returned steady {
      state.timers.ends.row(id) is some(end) and end >= steady + 90s
    }
  }

  var test = error.found(state.tests.get(id))
  starts = test.accept(callers_role(test, tx), attempt, tx.now)
  if starts {
    if state.meets_running_test(id, test.plan.route) {
      fail error.conflict("a test that's running would interfere", code: "air_busy")
    }

    if not allowance.ends_today(tx.now, time_to_send) { fail allowance.used_up() }
    state.usage.charge(state.mesh, test.plan, time.date(tx.now))
  }

  state.save_test(id, test, tx.now, Clock.monotonic())
}

// A slow route's narrower tests are queued in the same change as its result.
pub fn report(edit state: State, edit tx: Tx, id: Str, attempt: Int, new_report: Report) {
  claim changes_only_attempt(old state, state, id, attempt)

  var test = error.found(state.tests.get(id))
  was_running = test.is_running()
  test.report(callers_role(test, tx), attempt, new_report, tx.now)

  // A report that's repeated finds the test already measured, and adds nothing.
  if was_running and test.phase is :measured(_) {
    test.result_id = tx.new_id()
    if test.is_slow() and not test.plan.is_of_one_link() {
      test.link_tests = tracing.choose_link_tests(edit state.tests, edit tx, id, test)
    }
  }

  state.save_test(id, test, tx.now, Clock.monotonic())
}

// What a radio says about one attempt is never applied to another.
spec fn changes_only_attempt(before: State, after: State, id: Str, attempt: Int) -> Bool {
  identical(after.tests.row(id), before.tests.row(id))
    or (before.tests.row(id) is some(test) and attempt == test.misses.size + 1)
}

// Moves a test on if its time is up.
pub fn time_out(edit state: State, edit tx: Tx, id: Str) {
  // Whatever the date is, a run is left alone until its timer has run out. An offer or a run whose
  // timer has run out is missed, and gives up the air.
  claim if (old state).tests.row(id) is some(was) and (old state).timers.ends.row(id) is some(end) {
    any Clock.monotonic() returned steady {
      if steady < end {
        not was.is_running() or identical(state, old state)
      } else if was.holds_air() {
        state.tests.row(id) is some(ended)
          and not ended.holds_air()
          and ended.misses.size == was.misses.size + 1
      } else {
        true
      }
    }
  }

  // Any other test that's overdue by the clock is dealt with at once.
  claim if (old state).tests.row(id) is some(was) and not was.is_running() {
    state.tests.row(id) is some(after) and if after.deadline() is some(due) { tx.now < due }
  }

  // It may have ended and been pruned since it fell due.
  var test = state.tests.get(id) else return
  steady = Clock.monotonic()
  if not is_overdue(test, tx.now, state.timers.status(id, steady)) { return }

  if test.phase is :offered(lapsed) {
    for role in Role.all {
      if lapsed.accepted_by != some(role) {
        state.silent.put(test.plan.radio_for(role), Silence {})
      }
    }
  }

  test.time_out(tx.now)
  state.save_test(id, test, tx.now, steady)
}

// A waiting test expires by the clock, and an offer lapses by the clock or its timer. A run's
// radios may still be sending whatever the date is, so it goes by its timer if it has one.
fn is_overdue(test: SpeedTest, now: Moment, timer: TimerStatus) -> Bool {
  is_past_deadline = test.deadline() is some(deadline) and now >= deadline
  match test.phase {
    :waiting => is_past_deadline
    :offered(_) => is_past_deadline or timer is :run_out
    :running(_) => if timer is :missing { is_past_deadline } else { timer is :run_out }
    :measured(_) | :failed | :expired | :canceled => false
  }
}

pub fn end_silence(edit state: State, edit tx: Tx) {
  claim state.silent.row(tx.user_id) is none

  tx.allow_when_full()
  state.silent.remove(tx.user_id)
}

// To a radio that isn't one of its ends, a test doesn't exist.
fn callers_role(test: SpeedTest, tx: Tx) -> Role { error.found(test.plan.role_of(tx.user_id)) }
