// What a radio is told to do. A radio sends because of this, and not because of what's stored, so
// `Work` is private and `tell` is the only way to send one.

import json { Json }
import server/http { Response }
import server/saved_state
import ./access { RadioCaller }
import ./interference { clash }
import ./invariants
import ./route { Route }
import ./scheduler
import ./speed_test { Role, Run, SpeedTest, TestSize, time_to_send }
import ./state { State, database }

// What a radio should do next.
type Step = accept | wait | run | report

// `ms_left` is the time for this step. It isn't a date, since a radio's clock may be wrong.
data Work is Json {
  test: Text,
  attempt: Int,
  role: Role,
  peer: Text,
  route: Route,
  bytes: TestSize,
  step: Step,
  ms_left: Int,
}

// Returns the next step for one end of a test, and its deadline.
fn next_step(test: SpeedTest, role: Role, now: Moment) -> (Step, Moment)? {
  match test.phase {
    :offered(offer) if offer.accepted_by == some(role) => (:wait, offer.deadline())
    :offered(offer) => (:accept, offer.deadline())
    :running(run) if run.report_from(role) is not none => (:wait, run.deadline())
    :running(run) if now < run.send_by() and not run.is_spoiled =>
      (:run, min(run.send_by(), now + time_to_send))
    :running(run) => (:report, run.deadline())
    else => none
  }
}

fn work_for(state: State, radio: Str, now: Moment) -> Work? {
  // A radio is only told of a test that it's an end of, with its own role and the planned size.
  claim if result is some(work) {
    state.tests.row(work.test) is some(test) and describes(work, test, radio)
  }

  // It's told to send or receive only in a run that's unspoiled, and that it hasn't reported on.
  // It has to stop within 60 s of the start, which is the time that was charged to the start's day.
  claim if result is some(work) and work.step is :run {
    state.tests.row(work.test)?.phase is some(:running(run))
      and not run.is_spoiled
      and not has_reported(run, work.role)
      and ends_by(work, now, run.started_at + 60s)
  }

  // Whatever the clock says, no radio is let loose for more than a minute.
  claim if result is some(work) and work.step is :run { work.ms_left <= 60_000 }

  // No step outlasts the test's hold on the air.
  claim if result is some(work) {
    state.tests.row(work.test) is some(test)
      and held_until(test) is some(end)
      and ends_by(work, now, end)
  }

  // While a test holds the air, each of its ends is told its step, and all the time left for it.
  claim every id: Text {
    if state.tests.row(id) is some(test)
        and is_an_end(test, radio)
        and held_until(test) is some(end)
        and now < end {
      result is some(work) and work.test == id and is_due(work, test, now)
    }
  }

  (id, test) = try scheduler.current_test(state, radio)
  role = test.plan.role_of(radio) else panic("the test was found by one of its ends")
  (step, deadline) = try next_step(test, role, now)
  if now >= deadline { return none }
  Work {
    test: id,
    attempt: test.attempt(),
    role,
    peer: test.plan.radio_for(role.opposite()),
    route: test.plan.route,
    bytes: test.plan.bytes,
    step,
    ms_left: (deadline - now).ms(),
  }
}

spec fn is_an_end(test: SpeedTest, radio: Str) -> Bool {
  test.plan.route[0] == radio or test.plan.route[test.plan.route.size - 1] == radio
}

spec fn describes(work: Work, test: SpeedTest, radio: Str) -> Bool {
  route = test.plan.route
  (first, last) = (route[0], route[route.size - 1])
  work.route == route
    and work.bytes == test.plan.bytes
    and work.attempt == test.misses.size + 1
    and match work.role {
      :sender => radio == first and work.peer == last
      :receiver => radio == last and work.peer == first
    }
}

spec fn has_reported(run: Run, role: Role) -> Bool {
  if role is :sender { run.sent is not none } else { run.received is not none }
}

// The times here are those of NOTES.md, so that a slip in the code's constants is noticed too.
spec fn held_until(test: SpeedTest) -> Moment? {
  match test.phase {
    :offered(offer) => offer.made_at + 60s
    :running(run) => run.started_at + 90s
    else => none
  }
}

spec fn ends_by(work: Work, now: Moment, end: Moment) -> Bool {
  0 <= work.ms_left and now.micros() + work.ms_left * 1000 <= end.micros()
}

spec fn is_due(work: Work, test: SpeedTest, now: Moment) -> Bool {
  match test.phase {
    :offered(offer) => work.step
        == (if offer.accepted_by == some(work.role) { :wait } else { :accept })
      and work.ms_left == (offer.made_at + 60s - now).ms()
    :running(run) => if has_reported(run, work.role) {
      work.step is :wait and work.ms_left == (run.started_at + 90s - now).ms()
    } else if run.is_spoiled or now >= run.started_at + 60s {
      work.step is :report and work.ms_left == (run.started_at + 90s - now).ms()
    } else {
      work.step is :run and work.ms_left == min(run.started_at + 60s - now, 60s).ms()
    }
    else => false
  }
}

// Two radios are never told at once to run tests that interfere.
pub proof fn told_runs_are_apart(state: State, a: Str, b: Str, now: Moment) {
  require invariants.runs_are_apart(state)

  claim if work_for(state, a, now) is some(one) and work_for(state, b, now) is some(other) {
    if one.step is :run and other.step is :run and one.test != other.test {
      not clash(state.mesh, one.route, other.route)
    }
  }
}

// A radio is never told to send more than every link of the route has been charged.
pub proof fn told_runs_are_charged(state: State, radio: Str, now: Moment) {
  require invariants.runs_are_charged(state)

  claim if work_for(state, radio, now) is some(work) and work.step is :run {
    state.tests.row(work.test)?.phase is some(:running(run))
      and invariants.is_paid_for(state, work.route, work.bytes, run)
  }
}

fn respond(work: Work?) -> Response {
  claim if work is some(found) {
    identical(result, http.json_of(200, found))
  } else {
    result.status == 204
  }

  if work is some(found) { http.json_of(200, found) } else { http.empty(204) }
}

// The time that a radio's steps go by. That's the clock's, unless it has been set back, and then
// it's what the clock would have said, going by the attempt's timer.
fn attempt_time(state: State, radio: Str, now: Moment, steady: MonotonicTime) -> Moment {
  // It's never behind the clock, nor ahead of both the clock and the radio's own timer.
  claim result == now
    or result > now and any id: Text {
      state.tests.row(id) is some(test)
        and is_an_end(test, radio)
        and test.stage() is some(stage)
        and match state.timers.ends.row(id) {
          some(end) => (result - stage.began) + (end - steady) <= stage.length
          none => result == stage.ends_at()
        }
    }

  (id, test) = scheduler.current_test(state, radio) else return now
  stage = test.stage() else panic("an offer or a run is a stage")

  // Without a timer nothing would keep the air for the radio, so it's given no time.
  end = state.timers.ends.get(id) else return max(now, stage.ends_at())
  elapsed = stage.length - (end - steady)
  max(now, stage.began + elapsed)
}

pub fn tell(radio: RadioCaller) -> Response {
  // The reply is the caller's own work, by the saved data and the clocks as they are now. It's
  // refused just if that same data no longer has the caller's token.
  claim any saved_state.Database<State>.state(_) returned state {
    if radio.by.id.token_hash is some(hash) and state.mesh.radio_with_token(hash) is none {
      fails
    } else {
      succeeds
        and any Clock.now() returned now {
          any Clock.monotonic() returned steady {
            at = attempt_time(state, radio.name(), now, steady)
            identical(result, respond(work_for(state, radio.name(), at)))
          }
        }
    }
  }

  // No radio is told to run unless the timer covers its time to send, and 30 s more.
  claim before respond(sent) {
    if sent is some(told) and told.step is :run {
      any saved_state.Database<State>.state(_) returned state {
        any Clock.monotonic() returned steady {
          state.timers.ends.row(told.test) is some(end) and end >= steady + 1ms * told.ms_left + 30s
        }
      }
    }
  }

  state = database.state()
  state.check_token(radio.by.id.token_hash)
  now = attempt_time(state, radio.name(), Clock.now(), Clock.monotonic())
  respond(work_for(state, radio.name(), now))
}
