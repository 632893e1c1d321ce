// What a radio is told to do. A radio sends because of this, and not because of what's stored, so
// `Work` is private and `tell` is the only way to send one.

import json { Json }
import server/http { Response }
import ./access { RadioCaller }
import ./route { Route }
import ./scheduler
import ./speed_test { Role, SpeedTest, TestSize }
import ./state { State, database }

// What a radio should do next.
type Step = accept | wait | run | report

// `ms_left` is the time for this step. It isn't a date, since a radio's clock may be wrong.
data Work is Json {
  test: Text,
  attempt: Int,
  role: Role,
  peer: Text,
  route: Route,
  bytes: TestSize,
  step: Step,
  ms_left: Int,
}

// Returns the next step for one end of a test, and its deadline.
fn next_step(test: SpeedTest, role: Role, now: Moment) -> (Step, Moment)? {
  match test.phase {
    :offered(offer) if offer.accepted_by == some(role) => (:wait, offer.deadline())
    :offered(offer) => (:accept, offer.deadline())
    :running(run) if run.report_from(role) is not none => (:wait, run.deadline())
    :running(run) if now < run.send_by() and not run.is_spoiled => (:run, run.send_by())
    :running(run) => (:report, run.deadline())
    else => none
  }
}

fn work_for(state: State, radio: Str, now: Moment) -> Work? {
  (id, test) = try scheduler.current_test(state, radio)
  role = test.plan.role_of(radio) else panic("the test was found by one of its ends")
  (step, deadline) = try next_step(test, role, now)
  if now >= deadline { return none }
  Work {
    test: id,
    attempt: test.attempt(),
    role,
    peer: test.plan.radio_for(role.opposite()),
    route: test.plan.route,
    bytes: test.plan.bytes,
    step,
    ms_left: (deadline - now).ms(),
  }
}

fn respond(work: Work?) -> Response {
  if work is some(found) { http.json_of(200, found) } else { http.empty(204) }
}

pub fn tell(radio: RadioCaller) -> Response {
  respond(work_for(database.state(), radio.by.id, Clock.now()))
}
