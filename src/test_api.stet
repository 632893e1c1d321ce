// The administrator's routes for asking for tests, and reading their results.

import error
import json { Json }
import server/http { Created, Reply, Request, Response }
import server/verbs { Verbs }
import ./access { Admin }
import ./measurement { Kbps, Measurement, Report }
import ./paging { Listed, Paging }
import ./queue
import ./route { Route }
import ./speed_test { Miss, MissReason, Phase, Plan, SpeedTest, TestSize }
import ./state { State, database }

pub fn add_routes(edit router: http.Router<Text>) {
  router.read("GET /tests", list_tests)
  router.read("GET /tests/:id", show_test)
  router.write("POST /tests", add_test)
  router.write("POST /tests/:id/cancel", cancel_test)
}

data TestView is Json {
  id: Text,
  route: Route,
  bytes: TestSize,
  slow_below_kbps: Kbps,
  queued_at: Moment,
  status: Text,
  measurement: MeasurementView?,
  missed_attempts: List<MissView>,
}

data MeasurementView {
  attempt: Int,
  started_at: Moment,
  sent: Report,
  received: Report,
  kbps: Int,
  is_slow: Bool,
}

data MissView { reason: MissReason, ended_at: Moment, sent: Report?, received: Report? }

table status(phase: Phase) -> Str {
  :waiting     => "waiting"
  :offered(_)  => "offered"
  :running(_)  => "running"
  :measured(_) => "measured"
  :failed      => "failed"
  :expired     => "expired"
  :canceled    => "canceled"
}

fn view_measurement(test: SpeedTest) -> MeasurementView? {
  :measured(measurement) = test.phase else return none
  MeasurementView {
    attempt: test.attempt(),
    started_at: measurement.started_at,
    sent: measurement.sent,
    received: measurement.received,
    kbps: measurement.kbps(),
    is_slow: measurement.is_slower_than(test.plan.slow_below_kbps),
  }
}

fn view_miss(miss: Miss) -> MissView {
  MissView {
    reason: miss.reason,
    ended_at: miss.ended_at,
    sent: miss.run?.sent,
    received: miss.run?.received,
  }
}

fn view(id: Str, test: SpeedTest) -> TestView {
  TestView {
    id,
    route: test.plan.route,
    bytes: test.plan.bytes,
    slow_below_kbps: test.plan.slow_below_kbps,
    queued_at: test.queued_at,
    status: status(test.phase),
    measurement: view_measurement(test),
    missed_attempts: test.misses.map(miss => view_miss(miss)),
  }
}

fn find_view(state: State, id: Str) -> TestView { view(id, error.found(state.tests.get(id))) }

// The newest test comes first.
fn list_tests(_: Admin, request: Request, paging: Paging) -> Listed<TestView> {
  database.read(request, state => {
    tests = state.tests.all().reversed()
    Listed.of(tests.page(paging.from, paging.limit, (id, test) => some(view(id, test))))
  })
}

fn show_test(_: Admin, request: Request, id: Str) -> TestView {
  database.read(request, state => find_view(state, id))
}

data NewTest is Json { route: Route, bytes: TestSize, slow_below_kbps: Kbps }

fn add_test(admin: Admin, request: Request, new: NewTest) -> Response {
  database.write(request, admin, (state, tx) => {
    plan = Plan { route: new.route, bytes: new.bytes, slow_below_kbps: new.slow_below_kbps }
    id = queue.add(edit state, edit tx, plan)
    Created(find_view(state, id)).respond()
  })
}

fn cancel_test(admin: Admin, request: Request, id: Str) -> Response {
  database.write(request, admin, (state, _) => {
    queue.cancel(edit state, id)
    http.json_of(200, find_view(state, id))
  })
}
