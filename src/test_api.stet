// The administrator's routes for asking for tests, and reading their results.

import error
import json { Json }
import server/http { Created, Reply, Request, Response }
import server/verbs { Verbs }
import ./access { Admin }
import ./paging { Listed, Paging }
import ./queue
import ./route { Route }
import ./speed_test { Kbps, Phase, Plan, SpeedTest, TestSize }
import ./state { State, database }

pub fn add_routes(edit router: http.Router<Text>) {
  router.read("GET /tests", list_tests)
  router.read("GET /tests/:id", show_test)
  router.write("POST /tests", add_test)
  router.write("POST /tests/:id/cancel", cancel_test)
}

data TestView is Json {
  id: Text,
  route: Route,
  bytes: TestSize,
  slow_below_kbps: Kbps,
  queued_at: Moment,
  status: Text,
}

table status(phase: Phase) -> Str {
  :waiting    => "waiting"
  :offered(_) => "offered"
  :running(_) => "running"
  :canceled   => "canceled"
}

fn view(id: Str, test: SpeedTest) -> TestView {
  TestView {
    id,
    route: test.plan.route,
    bytes: test.plan.bytes,
    slow_below_kbps: test.plan.slow_below_kbps,
    queued_at: test.queued_at,
    status: status(test.phase),
  }
}

fn find_view(state: State, id: Str) -> TestView { view(id, error.found(state.tests.get(id))) }

// The newest test comes first.
fn list_tests(_: Admin, request: Request, paging: Paging) -> Listed<TestView> {
  database.read(request, state => {
    tests = state.tests.all().reversed()
    Listed.of(tests.page(paging.from, paging.limit, (id, test) => some(view(id, test))))
  })
}

fn show_test(_: Admin, request: Request, id: Str) -> TestView {
  database.read(request, state => find_view(state, id))
}

data NewTest is Json { route: Route, bytes: TestSize, slow_below_kbps: Kbps }

fn add_test(admin: Admin, request: Request, new: NewTest) -> Response {
  database.write(request, admin, (state, tx) => {
    plan = Plan { route: new.route, bytes: new.bytes, slow_below_kbps: new.slow_below_kbps }
    id = queue.add(edit state, edit tx, plan)
    Created(find_view(state, id)).respond()
  })
}

fn cancel_test(admin: Admin, request: Request, id: Str) -> Response {
  database.write(request, admin, (state, _) => {
    queue.cancel(edit state, id)
    http.json_of(200, find_view(state, id))
  })
}
