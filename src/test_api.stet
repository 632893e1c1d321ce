// The administrator's routes for asking for tests, reading their results and clearing them out.

import error
import json { Json }
import server/http { Created, Reply, Request, Response }
import server/verbs { Verbs }
import ./access { Admin, Caller }
import ./measurement { Kbps }
import ./paging { Listed, Paging }
import ./pruning
import ./queue
import ./route { Route }
import ./speed_test { Plan, TestSize }
import ./state { State, database }
import ./test_view { TestView, view }

pub fn add_routes(edit router: http.Router<Caller>) {
  router.read("GET /tests", list_tests)
  router.read("GET /tests/:id", show_test)
  router.write("POST /tests", add_test)
  router.write("POST /tests/:id/cancel", cancel_test)
  router.read("GET /traces", list_traces)

  // A time limit of its own lets a large prune go past a request's usual time and CPU.
  router.with(http.Options { time_limit: 1h }, group => group.write("POST /tests/prune", prune))
}

fn find_view(state: State, id: Str) -> TestView {
  view(state, id, error.found(state.tests.get(id)))
}

// The newest test comes first.
fn list_tests(_: Admin, request: Request, paging: Paging) -> Listed<TestView> {
  database.read(request, state => {
    tests = state.tests.all().reversed()
    Listed.of(tests.page(paging.from, paging.limit, (id, test) => some(view(state, id, test))))
  })
}

// Lists the slow tests that the administrator or a watch asked for, newest first.
fn list_traces(_: Admin, request: Request, paging: Paging) -> Listed<TestView> {
  database.read(request, state => {
    tests = state.tests.all_with_key(it => it.has_trace, true).reversed()
    Listed.of(tests.page(paging.from, paging.limit, (id, test) => some(view(state, id, test))))
  })
}

fn show_test(_: Admin, request: Request, id: Str) -> TestView {
  database.read(request, state => find_view(state, id))
}

data NewTest is Json { route: Route, bytes: TestSize, slow_below_kbps: Kbps }

fn add_test(admin: Admin, request: Request, new: NewTest) -> Response {
  database.write(request, admin, (state, tx) => {
    plan = Plan { route: new.route, bytes: new.bytes, slow_below_kbps: new.slow_below_kbps }
    id = queue.add(edit state, edit tx, plan)
    Created(find_view(state, id)).respond()
  })
}

fn cancel_test(admin: Admin, request: Request, id: Str) -> Response {
  // Otherwise a repeated idempotency key would get its stored reply about a pruned test.
  if not database.state().tests.has(id) { fail error.not_found() }

  database.write(request, admin, (state, tx) => {
    queue.cancel(edit state, tx, id)
    http.json_of(200, find_view(state, id))
  })
}

data Prune is Json { before: Moment }
data Pruned is Json { removed: Int }

fn prune(admin: Admin, old_tests: Prune) -> Pruned {
  claim before pruning.prune(_, cutoff) { cutoff == old_tests.before }

  Pruned { removed: pruning.prune(admin, old_tests.before) }
}
