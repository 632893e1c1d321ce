// The administrator's routes for watches.

import error
import json { Json }
import server/http { Created, Reply, Request, Response }
import server/verbs { Verbs }
import ./access { Admin, Caller }
import ./measurement { Kbps }
import ./mesh { Name }
import ./paging { Listed, Paging }
import ./route { Route }
import ./speed_test { Plan, TestSize }
import ./state { State, database }
import ./test_view { TestView }
import ./watch { Hours, Watch }
import ./watching

pub fn add_routes(edit router: http.Router<Caller>) {
  router.read("GET /watches", list_watches)
  router.read("GET /watches/:name", show_watch)
  router.read("GET /watches/:name/tests", list_tests)
  router.write("POST /watches", add_watch)
  router.write("DELETE /watches/:name", remove_watch)
}

data WatchView is Json {
  name: Text,
  route: Route,
  bytes: TestSize,
  slow_below_kbps: Kbps,
  every_hours: Hours,
  next_at: Moment,
  skipped: Int,
  latest: TestView,
}

fn view(state: State, name: Str, watch: Watch) -> WatchView {
  latest = state.tests.get(watch.latest) else panic("a watch's latest is kept")
  WatchView {
    name,
    route: watch.plan.route,
    bytes: watch.plan.bytes,
    slow_below_kbps: watch.plan.slow_below_kbps,
    every_hours: watch.every_hours,
    next_at: watch.next_at,
    skipped: watch.skipped,
    latest: test_view.view(state, watch.latest, latest),
  }
}

fn find_view(state: State, name: Str) -> WatchView {
  view(state, name, error.found(state.watches.get(name)))
}

fn list_watches(_: Admin, request: Request, paging: Paging) -> Listed<WatchView> {
  database.read(request, state => {
    page = state.watches.all()
      .page(paging.from, paging.limit, (name, watch) => { some(view(state, name, watch)) })

    Listed.of(page)
  })
}

fn show_watch(_: Admin, request: Request, name: Name) -> WatchView {
  database.read(request, state => find_view(state, name))
}

// The newest test comes first.
fn list_tests(_: Admin, request: Request, name: Name, paging: Paging) -> Listed<TestView> {
  database.read(request, state => {
    watch = error.found(state.watches.get(name))
    tests = state.tests.all_with_key(it => it.watch_id, watch.id).reversed()
    Listed.of(
      tests.page(paging.from, paging.limit, (id, test) => some(test_view.view(state, id, test)))
    )
  })
}

data NewWatch is Json {
  name: Name,
  route: Route,
  bytes: TestSize,
  slow_below_kbps: Kbps,
  every_hours: Hours,
}

fn add_watch(admin: Admin, request: Request, new: NewWatch) -> Response {
  database.write(request, admin, (state, tx) => {
    plan = Plan { route: new.route, bytes: new.bytes, slow_below_kbps: new.slow_below_kbps }
    watching.add(edit state, edit tx, new.name, plan, new.every_hours)
    Created(find_view(state, new.name)).respond()
  })
}

fn remove_watch(admin: Admin, request: Request, name: Name) -> Response {
  database.write(request, admin, (state, _) => {
    watching.remove(edit state, name)
    http.empty(204)
  })
}
