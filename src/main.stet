// Pairs rooftop radios for speed tests. NOTES.md lists what must never happen.

import cores
import settings
import system
import server/config
import server/http
import server/jobs
import server/saved_state
import ./access
import ./mesh_api
import ./scheduler
import ./state { database }
import ./test_api
import ./timers
import ./watch_api
import ./watching
import ./work_api

// Every route is the administrator's, apart from the health check and the radios' three calls.
claim before http.Router.adds(_, route, _) {
  route.entry is :staff
    or (route.text == "GET /healthz" and not route.writes)
    or (route.entry is :credential
      and route.text is "POST /work" | "POST /tests/:id/attempts/:attempt/accept"
        | "POST /tests/:id/attempts/:attempt/report")
}

// A staff route lets the administrator in, and no radio.
claim before http.serve(config: served) {
  access.radio_role < served.staff_role <= access.admin_role
}

const http_config = http.Config { max_body: 8192, staff_role: access.admin_role }

fn add_routes(edit router: http.Router<access.Caller>) {
  mesh_api.add_routes(edit router)
  test_api.add_routes(edit router)
  watch_api.add_routes(edit router)
  work_api.add_routes(edit router)
  router.health("/healthz", () => true)
  router.background(timers.time_out_attempts)
  router.background(() => {
    jobs.when_due(database, state => state.tests.times(it => it.deadline), scheduler.time_out)
  })

  router.background(() => {
    jobs.when_due(database, state => state.watches.times(it => it.next_turn), watching.take_turn)
  })
}

fn main() {
  system.private_file_modes()
  host = settings.host("HOST") else "127.0.0.1"
  port = settings.port("PORT") else 8080
  admin_token = access.admin_token_from_settings()

  // Check the settings first, since opening the data may upgrade it, and that can't be undone.
  http_config.validate(host)
  with saved_state.Store = database.open() {
    // If memory is short, the service still has to start, so as to be pruned. Its job tries again.
    timers.restore() catch e { Log.line("the timers can't be restored yet: {e}") }

    cores.each(config.core_count(port), _ => {
      http.serve(
        host,
        port,
        http_config,
        request => access.sign_in(admin_token, request),
        http.coded_errors,
        add_routes,
        store: database.upkeep(),
      )
    })
  }
}
