// Each test breaks a rule on purpose, so that it's noticed if the rule is weakened or removed. The
// sections are those of invariants.stet.

import tasks
import server/saved_state
import ./access
import ./measurement { Measurement, Report }
import ./mesh { Link, Name }
import ./route { Route }
import ./speed_test { Miss, Offer, Phase, WatchTag }
import ./state { Silence }
import ./watch { Watch }

// ## Helpers that several sections use

const noon = Moment.epoch() + 12h
const whole = Report { bytes: 500, ms: 10 }  // 400 kbit/s

const fast_report = Report { bytes: 500, ms: 1 }

fn measured_at(started_at: Moment, report: Report) -> Phase {
  :measured(Measurement { started_at, sent: report, received: report })
}

fn accepted_by(role: Role?) -> Phase { :offered(Offer { made_at: noon, accepted_by: role }) }

fn put_test(edit state: State, id: Str, route: Route, phase: Phase) {
  plan = Plan { route, bytes: 500, slow_below_kbps: 1000 }
  state.tests.put(id, SpeedTest { plan, queued_at: noon, phase })
}

// The radios a to d in a line, on one channel, with a test "t" from a to b in this phase.
fn line_with(phase: Phase) -> State {
  var state = State {}
  names: List<Name> = ["a", "b", "c", "d"]
  state.mesh.add_channel("36")
  for name in names { state.mesh.add_radio(name, token_hash: name) }
  for i in 1..4 {
    state.mesh.put_link(pair(names[i - 1], names[i]), Link {
      channel: "36",
      daily_allowance_bytes: 800,
    })
  }

  put_test(edit state, "t", ["a", "b"], phase)
  state
}

const admin = "ADMIN_TOKEN"

// Returns the name of the rule that a change breaks, or "" if it breaks none.
fn broken_by(before: State, caller: Str, change: fn(edit State), now: Moment = noon) -> Text {
  role = if caller == admin { access.admin_role } else { access.radio_role }
  var after = copy before, tx = saved_state.fake_tx(caller, now, role)
  change(edit after)
  saved_state.run_rules(before, after, edit tx)
  if tx.broken_rule is some(broken) { "{broken}" } else { "" }
}

fn set_phase(edit state: State, phase: Phase) { put_test(edit state, "t", ["a", "b"], phase) }

fn set_used(edit state: State, bytes: mesh.ByteCount) {
  state.usage.days.put(("a", "b", time.date(noon)), bytes)
}

fn set_timer(edit state: State, id: Str, length: Duration) {
  state.timers.keep_reading(Clock.monotonic())
  state.timers.ends.put(id, state.timers.last_reading() + length)
}

fn offer(edit state: State, id: Str = "t") {
  _ = state.tests.update(id, test => { test.phase = accepted_by(none) })
  set_timer(edit state, id, 60s)
}

fn start(edit state: State, now: Moment = noon) {
  set_phase(edit state, :running(Run { started_at: now }))
  set_used(edit state, 500)
  set_timer(edit state, "t", 90s)
}

const watch_tag = WatchTag { id: "1", name: "w" }

// The test "t" is the latest of the hourly watch "w", whose next turn is at noon.
fn watched_line(phase: Phase) -> State {
  var state = line_with(phase)
  _ = state.tests.update("t", test => { test.watch = watch_tag })
  plan = Plan { route: ["a", "b"], bytes: 500, slow_below_kbps: 1000 }
  state.watches.put("w", Watch { id: "1", plan, every_hours: 1, next_at: noon, latest: "t" })
  state
}

fn queue_for_watch(edit state: State, id: Str, route: Route = ["a", "b"]) {
  put_test(edit state, id, route, :waiting)
  _ = state.tests.update(id, test => { test.watch = watch_tag })
}

fn take_turn(edit state: State, route: Route = ["a", "b"]) {
  queue_for_watch(edit state, "new", route)
  _ = state.watches.update("w", watch => {
    watch.latest = "new"
    watch.next_at += 1h
  })
}

// ## A test's history

test "not even the administrator can remove an unfinished test, or change what one asks for" {
  before = line_with(each<Phase>(:waiting, accepted_by(none), :running(Run { started_at: noon })))
  expect broken_by(before, admin, state => state.tests.remove("t")).contains("a test stays")
  expect broken_by(before, admin, state => put_test(edit state, "t", ["b", "a"], :waiting))
    .contains("its plan")
}

test "not even the administrator can ask for a test that a perfect link would fail" {
  before = line_with(:waiting)
  plan = Plan { route: ["a", "b"], bytes: 124, slow_below_kbps: 1000 }
  asked = SpeedTest { plan, queued_at: noon }
  expect broken_by(before, admin, state => state.tests.put("new", asked)).contains("can be passed")
}

// ## Pruning

test "a watch's latest test can't be removed before the watch" {
  var before = watched_line(:canceled)
  expect broken_by(before, admin, state => state.tests.remove("t")).contains("a test stays")
  before.watches.remove("w")
  expect broken_by(before, admin, state => state.tests.remove("t")) == ""
}

test "a test that a trace goes by can't be removed before the slow route" {
  var before = line_with(measured_at(noon, whole))
  put_test(edit before, "second", ["b", "c"], :canceled)
  put_test(edit before, "route", ["a", "b", "c"], measured_at(noon, whole))
  _ = before.tests.update("route", test => { test.link_tests = ["t", "second"] })
  id = each("t", "second")
  expect broken_by(before, admin, state => state.tests.remove(id)).contains("a test stays")
  expect broken_by(before, admin, state => {
    state.tests.remove(id)
    state.tests.remove("route")
  }) == ""
}

test "a slow route can't be removed while one of its links is pending" {
  var before =
    line_with(each<Phase>(:waiting, accepted_by(none), :running(Run { started_at: noon })))
  put_test(edit before, "second", ["b", "c"], :canceled)
  put_test(edit before, "route", ["a", "b", "c"], measured_at(noon, whole))
  _ = before.tests.update("route", test => { test.link_tests = ["t", "second"] })
  expect broken_by(before, admin, state => state.tests.remove("route")).contains("being traced")
}

test "a link's last measurement can't be removed before one that it replaced" {
  var before = line_with(measured_at(noon, whole))
  is_from_old_build = each(false, true)
  started_at = if is_from_old_build { noon + 1m } else { noon - 1m }
  put_test(edit before, "last", ["a", "b"], measured_at(started_at, fast_report))
  if not is_from_old_build {
    _ = before.tests.update("last", test => { test.result_id = "1" })
  }

  expect broken_by(before, admin, state => state.tests.remove("last")).contains("counts again")
  expect broken_by(before, admin, state => state.tests.remove("t")) == ""
  expect broken_by(before, admin, state => {
    state.tests.remove("last")
    state.tests.remove("t")
  }) == ""
}

// ## Silent radios

test "a test can't be offered while either end is silent" {
  var before = line_with(:waiting)
  before.silent.put(each("a", "b"), Silence {})
  expect broken_by(before, "a", state => set_phase(edit state, accepted_by(none)))
    .contains("is silent")
}

fn lapse(edit state: State, silent: Str) {
  set_phase(edit state, :waiting)
  state.silent.put(silent, Silence {})
}

test "only an end that lets an offer lapse falls silent, and nobody else can end that" {
  var before = line_with(accepted_by(:sender))
  expect broken_by(before, "", state => lapse(edit state, "b"), noon + 60s) == ""
  (radio, after) = each<(Str, Duration)>(("a", 60s), ("c", 60s), ("b", 60s - 1ms))
  expect broken_by(before, "", state => lapse(edit state, radio), noon + after)
    .contains("a silence")

  lapse(edit before, "b")
  expect broken_by(before, "b", state => state.silent.remove("b")) == ""
  expect broken_by(before, each("a", "", admin), state => state.silent.remove("b"))
    .contains("a silence")
}

// ## The air

test "a link can't be saved without putting its radios within earshot" {
  before = line_with(:waiting)
  link = Link { channel: "36", daily_allowance_bytes: 800 }
  expect broken_by(before, admin, state => state.mesh.put_link(pair("a", "d"), link)) == ""
  expect broken_by(before, admin, state => state.mesh.links.put(pair("a", "d"), link))
    .contains("hear")
}

test "a start takes clear air" {
  var before = line_with(accepted_by(:sender))
  put_test(edit before, "other", ["c", "d"], :running(Run { started_at: noon }))
  expect broken_by(before, "b", state => start(edit state)).contains("interferes")
}

test "a running test keeps the air, and its link's channel" {
  before = line_with(:running(Run { started_at: noon }))
  expect broken_by(before, "a", state => set_phase(edit state, :canceled)).contains("keeps the air")
  expect broken_by(before, admin, state => state.mesh.remove_link(pair("a", "b")))
    .contains("channel")
  expect broken_by(before, admin, state => state.mesh.earshot.remove(pair("a", "b")))
    .contains("hear")
}

test "an unreported test keeps the air until its time to report is up" {
  before = line_with(:running(Run { started_at: noon }))
  expect broken_by(before, "", state => set_phase(edit state, :waiting), noon + 90s) == ""
  early = noon + each(60s, 90s - 1ms)
  expect broken_by(before, "", state => set_phase(edit state, :waiting), early)
    .contains("keeps the air")
}

fn miss(edit state: State, run: Run) {
  _ = state.tests.update("t", test => {
    test.phase = :waiting
    test.misses.push(Miss { reason: :interfered, ended_at: noon, run })
  })
}

test "the last end gives up the air only with its report" {
  half = Run { started_at: noon, received: whole }
  before = line_with(:running(half))
  expect broken_by(before, "a", state => miss(edit state, Run { ..half, sent: whole })) == ""
  expect broken_by(before, "a", state => miss(edit state, half)).contains("keeps the air")
  expect broken_by(before, "a", state => set_phase(edit state, :waiting)).contains("keeps the air")
}

// ## Timers

fn timer_end(state: State) -> MonotonicTime { state.timers.ends.get("t") else panic("a timer") }

test "a run has a timer from its start, which nothing cuts short or overrules" {
  var before = line_with(accepted_by(:sender))
  untimed = broken_by(before, "b", state => {
    start(edit state)
    state.timers.ends.remove("t")
  })

  expect untimed.contains("keeps its timer")
  start(edit before)
  expect broken_by(before, "", state => state.timers.ends.remove("t")).contains("keeps its timer")
  sooner = timer_end(before) - 1ms
  expect broken_by(before, "", state => state.timers.ends.put("t", sooner))
    .contains("keeps its timer")
  expect broken_by(before, "", state => set_phase(edit state, :waiting), noon + 1h)
    .contains("before its timer ends")
}

test "an offer's or a run's timer can't be too long, or be put off" {
  overlong = broken_by(line_with(:waiting), "a", state => {
    offer(edit state)
    set_timer(edit state, "t", 61s)
  })

  expect overlong.contains("keeps its timer")
  var before = line_with(:waiting)
  if each(true, false) { offer(edit before) } else { start(edit before) }
  later = timer_end(before) + 1ms
  expect broken_by(before, "a", state => state.timers.ends.put("t", later))
    .contains("keeps its timer")
}

// Ends the attempt by a steady clock that's this far ahead of the real one.
fn time_out(edit state: State, ahead: Duration) {
  state.timers.keep_reading(Clock.monotonic() + ahead)
  set_phase(edit state, :waiting)
}

test "a job can end an attempt before its deadline only once its timer has really run out" {
  var before = line_with(:waiting)
  if each(true, false) { offer(edit before) } else { start(edit before) }
  _ = tasks.sleep(timer_end(before) - Clock.monotonic() - 1s)
  expect broken_by(before, "", state => time_out(edit state, 0s)) != ""
  expect broken_by(before, "", state => time_out(edit state, 1s)).contains("counted early")
  _ = tasks.sleep(1s)
  expect broken_by(before, "", state => time_out(edit state, 0s)) == ""
}

// ## Acceptances and reports

test "a start takes both ends" {
  expect broken_by(line_with(accepted_by(:sender)), "b", state => start(edit state)) == ""
  (phase, caller) =
    each<(Phase, Str)>((accepted_by(:sender), "a"), (accepted_by(none), "b"), (:waiting, "b"))
  expect broken_by(line_with(phase), caller, state => start(edit state)).contains("accepted")
  forged = broken_by(
    line_with(accepted_by(none)),
    "b",
    state => set_phase(edit state, accepted_by(:sender)),
  )
  expect forged.contains("accepted")
}

test "a measurement takes each end's own report on an unspoiled run" {
  measured: Phase = :measured(Measurement { started_at: noon, sent: whole, received: whole })
  half = Run { started_at: noon, sent: whole }
  later = noon + 90s  // by when the test may give up the air
  expect broken_by(line_with(:running(half)), "b", state => set_phase(edit state, measured), later)
    == ""
  (phase, caller) = each<(Phase, Str)>(
    (:running(half), "a"),
    (:running(Run { started_at: noon }), "b"),
    (:running(Run { ..half, is_spoiled: true }), "b"),
    (:running(Run { ..half, started_at: noon + 1s }), "b"),
    (:waiting, "b"),
  )

  expect broken_by(line_with(phase), caller, state => set_phase(edit state, measured), later)
    .contains("both ends report")
  expect broken_by(line_with(measured), "", state => set_phase(edit state, :waiting))
    .contains("its result")
}

test "neither end can add a time that's longer than a run" {
  (half, endless) = (Run { started_at: noon, sent: whole }, Report { bytes: 500, ms: 90_001 })
  (was, caller, phase) = each<(Run, Str, Phase)>(
    (Run { started_at: noon }, "a", :running(Run { started_at: noon, sent: endless })),
    (Run { started_at: noon }, "b", :running(Run { started_at: noon, received: endless })),
    (half, "b", :measured(Measurement { started_at: noon, sent: whole, received: endless })),
  )

  expect broken_by(line_with(:running(was)), caller, state => set_phase(edit state, phase))
    .contains("reported time")
}

test "a fast result can't be saved with under half of its bytes" {
  (bytes, is_refused) = each((249, true), (250, false))
  burst = Report { bytes, ms: 1 }
  before = line_with(:running(Run { started_at: noon, sent: burst }))
  broken = broken_by(before, "b", state => set_phase(edit state, measured_at(noon, burst)))
  expect if is_refused { broken.contains("breaks off") } else { broken == "" }
}

// ## Allowances

test "a start is charged just its bytes, to the day that it sends in" {
  before = line_with(accepted_by(:sender))
  mischarged = broken_by(before, "b", state => {
    start(edit state)
    set_used(edit state, each(499, 501))
  })

  expect mischarged.contains("charged")
  late = noon + 12h - 30s
  expect broken_by(before, "b", state => start(edit state, late), now: late).contains("charged")
}

test "usage isn't refunded, and never passes the allowance" {
  var before = line_with(:waiting)
  set_used(edit before, 500)
  expect broken_by(before, "", state => set_used(edit state, 800)) == ""
  expect broken_by(before, "", state => set_used(edit state, each(499, 801))).contains("allowance")
  expect broken_by(before, "", state => state.usage.days.remove(("a", "b", time.date(noon))))
    .contains("allowance")
  cut = Link { channel: "36", daily_allowance_bytes: 499 }
  expect broken_by(before, admin, state => state.mesh.put_link(pair("a", "b"), cut))
    .contains("allowance")
}

// ## Traces

test "a slow route can't be saved without its narrower tests" {
  var before = line_with(:waiting)
  put_test(edit before, "t", ["a", "b", "c"], :running(Run { started_at: noon, sent: whole }))
  measured: Phase = :measured(Measurement { started_at: noon, sent: whole, received: whole })
  untraced = broken_by(before, "c", state => put_test(edit state, "t", ["a", "b", "c"], measured))
  expect untraced.contains("slow route")
}

// Returns the rule that's broken if the route a-b-c is found slow at noon, and its links are judged
// by tests that were already there. A watch's test of b-c has just been measured fast.
fn broken_by_sharing(route: Route, phase: Phase, watch: WatchTag? = watch_tag) -> Text {
  var before = line_with(:canceled)
  put_test(edit before, "first", route, phase)
  put_test(
    edit before,
    "second",
    ["b", "c"],
    if watch is none { :waiting } else { measured_at(noon, fast_report) },
  )
  put_test(edit before, "t", ["a", "b", "c"], :running(Run { started_at: noon, sent: whole }))
  _ = before.tests.update("t", test => { test.watch = watch })
  broken_by(before, "c", state => {
    _ = state.tests.update("t", test => {
      test.phase = measured_at(noon, whole)
      test.link_tests = ["first", "second"]
    })
  })
}

test "a link is judged only by a matching test that's recent or yet to run" {
  expect broken_by_sharing(["a", "b"], measured_at(noon - each(0s, 30m - 1ms), whole)) == ""
  (route, phase) = each<(Route, Phase)>(
    (["a", "b"], measured_at(noon - 30m, whole)),
    (["a", "b"], measured_at(noon + 1ms, whole)),
    (["a", "b"], :canceled),
    (["b", "a"], measured_at(noon, whole)),
  )

  expect broken_by_sharing(route, phase).contains("matching test")
  expect broken_by_sharing(["a", "b"], :waiting, watch: none).contains("matching test")
}

test "a trace can't use earlier results unless one of them is slow" {
  expect broken_by_sharing(["a", "b"], each<Phase>(:waiting, measured_at(noon, fast_report)))
    .contains("earlier results")
}

// ## What only the administrator may do

fn change_map(edit state: State, part: Int) {
  match part {
    0 => state.mesh.add_radio("e", token_hash: "e")
    1 => state.mesh.replace_token("b", "stolen")
    2 => state.mesh.add_channel("40")
    3 => state.mesh.add_earshot(pair("a", "d"))
    4 => state.mesh.put_link(pair("a", "b"), Link { channel: "36", daily_allowance_bytes: 900 })
    else => state.mesh.remove_link(pair("c", "d"))
  }
}

test "neither a radio nor a job can change any part of the map" {
  (before, part) = (line_with(:waiting), each(0, 1, 2, 3, 4, 5))
  expect broken_by(before, admin, state => change_map(edit state, part)) == ""
  expect broken_by(before, each("a", ""), state => change_map(edit state, part))
    .contains("changes the map")
}

test "neither a radio nor a job can ask for a test, even in the name of a trace" {
  var before = line_with(:waiting)
  put_test(edit before, "t", ["a", "b", "c"], :running(Run { started_at: noon }))
  asked = SpeedTest {
    plan: Plan { route: ["a", "b"], bytes: 500, slow_below_kbps: 1000 },
    queued_at: noon,
    route_test: each<Text?>(none, "t"),
  }

  expect broken_by(before, admin, state => state.tests.put("new", asked)) == ""
  expect broken_by(before, each("a", ""), state => state.tests.put("new", asked))
    .contains("asks for tests")
}

test "a job can add only a watch's own test, and only once its turn has come" {
  before = watched_line(:canceled)
  expect broken_by(before, "", state => take_turn(edit state)) == ""
  expect broken_by(before, "", state => take_turn(edit state), noon - 1ms)
    .contains("asks for tests")
  expect broken_by(before, "", state => take_turn(edit state, ["b", "a"]))
    .contains("asks for tests")
  expect broken_by(line_with(:canceled), "", state => take_turn(edit state))
    .contains("asks for tests")
}

test "only the administrator removes a finished test" {
  before = line_with(each<Phase>(measured_at(noon, whole), :failed, :expired, :canceled))
  expect broken_by(before, admin, state => state.tests.remove("t")) == ""
  expect broken_by(before, each("a", ""), state => state.tests.remove("t"))
    .contains("removes a test")
}

test "only the administrator deletes a watch or makes one" {
  (watched, caller) = (watched_line(:canceled), each("a", ""))
  expect broken_by(watched, admin, state => state.watches.remove("w")) == ""
  expect broken_by(watched, caller, state => state.watches.remove("w")).contains("deletes a watch")

  watch = Watch { ..watched.watches.get("w") else panic("a watch"), next_at: noon + 1h }
  expect broken_by(line_with(:waiting), caller, state => state.watches.put("w", watch))
    .contains("makes or deletes a watch")
}

test "a radio can't cancel its test, or touch another's" {
  before = line_with(:waiting)
  expect broken_by(before, admin, state => set_phase(edit state, :canceled)) == ""
  expect broken_by(before, each("a", "b"), state => offer(edit state)) == ""
  expect broken_by(before, "c", state => offer(edit state)).contains("for itself")
  (caller, phase) = each<(Str, Phase)>(("a", :canceled), ("c", :failed), ("", :expired))
  expect broken_by(before, caller, state => set_phase(edit state, phase)).contains("for itself")
}

// ## Watches

test "not even the administrator can give a watch two unfinished tests" {
  expect broken_by(
    watched_line(each<Phase>(:waiting, accepted_by(none))),
    admin,
    state => take_turn(edit state),
  ).contains("waits for its latest")

  before = watched_line(:canceled)
  twice = broken_by(before, admin, state => {
    take_turn(edit state)
    queue_for_watch(edit state, "another")
  })

  expect twice.contains("becomes its latest")
  expect broken_by(line_with(:waiting), admin, state => {
    _ = state.tests.update("t", test => { test.watch = watch_tag })
  }).contains("its plan")
}

// Takes the turn at noon, and leaves the watch with this next turn and count of skipped ones.
fn take_turn_until(edit state: State, next_at: Moment, skipped: Int) {
  take_turn(edit state)
  _ = state.watches.update("w", watch => {
    watch.next_at = next_at
    watch.skipped = skipped
  })
}

test "a turn can't be early or repeated, drift, or go uncounted" {
  (before, late) = (watched_line(:canceled), noon + 150m)
  expect broken_by(before, admin, state => take_turn_until(edit state, noon + 3h, 2), late) == ""
  (now, next_at, skipped) = each<(Moment, Moment, Int)>(
    (noon - 1ms, noon + 1h, 0),
    (noon, noon, 0),
    (late, noon + 1h, 0),
    (late, late + 1h, 2),
    (late, noon + 4h, 3),
    (late, noon + 3h, 1),
    (late, noon + 3h, 3),
  )

  expect broken_by(before, admin, state => take_turn_until(edit state, next_at, skipped), now)
    .contains("taken once")
}

test "a watch's route can't be offered the last of the room that a link's waiting test needs" {
  var before = line_with(:waiting)
  queue_for_watch(edit before, "route", ["a", "b", "c"])
  (now, is_refused) = each((noon + 168h - 1ms, true), (noon + 168h, false))
  broken = broken_by(before, "a", state => offer(edit state, "route"), now)
  expect if is_refused { broken.contains("leaves room") } else { broken == "" }
}
