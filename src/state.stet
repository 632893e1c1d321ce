// The stored data, and the rules that every change to it has to pass.

import error
import server/saved_state { Tx }
import server/store
import ./access
import ./allowance { Usage }
import ./interference { clash, interfere, map_is_sound }
import ./invariants
import ./mesh { Mesh, Pair }
import ./route { Route, crosses }
import ./speed_test { LinkKey, SpeedTest }
import ./timers { Timers }
import ./watch { Watch, WatchIndexes }

// A result's `result_id`, and then when it started. This has to sort as the rules' own
// `was_measured_after` does, and the claims on `evidence.last_measurement` prove that it does.
pub type ResultOrder = (Text, Moment)

pub data TestIndexes {
  is_open: store.Index<Bool>,
  holds_air: store.Index<Bool>,
  waiting_end: store.Index<Text>,
  working_end: store.Index<Text>,
  deadline: store.Due,
  is_listed_trace: store.Index<Bool>,  // A slow narrower test has a trace too, but isn't listed.
  watch_id: store.Index<Text>,
  waiting_link: store.Index<LinkKey>,
  measured_link: store.Index<(LinkKey, ResultOrder)>,
  judged_by: store.Index<Text>,  // a slow route, under each of its `link_tests`
}

pub TestIndexes is store.Indexes<Text, SpeedTest> {
  fn add_keys(edit self, _id: Text, test: SpeedTest) {
    (sender, receiver) = (test.plan.radio_for(:sender), test.plan.radio_for(:receiver))
    if not test.is_running() { @deadline.add(test.deadline()) }  // timers.stet times runs out.
    if test.is_slow() and test.route_test is none { @is_listed_trace.add(true) }
    if test.watch is some(tag) { @watch_id.add(tag.id) }
    if test.is_open() { @is_open.add(true) }
    if test.phase is :waiting {
      @waiting_end.add(sender)
      @waiting_end.add(receiver)
      if test.plan.own_link() is some(link) { @waiting_link.add(link) }
    }

    if test.phase is :measured(result) and test.plan.own_link() is some(link) {
      @measured_link.add((link, (test.result_id, result.started_at)))
    }

    if test.holds_air() {
      @holds_air.add(true)
      @working_end.add_unique(sender)
      @working_end.add_unique(receiver)
    }

    add_each(edit @judged_by, test.link_tests)
  }
}

// A loop in `add_keys` itself would hide all of its indexes from the proofs.
fn add_each(edit index: store.Index<Text>, keys: [Text]) {
  claim every key: Text { index.has(key) == ((old index).has(key) or keys.has(key)) }

  for key in keys { index.add(key) }
}

pub type Tests = store.Table<Text, SpeedTest, store.InMemory, TestIndexes>

// A radio is silent from when it lets an offer lapse until it next polls. That's kept apart from
// the map, which only the administrator changes.
pub data Silence {}

pub data State {
  mesh: Mesh = Mesh {},
  usage: Usage = Usage {},
  tests: Tests = store.Table(),  // oldest first
  silent: store.Table<Text, Silence> = store.Table(),
  watches: store.Table<Text, Watch, store.InMemory, WatchIndexes> = store.Table(),
  timers: Timers = Timers(),
}

pub State is store.Tables

pub const database = saved_state.Database<State>.new()

pub State is saved_state.Stored {
  fn rules(before: State, after: State, edit tx: Tx) {
    // A new table won't compile until it's listed here.
    State {
      mesh: Mesh { radios: _, channels: _, links: _, earshot: _ },
      usage: _,
      tests: _,
      silent: _,
      watches: _,
      timers: _,
    } = after

    are_within_earshot = invariants.links_are_within_earshot(before.mesh, after.mesh)
    kept_earshot = tx.keeps_rule("linked radios hear each other", are_within_earshot)
    proved require kept_earshot

    is_kept = invariants.history_is_kept(before, after)
    kept_history = tx.keeps_rule("a test keeps its plan and its result", is_kept)
    proved require kept_history

    are_unneeded = invariants.needed_tests_stay(before, after)
    kept_needed = tx.keeps_rule("a test stays until it has ended and isn't needed", are_unneeded)
    proved require kept_needed

    have_concluded = invariants.unfinished_traces_stay(before, after)
    kept_tracing = tx.keeps_rule("a slow route stays while it's being traced", have_concluded)
    proved require kept_tracing

    stay_replaced = invariants.replaced_results_stay_replaced(before, after)
    kept_replaced = tx.keeps_rule("a replaced measurement never counts again", stay_replaced)
    proved require kept_replaced

    can_pass = invariants.new_tests_can_pass(before, after)
    kept_passable = tx.keeps_rule("a test that's asked for can be passed", can_pass)
    proved require kept_passable

    skip_silent = invariants.offers_skip_silent_ends(before, after)
    kept_skipping = tx.keeps_rule("no test is offered while an end is silent", skip_silent)
    proved require kept_skipping

    leave_room = invariants.watches_leave_room(before, after, tx.now)
    kept_room = tx.keeps_rule("a watch leaves room for its links' waiting tests", leave_room)
    proved require kept_room

    have_causes = invariants.silences_have_causes(before, after, tx.user_id, tx.now)
    kept_causes = tx.keeps_rule("a silence is the radio's own doing", have_causes)
    proved require kept_causes

    are_clear = invariants.starts_are_clear(before, after)
    kept_clear = tx.keeps_rule("a test starts only if no running test interferes", are_clear)
    proved require kept_clear

    keep_air = invariants.runs_keep_the_air(before, after, tx.user_id, tx.now)
    kept_air = tx.keeps_rule("a test keeps the air for as long as it may be sending", keep_air)
    proved require kept_air

    keep_timers = invariants.attempts_keep_their_timers(before, after)
    kept_timers = tx.keeps_rule("an offer or a run keeps its timer", keep_timers)
    proved require kept_timers

    outlast = invariants.runs_outlast_their_timers(before, after)
    kept_outlasting = tx.keeps_rule("a test isn't timed out before its timer ends", outlast)
    proved require kept_outlasting

    // This is only guarded, since a proof doesn't know that the steady clock never goes back.
    is_past = after.timers.last_reading() <= Clock.monotonic()
    tx.guard_rule("real time isn't counted early", is_past)

    stay_put = invariants.channels_stay_put(before, after)
    kept_channels = tx.keeps_rule("a link keeps its channel while a test runs across it", stay_put)
    proved require kept_channels

    are_accepted = invariants.starts_are_accepted(before, after, tx.user_id)
    kept_accepted = tx.keeps_rule("a test starts only when both ends have accepted", are_accepted)
    proved require kept_accepted

    are_paired = invariants.reports_are_paired(before, after, tx.user_id)
    kept_paired =
      tx.keeps_rule("a test counts only when both ends report on one attempt", are_paired)
    proved require kept_paired

    are_possible = invariants.reported_times_are_possible(before, after)
    kept_possible = tx.keeps_rule("a reported time fits in its attempt", are_possible)
    proved require kept_possible

    are_sustained = invariants.fast_results_are_sustained(before, after)
    kept_sustained = tx.keeps_rule("no attempt that breaks off is measured as fast", are_sustained)
    proved require kept_sustained

    are_charged = invariants.starts_are_charged(before, after, tx.now)
    kept_charged = tx.keeps_rule("a test is charged to every link that it crosses", are_charged)
    proved require kept_charged

    are_within = invariants.usage_is_within_allowances(before, after, tx.now)
    kept_within = tx.keeps_rule("no link goes over its daily allowance", are_within)
    proved require kept_within

    are_traced = invariants.slow_routes_are_traced(before, after, tx.now)
    kept_traced = tx.keeps_rule("each link of a slow route gets a matching test", are_traced)
    proved require kept_traced

    clear_none = invariants.earlier_results_clear_no_route(before, after)
    kept_doubt = tx.keeps_rule("earlier results alone never clear a route's links", clear_none)
    proved require kept_doubt

    is_admin = tx.role >= access.admin_role
    may_map = is_admin or invariants.map_is_unchanged(before.mesh, after.mesh)
    kept_map = tx.keeps_rule("only the administrator changes the map", may_map)
    proved require kept_map

    may_add = is_admin or invariants.adds_only_due_tests(before, after, tx.now)
    kept_asking = tx.keeps_rule("only the administrator asks for tests", may_add)
    proved require kept_asking

    may_remove = is_admin or invariants.removes_no_test(before, after)
    kept_tests = tx.keeps_rule("only the administrator removes a test", may_remove)
    proved require kept_tests

    may_watch = is_admin or invariants.watches_are_the_same(before, after)
    kept_watches = tx.keeps_rule("only the administrator makes or deletes a watch", may_watch)
    proved require kept_watches

    are_tracked = invariants.watches_track_their_tests(before, after)
    kept_tracked = tx.keeps_rule("a watch's new test becomes its latest", are_tracked)
    proved require kept_tracked

    have_waited = invariants.watches_wait_for_their_tests(before, after)
    kept_waiting = tx.keeps_rule("a watch waits for its latest test to end", have_waited)
    proved require kept_waiting

    are_taken = invariants.turns_are_taken_once(before, after, tx.now)
    kept_turns = tx.keeps_rule("each turn is taken once, and none drifts", are_taken)
    proved require kept_turns

    may_change = is_admin or invariants.changes_only_own_tests(before, after, tx.user_id, tx.now)
    kept_own = tx.keeps_rule("a radio speaks only for itself", may_change)
    proved require kept_own

    if not tx.skips_proof {
      proved require if invariants.runs_are_apart(before) { invariants.runs_are_apart(after) }
      proved require if invariants.runs_are_charged(before) { invariants.runs_are_charged(after) }
      proved require if invariants.traces_are_whole(before) { invariants.traces_are_whole(after) }
      proved require if invariants.watches_have_one_open_test(before) {
        invariants.watches_have_one_open_test(after)
      }

      proved require if invariants.watches_have_their_latest(before) {
        invariants.watches_have_their_latest(after)
      }

      proved require if map_is_sound(before.mesh) { map_is_sound(after.mesh) }
    }
  }

  fn check_caller(self, user: saved_state.AppUser, _now: Moment) { @check_token(user.key_hash) }
}

// A radio's token may be revoked while one of its requests is still on its way.
pub fn State.check_token(self, token_hash: Text?) {
  hash = token_hash else return
  if @mesh.radio_with_token(hash) is none { fail error.new(401, code: "token_revoked") }
}

// Saves a test that has taken a step, and keeps its timer in step with it.
pub fn State.save_test(
  edit self,
  id: Str,
  take test: SpeedTest,
  now: Moment,
  steady: MonotonicTime,
) {
  was = @tests.get(id) else panic("a test takes a step only once it has been queued")
  stage = test.stage()
  if stage != was.stage() { @timers.set(id, stage, now, steady) }
  @tests.put(id, test)
}

// Returns whether a slow route's trace judges one of its links by this test.
pub fn State.is_evidence(self, id: Str) -> Bool {
  claim result == any route: Text { @tests.row(route) is some(test) and test.link_tests.has(id) }

  @tests.count_by(it => it.judged_by, id) > 0
}

pub fn State.is_a_watchs_latest(self, id: Str, test: SpeedTest) -> Bool {
  test.watch is some(tag) and @watches.get(tag.name) is some(watch) and watch.latest == id
}

pub spec fn State.clashes_with_running_test(self, id: Str, route: Route) -> Bool {
  any other: Text {
    other != id
      and @tests.row(other) is some(test)
      and test.phase is :running(_)
      and clash(@mesh, route, test.plan.route)
  }
}

// Returns whether a running test, other than the one with this id, interferes with a route.
pub fn State.meets_running_test(self, id: Str, route: Route) -> Bool {
  claim result == @clashes_with_running_test(id, route)

  for row in @tests.all_with_key(it => it.holds_air, true) {
    test = row.value()
    if row.key() != id and test.is_running() and interfere(@mesh, route, test.plan.route) {
      return true
    }
  }

  false
}

pub fn State.runs_across(self, link: Pair) -> Bool {
  claim result == any id: Text {
    @tests.row(id) is some(test) and test.phase is :running(_) and crosses(test.plan.route, link)
  }

  for row in @tests.all_with_key(it => it.holds_air, true) {
    test = row.value()
    if test.is_running() and crosses(test.plan.route, link) { return true }
  }

  false
}
