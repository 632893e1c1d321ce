// The stored data, and the rules that every change to it has to pass.

import error
import server/saved_state { Tx }
import server/store
import ./access
import ./allowance { Usage }
import ./interference { clash, interfere, map_is_sound }
import ./invariants
import ./mesh { Mesh, Pair }
import ./route { Route, crosses }
import ./speed_test { LinkKey, SpeedTest }
import ./timers { Timers }
import ./watch { Watch, WatchIndexes }

// A result's `result_id`, and then when it started. This has to sort as the rules' own
// `was_measured_after` does, and the claims on `evidence.last_measurement` prove that it does.
pub type ResultOrder = (Text, Moment)

pub data TestIndexes {
  is_open: store.Index<Bool>,
  holds_air: store.Index<Bool>,
  waiting_end: store.Index<Text>,
  working_end: store.Index<Text>,
  deadline: store.Due,

  // The tests that `GET /traces` lists, so not slow narrower ones, though they have a trace too.
  // Renaming it would send the cursors that clients hold back to the first page.
  has_trace: store.Index<Bool>,

  watch_id: store.Index<Text>,
  waiting_link: store.Index<LinkKey>,
  measured_link: store.Index<(LinkKey, ResultOrder)>,
  judged_by: store.Index<Text>,  // a slow route, under each of its `link_tests`
}

pub TestIndexes is store.Indexes<Text, SpeedTest> {
  fn add_keys(edit self, _id: Text, test: SpeedTest) {
    (sender, receiver) = (test.plan.radio_for(:sender), test.plan.radio_for(:receiver))
    if not test.is_running() { @deadline.add(test.deadline()) }  // timers.stet times runs out.
    if test.is_slow() and test.route_test is none { @has_trace.add(true) }
    if test.watch is some(tag) { @watch_id.add(tag.id) }
    if test.is_open() { @is_open.add(true) }
    if test.phase is :waiting {
      @waiting_end.add(sender)
      @waiting_end.add(receiver)
      if test.plan.own_link() is some(link) { @waiting_link.add(link) }
    }

    if test.phase is :measured(result) and test.plan.own_link() is some(link) {
      @measured_link.add((link, (test.result_id, result.started_at)))
    }

    if test.holds_air() {
      @holds_air.add(true)
      @working_end.add_unique(sender)
      @working_end.add_unique(receiver)
    }

    add_each(edit @judged_by, test.link_tests)
  }
}

// A loop in `add_keys` itself would hide all of its indexes from the proofs.
fn add_each(edit index: store.Index<Text>, keys: [Text]) {
  claim every key: Text { index.has(key) == ((old index).has(key) or keys.has(key)) }

  for key in keys { index.add(key) }
}

pub type Tests = store.Table<Text, SpeedTest, store.InMemory, TestIndexes>

// A radio is silent from when it lets an offer lapse until it next polls. That's kept apart from
// the map, which only the administrator changes.
pub data Silence {}

pub data State {
  mesh: Mesh = Mesh {},
  usage: Usage = Usage {},
  tests: Tests = store.Table(),  // oldest first
  silent: store.Table<Text, Silence> = store.Table(),
  watches: store.Table<Text, Watch, store.InMemory, WatchIndexes> = store.Table(),
  timers: Timers = Timers(),
}

pub State is store.Tables

pub const database = saved_state.Database<State>.new()

pub State is saved_state.Stored {
  fn rules(before: State, after: State, edit tx: Tx) {
    // A new table won't compile until it's listed here.
    State {
      mesh: Mesh { radios: _, channels: _, links: _, earshot: _ },
      usage: _,
      tests: _,
      silent: _,
      watches: _,
      timers: _,
    } = after

    // ## A test's history

    history_is_kept = tx.keeps_rule(
      "a test keeps its plan and its result",
      invariants.history_is_kept(before, after),
    )
    proved require history_is_kept

    new_tests_can_pass = tx.keeps_rule(
      "a test that's asked for can be passed",
      invariants.new_tests_can_pass(before, after),
    )
    proved require new_tests_can_pass

    // ## Pruning

    needed_tests_stay = tx.keeps_rule(
      "a test stays until it has ended and isn't needed",
      invariants.needed_tests_stay(before, after),
    )
    proved require needed_tests_stay

    unfinished_traces_stay = tx.keeps_rule(
      "a slow route stays while it's being traced",
      invariants.unfinished_traces_stay(before, after),
    )
    proved require unfinished_traces_stay

    replaced_results_stay_replaced = tx.keeps_rule(
      "a replaced measurement never counts again",
      invariants.replaced_results_stay_replaced(before, after),
    )
    proved require replaced_results_stay_replaced

    // ## Silent radios

    offers_skip_silent_ends = tx.keeps_rule(
      "no test is offered while an end is silent",
      invariants.offers_skip_silent_ends(before, after),
    )
    proved require offers_skip_silent_ends

    silences_have_causes = tx.keeps_rule(
      "a silence is the radio's own doing",
      invariants.silences_have_causes(before, after, tx.user_id, tx.now),
    )
    proved require silences_have_causes

    // ## The air

    links_are_within_earshot = tx.keeps_rule(
      "linked radios hear each other",
      invariants.links_are_within_earshot(before.mesh, after.mesh),
    )
    proved require links_are_within_earshot

    starts_are_clear = tx.keeps_rule(
      "a test starts only if no running test interferes",
      invariants.starts_are_clear(before, after),
    )
    proved require starts_are_clear

    channels_stay_put = tx.keeps_rule(
      "a link keeps its channel while a test runs across it",
      invariants.channels_stay_put(before, after),
    )
    proved require channels_stay_put

    runs_keep_the_air = tx.keeps_rule(
      "a test keeps the air for as long as it may be sending",
      invariants.runs_keep_the_air(before, after, tx.user_id, tx.now),
    )
    proved require runs_keep_the_air

    // ## Timers

    attempts_keep_their_timers = tx.keeps_rule(
      "an offer or a run keeps its timer",
      invariants.attempts_keep_their_timers(before, after),
    )
    proved require attempts_keep_their_timers

    runs_outlast_their_timers = tx.keeps_rule(
      "a test isn't timed out before its timer ends",
      invariants.runs_outlast_their_timers(before, after),
    )
    proved require runs_outlast_their_timers

    // This is only guarded, since a proof doesn't know that the steady clock never goes back.
    is_past = after.timers.last_reading() <= Clock.monotonic()
    tx.guard_rule("real time isn't counted early", is_past)

    // ## Acceptances and reports

    starts_are_accepted = tx.keeps_rule(
      "a test starts only when both ends have accepted",
      invariants.starts_are_accepted(before, after, tx.user_id),
    )
    proved require starts_are_accepted

    reports_are_paired = tx.keeps_rule(
      "a test counts only when both ends report on one attempt",
      invariants.reports_are_paired(before, after, tx.user_id),
    )
    proved require reports_are_paired

    reported_times_are_possible = tx.keeps_rule(
      "a reported time fits in its attempt",
      invariants.reported_times_are_possible(before, after),
    )
    proved require reported_times_are_possible

    fast_results_are_sustained = tx.keeps_rule(
      "no attempt that breaks off is measured as fast",
      invariants.fast_results_are_sustained(before, after),
    )
    proved require fast_results_are_sustained

    // ## Allowances

    starts_are_charged = tx.keeps_rule(
      "a test is charged to every link that it crosses",
      invariants.starts_are_charged(before, after, tx.now),
    )
    proved require starts_are_charged

    usage_is_within_allowances = tx.keeps_rule(
      "no link goes over its daily allowance",
      invariants.usage_is_within_allowances(before, after, tx.now),
    )
    proved require usage_is_within_allowances

    // ## Traces

    slow_routes_are_traced = tx.keeps_rule(
      "each link of a slow route gets a matching test",
      invariants.slow_routes_are_traced(before, after, tx.now),
    )
    proved require slow_routes_are_traced

    earlier_results_clear_no_route = tx.keeps_rule(
      "earlier results alone never clear a route's links",
      invariants.earlier_results_clear_no_route(before, after),
    )
    proved require earlier_results_clear_no_route

    // ## What only the administrator may do

    is_admin = tx.role >= access.admin_role

    map_is_unchanged = tx.keeps_rule(
      "only the administrator changes the map",
      is_admin or invariants.map_is_unchanged(before.mesh, after.mesh),
    )
    proved require map_is_unchanged

    adds_only_due_tests = tx.keeps_rule(
      "only the administrator asks for tests",
      is_admin or invariants.adds_only_due_tests(before, after, tx.now),
    )
    proved require adds_only_due_tests

    removes_no_test = tx.keeps_rule(
      "only the administrator removes a test",
      is_admin or invariants.removes_no_test(before, after),
    )
    proved require removes_no_test

    watches_are_the_same = tx.keeps_rule(
      "only the administrator makes or deletes a watch",
      is_admin or invariants.watches_are_the_same(before, after),
    )
    proved require watches_are_the_same

    changes_only_own_tests = tx.keeps_rule(
      "a radio speaks only for itself",
      is_admin or invariants.changes_only_own_tests(before, after, tx.user_id, tx.now),
    )
    proved require changes_only_own_tests

    // ## Watches

    watches_track_their_tests = tx.keeps_rule(
      "a watch's new test becomes its latest",
      invariants.watches_track_their_tests(before, after),
    )
    proved require watches_track_their_tests

    watches_wait_for_their_tests = tx.keeps_rule(
      "a watch waits for its latest test to end",
      invariants.watches_wait_for_their_tests(before, after),
    )
    proved require watches_wait_for_their_tests

    turns_are_taken_once = tx.keeps_rule(
      "each turn is taken once, and none drifts",
      invariants.turns_are_taken_once(before, after, tx.now),
    )
    proved require turns_are_taken_once

    watches_leave_room = tx.keeps_rule(
      "a watch leaves room for its links' waiting tests",
      invariants.watches_leave_room(before, after, tx.now),
    )
    proved require watches_leave_room

    // ## The rules about all of the data, which are only proved

    if not tx.skips_proof {
      proved require if invariants.runs_are_apart(before) { invariants.runs_are_apart(after) }
      proved require if invariants.runs_are_charged(before) { invariants.runs_are_charged(after) }
      proved require if invariants.traces_are_whole(before) { invariants.traces_are_whole(after) }
      proved require if invariants.watches_have_one_open_test(before) {
        invariants.watches_have_one_open_test(after)
      }

      proved require if invariants.watches_have_their_latest(before) {
        invariants.watches_have_their_latest(after)
      }

      proved require if map_is_sound(before.mesh) { map_is_sound(after.mesh) }
    }
  }

  fn check_caller(self, user: saved_state.AppUser, _now: Moment) { @check_token(user.key_hash) }
}

// A radio's token may be revoked while one of its requests is still on its way.
pub fn State.check_token(self, token_hash: Text?) {
  hash = token_hash else return
  if @mesh.radio_with_token(hash) is none { fail error.new(401, code: "token_revoked") }
}

// Saves a test that has taken a step, and keeps its timer in step with it.
pub fn State.save_test(
  edit self,
  id: Str,
  take test: SpeedTest,
  now: Moment,
  steady: MonotonicTime,
) {
  was = @tests.get(id) else panic("a test takes a step only once it has been queued")
  stage = test.stage()
  if stage != was.stage() { @timers.set(id, stage, now, steady) }
  @tests.put(id, test)
}

// Returns whether a slow route's trace judges one of its links by this test.
pub fn State.is_evidence(self, id: Str) -> Bool {
  claim result == any route: Text { @tests.row(route) is some(test) and test.link_tests.has(id) }

  @tests.count_by(it => it.judged_by, id) > 0
}

pub fn State.is_a_watchs_latest(self, id: Str, test: SpeedTest) -> Bool {
  test.watch is some(tag) and @watches.get(tag.name) is some(watch) and watch.latest == id
}

pub spec fn State.clashes_with_running_test(self, id: Str, route: Route) -> Bool {
  any other: Text {
    other != id
      and @tests.row(other) is some(test)
      and test.phase is :running(_)
      and clash(@mesh, route, test.plan.route)
  }
}

// Returns whether a running test, other than the one with this id, interferes with a route.
pub fn State.meets_running_test(self, id: Str, route: Route) -> Bool {
  claim result == @clashes_with_running_test(id, route)

  for row in @tests.all_with_key(it => it.holds_air, true) {
    test = row.value()
    if row.key() != id and test.is_running() and interfere(@mesh, route, test.plan.route) {
      return true
    }
  }

  false
}

pub fn State.runs_across(self, link: Pair) -> Bool {
  claim result == any id: Text {
    @tests.row(id) is some(test) and test.phase is :running(_) and crosses(test.plan.route, link)
  }

  for row in @tests.all_with_key(it => it.holds_air, true) {
    test = row.value()
    if test.is_running() and crosses(test.plan.route, link) { return true }
  }

  false
}
