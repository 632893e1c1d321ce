// What must hold of the data, whichever route or job changes it. `State.rules` and invariants.tests
// have these same sections, in the same order.
//
// A rule that takes `before` and `after` is about one change. It's proved, and is also checked
// before each change is saved. A rule that's a `spec fn` is about all of the data at once, so it's
// only proved: it holds of an empty store, and every change keeps it true.

import time
import ./evidence
import ./interference { clash }
import ./measurement { Measurement, Report }
import ./mesh { Mesh, pair }
import ./route { Route }
import ./speed_test { LinkKey, Plan, Role, Run, SpeedTest }
import ./state { State }

// ## A test's history

// A test begins in the queue, and keeps its plan and its origin. Once it ends, it's final.
pub fn history_is_kept(before: State, after: State) -> Bool {
  after.tests.all_changes(before.tests, (_, old_test, new_test) => {
    test = new_test else return true
    was = old_test else return test.phase is :waiting
    test.plan == was.plan
      and test.route_test == was.route_test
      and test.watch == was.watch
      and (was.is_open() or test == was)
  })
}

// A perfect route would pass each test that's asked for. A narrower test is let off, since it
// inherits its size, perhaps from a test that's older than this rule.
pub fn new_tests_can_pass(before: State, after: State) -> Bool {
  after.tests.all_changes(before.tests, (_, old_test, new_test) => {
    (none, some(test)) = (old_test, new_test) else return true
    best = Report { bytes: test.plan.bytes, ms: 1 }
    perfect = Measurement { started_at: test.queued_at, sent: best, received: best }
    test.route_test is not none or not perfect.is_slower_than(test.plan.slow_below_kbps)
  })
}

// ## Pruning

// A test is removed only after it has ended, and only if no watch or trace that remains shows it.
pub fn needed_tests_stay(before: State, after: State) -> Bool {
  after.tests.all_changes(before.tests, (id, old_test, new_test) => {
    (some(was), none) = (old_test, new_test) else return true
    was.phase is :measured(_) | :failed | :expired | :canceled
      and not after.is_a_watchs_latest(id, was)
      and not after.is_evidence(id)
  })
}

// A slow route is removed only once every test that its trace goes by has ended.
pub fn unfinished_traces_stay(before: State, after: State) -> Bool {
  after.tests.all_changes(before.tests, (_, old_test, new_test) => {
    (some(was), none) = (old_test, new_test) else return true
    not was.link_tests.any(id => before.tests.get(id) is some(link_test) and link_test.is_open())
  })
}

// Removing a link's measurement never leaves one that it had replaced as the last.
pub fn replaced_results_stay_replaced(before: State, after: State) -> Bool {
  after.tests.all_changes(before.tests, (_, old_test, new_test) => {
    (some(was), none) = (old_test, new_test) else return true
    link = link_measured_by(was) else return true
    (_, last) = evidence.last_measurement(after.tests, link) else return true
    not was_measured_after(was, last)
  })
}

// Returns none unless this is a measurement of one link.
pub fn link_measured_by(test: SpeedTest) -> LinkKey? {
  if has_several_links(test) or test.phase is not :measured(_) { return none }
  Plan { route, bytes, slow_below_kbps } = test.plan
  LinkKey { sender: route[0], receiver: route[1], bytes, slow_below_kbps }
}

// Both tests have a result, and the first one's was saved later. `state.ResultOrder` has to agree.
pub fn was_measured_after(one: SpeedTest, other: SpeedTest) -> Bool {
  (:measured(first), :measured(second)) = (one.phase, other.phase) else return false
  (one.result_id, first.started_at) > (other.result_id, second.started_at)
}

// ## Silent radios

pub fn offers_skip_silent_ends(before: State, after: State) -> Bool {
  after.tests.all_changes(before.tests, (_, old_test, new_test) => {
    test = new_test else return true
    if test.phase is not :offered(_) or old_test?.phase is some(:offered(_)) { return true }
    route = test.plan.route
    not after.silent.has(route[0]) and not after.silent.has(route[route.size - 1])
  })
}

// A silence begins only with a lapsed offer, and ends only by the radio's own call or its removal.
pub fn silences_have_causes(before: State, after: State, caller: Str, now: Moment) -> Bool {
  after.silent.all_changes(before.silent, (radio, _, silence) => {
    if silence is none { return radio == caller or not after.mesh.radios.has(radio) }
    not after.tests.all_changes(before.tests, (id, old_test, _) => {
      was = old_test else return true
      :offered(offer) = was.phase else return true
      has_lapsed = now >= offer.made_at + 60s or timer_has_ended(before, after, id)
      not (has_lapsed and (owes_answer(was, :sender, radio) or owes_answer(was, :receiver, radio)))
    })
  })
}

fn owes_answer(test: SpeedTest, role: Role, radio: Str) -> Bool {
  test.phase is :offered(offer) and is_end(test, role, radio) and offer.accepted_by != some(role)
}

// ## The air

// Two running tests clash only if the map came to show that after they had started, and then
// neither can count.
pub spec fn runs_are_apart(state: State) -> Bool {
  every a: Text {
    every b: Text {
      if a != b
          and state.tests.row(a) is some(one)
          and state.tests.row(b) is some(other)
          and one.phase is :running(run)
          and other.phase is :running(_) {
        run.is_spoiled or not clash(state.mesh, one.plan.route, other.plan.route)
      }
    }
  }
}

pub proof fn runs_begin_apart() { claim runs_are_apart(State {}) }

pub fn links_are_within_earshot(before: Mesh, after: Mesh) -> Bool {
  after.links.all_changes(
    before.links,
    (radios, _, link) => link is none or after.earshot.has(radios),
  )
    and after.earshot.all_changes(
      before.earshot,
      (radios, _, heard) => heard is not none or not after.links.has(radios),
    )
}

pub fn starts_are_clear(before: State, after: State) -> Bool {
  after.tests.all_changes(before.tests, (id, old_test, new_test) => {
    test = new_test else return true
    not starts(old_test, test) or not after.meets_running_test(id, test.plan.route)
  })
}

pub fn channels_stay_put(before: State, after: State) -> Bool {
  after.mesh.links.all_changes(before.mesh.links, (radios, old_link, new_link) => {
    old_link?.channel == new_link?.channel or not after.runs_across(radios)
  })
}

// A run keeps the air until its time to report is up, by the clock or by its timer, or the last of
// its ends says that it's done. Its time to send isn't enough, since a radio counts that from when
// the reply arrives. Unlike `runs_outlast_their_timers`, this covers a run that has no timer, and
// says that only the last end's own call can end one early.
pub fn runs_keep_the_air(before: State, after: State, caller: Str, now: Moment) -> Bool {
  after.tests.all_changes(before.tests, (id, old_test, new_test) => {
    was = old_test else return true
    :running(run) = was.phase else return true
    if new_test?.phase is some(:running(_)) { return true }
    if now >= run.deadline() or timer_has_ended(before, after, id) { return true }
    is_last_end = (run.sent is not none and is_end(was, :receiver, caller))
      or (run.received is not none and is_end(was, :sender, caller))

    is_last_end and new_test is some(test) and has_both_reports(test, was.misses.size)
  })
}

// ## Timers

// An offer gets a timer of 60 s as it's made, and a run one of 90 s as it starts. Neither is cut
// short or put off.
pub fn attempts_keep_their_timers(before: State, after: State) -> Bool {
  are_set = after.tests.all_changes(before.tests, (id, old_test, new_test) => {
    length = match (old_test?.phase, new_test?.phase) {
      (some(:offered(_)), some(:offered(_))) | (some(:running(_)), some(:running(_))) => return true
      (_, some(:offered(_))) => 60s
      (_, some(:running(_))) => 90s
      else => return true
    }

    after.timers.ends.get(id) == some(after.timers.last_reading() + length)
  })

  are_set and after.timers.ends.all_changes(before.timers.ends, (id, old_end, new_end) => {
    match (before.tests.get(id)?.phase, after.tests.get(id)?.phase) {
      (some(:offered(_)), some(:offered(_))) | (some(:running(_)), some(:running(_))) =>
        old_end is none or new_end == old_end
      else => true
    }
  })
}

// Whatever the date says, a run that lacks a report keeps the air until its timer has run out.
// `runs_keep_the_air` alone would let a jump of the clock end it.
pub fn runs_outlast_their_timers(before: State, after: State) -> Bool {
  after.tests.all_changes(before.tests, (id, old_test, new_test) => {
    (some(was), some(test)) = (old_test, new_test) else return true
    if was.phase is not :running(_) or test.phase is :running(_) { return true }
    end = before.timers.ends.get(id) else return true
    after.timers.last_reading() >= end or has_both_reports(test, was.misses.size)
  })
}

// ## Acceptances and reports

// Only an end can accept its own role, and a start takes one end's acceptance of the offer that
// the other has already accepted.
pub fn starts_are_accepted(before: State, after: State, caller: Str) -> Bool {
  after.tests.all_changes(before.tests, (_, old_test, new_test) => {
    test = new_test else return true
    earlier: Role? = if old_test?.phase is some(:offered(offer)) { offer.accepted_by } else { none }
    if test.phase is :offered(offer) and offer.accepted_by is some(role) {
      return old_test?.phase == some(test.phase) or is_end(test, role, caller)
    }

    not starts(old_test, test)
      or (earlier == some(:sender) and is_end(test, :receiver, caller))
      or (earlier == some(:receiver) and is_end(test, :sender, caller))
  })
}

// A run begins with no reports, each end can add its own just once, and a measurement is made of
// both. So no report is carried from one attempt to another. A spoiled run is never measured.
pub fn reports_are_paired(before: State, after: State, caller: Str) -> Bool {
  after.tests.all_changes(before.tests, (_, old_test, new_test) => {
    test = new_test else return true
    match (old_test?.phase, test.phase) {
      (some(:running(was)), :running(run)) =>
        continues(was, run, test, caller) and old_test?.misses == some(test.misses)
      (_, :running(run)) => run.sent is none and run.received is none
      (some(:running(was)), :measured(result)) => {
        run = Run { started_at: result.started_at, sent: result.sent, received: result.received }
        continues(was, run, test, caller) and old_test?.misses == some(test.misses)
      }
      (old_phase, :measured(_)) => old_phase == some(test.phase)
      else => true
    }
  })
}

fn continues(was: Run, run: Run, test: SpeedTest, caller: Str) -> Bool {
  run.started_at == was.started_at
    and (run.is_spoiled or not was.is_spoiled)
    and (run.sent == was.sent or (was.sent is none and is_end(test, :sender, caller)))
    and (run.received == was.received or (was.received is none and is_end(test, :receiver, caller)))
}

// No report that could count is taken with a longer time than its run can last.
pub fn reported_times_are_possible(before: State, after: State) -> Bool {
  after.tests.all_changes(before.tests, (_, old_test, new_test) => {
    some(:running(was)) = old_test?.phase else return true
    match new_test?.phase {
      some(:running(run)) =>
        fits_run(was, :sender, run.sent) and fits_run(was, :receiver, run.received)
      some(:measured(result)) =>
        fits_run(was, :sender, result.sent) and fits_run(was, :receiver, result.received)
      else => true
    }
  })
}

// A report that the run already had may be older than the rule.
fn fits_run(run: Run, role: Role, report: Report?) -> Bool {
  ms = report?.ms else return true
  report == run.report_from(role) or ms <= 90s.ms()
}

// A burst says nothing of what a route can carry. So a new result is fast only if at least half of
// the test's bytes arrived, or an end kept at it for 30 s.
pub fn fast_results_are_sustained(before: State, after: State) -> Bool {
  after.tests.all_changes(before.tests, (_, old_test, new_test) => {
    test = new_test else return true
    :measured(result) = test.phase else return true
    old_test?.phase == some(test.phase)
      or result.is_slower_than(test.plan.slow_below_kbps)
      or result.received.bytes >= test.plan.bytes - result.received.bytes
      or result.sent.ms >= 30s.ms()
      or result.received.ms >= 30s.ms()
  })
}

// ## Allowances

// For as long as a test runs, its bytes stand charged to the day in which it may send.
pub spec fn runs_are_charged(state: State) -> Bool {
  every id: Text {
    if state.tests.row(id) is some(test) and test.phase is :running(run) {
      is_paid_for(state, test.plan.route, test.plan.bytes, run)
    }
  }
}

pub spec fn is_paid_for(state: State, route: Route, bytes: Int, run: Run) -> Bool {
  day = time.date(run.started_at)
  time.date(run.started_at + 60s) == day
    and every i in 1..route.size { state.usage.on(pair(route[i - 1], route[i]), day) >= bytes }
}

pub proof fn runs_begin_charged() { claim runs_are_charged(State {}) }

// A test's whole time to send lies in one day, and its bytes are added to that day on every link.
pub fn starts_are_charged(before: State, after: State, now: Moment) -> Bool {
  today = time.date(now)
  after.tests.all_changes(before.tests, (_, old_test, new_test) => {
    test = new_test else return true
    :running(run) = test.phase else return true
    if not starts(old_test, test) { return true }
    route = test.plan.route
    run.started_at == now and time.date(run.send_by()) == today and every i in 1..route.size {
      after.usage.on(pair(route[i - 1], route[i]), today)
        == before.usage.on(pair(route[i - 1], route[i]), today) + test.plan.bytes
    }
  })
}

// Usage only grows, and stays within the allowance, whichever of the two is changed.
pub fn usage_is_within_allowances(before: State, after: State, now: Moment) -> Bool {
  charges_fit = after.usage.days.all_changes(before.usage.days, (key, old_bytes, new_bytes) => {
    bytes = new_bytes else return false
    link = after.mesh.links.get((key.0, key.1)) else return false
    (old_bytes else 0) <= bytes <= link.daily_allowance_bytes
  })

  charges_fit and after.mesh.links.all_changes(before.mesh.links, (radios, _, new_link) => {
    link = new_link else return true
    after.usage.on(radios, time.date(now)) <= link.daily_allowance_bytes
  })
}

// ## Traces

// A slow route keeps a test of each of its links for as long as it's kept itself, in the route's
// order.
pub spec fn traces_are_whole(state: State) -> Bool {
  every id: Text {
    if state.tests.row(id) is some(test) and was_slow(test) and has_several_links(test) {
      test.link_tests.size == test.plan.route.size - 1 and every i in 0..test.link_tests.size {
        state.tests.row(test.link_tests[i]) is some(link_test)
          and tests_link(link_test.plan, test.plan, i)
      }
    }
  }
}

pub spec fn was_slow(test: SpeedTest) -> Bool {
  test.phase is :measured(measurement) and measurement.is_slower_than(test.plan.slow_below_kbps)
}

pub proof fn traces_begin_whole() { claim traces_are_whole(State {}) }

// Each link gets a matching test that has yet to run. Only a watch's trace may use one that was
// already there, or a recent measurement.
pub fn slow_routes_are_traced(before: State, after: State, now: Moment) -> Bool {
  after.tests.all_changes(before.tests, (_, _, new_test) => {
    test = new_test else return true
    if not needs_trace(test) { return true }
    test.link_tests.size == test.plan.route.size - 1 and every i in 0..test.link_tests.size {
      after.tests.get(test.link_tests[i]) is some(link_test)
        and tests_link(link_test.plan, test.plan, i)
        and (link_test.phase is :waiting or (test.watch is not none and is_recent(link_test, now)))
        and (test.watch is not none or not before.tests.has(test.link_tests[i]))
    }
  })
}

// Earlier results can't let a route off. Either all of its links are yet to be measured, or its
// trace already has a slow one.
pub fn earlier_results_clear_no_route(before: State, after: State) -> Bool {
  after.tests.all_changes(before.tests, (_, _, new_test) => {
    test = new_test else return true
    not needs_trace(test)
      or test.link_tests.all(id => after.tests.get(id)?.phase is some(:waiting))
      or test.link_tests.any(id => after.tests.get(id) is some(link_test) and link_test.is_slow())
  })
}

fn needs_trace(test: SpeedTest) -> Bool {
  :measured(measurement) = test.phase else return false
  has_several_links(test) and measurement.is_slower_than(test.plan.slow_below_kbps)
}

pub fn is_recent(test: SpeedTest, now: Moment) -> Bool {
  test.phase is :measured(measurement) and 0s <= now - measurement.started_at < 30m
}

// The narrower plan is for the link at this position, with the same size and threshold.
pub fn tests_link(narrower: Plan, plan: Plan, link: Int) -> Bool {
  0 <= link < plan.route.size - 1
    and narrower.route.size == 2
    and narrower.route[0] == plan.route[link]
    and narrower.route[1] == plan.route[link + 1]
    and narrower.bytes == plan.bytes
    and narrower.slow_below_kbps == plan.slow_below_kbps
}

// ## What only the administrator may do

// This takes in the radios' tokens.
pub fn map_is_unchanged(before: Mesh, after: Mesh) -> Bool {
  after.radios.all_changes(before.radios, (_, _, _) => false)
    and after.channels.all_changes(before.channels, (_, _, _) => false)
    and after.links.all_changes(before.links, (_, _, _) => false)
    and after.earshot.all_changes(before.earshot, (_, _, _) => false)
}

// All that a radio or a job can add is a watch's own test once its turn has come, or a narrower
// test along with the slow result that it traces.
pub fn adds_only_due_tests(before: State, after: State, now: Moment) -> Bool {
  after.tests.all_changes(before.tests, (id, old_test, new_test) => {
    (none, some(test)) = (old_test, new_test) else return true
    if test.watch is some(tag) {
      watch = before.watches.get(tag.name) else return false
      return test.plan == watch.plan and watch.next_at <= now
    }

    route_id = test.route_test else return false
    before.tests.get(route_id)?.phase is some(:running(_))
      and after.tests.get(route_id) is some(route_test)
      and route_test.is_slow()
      and route_test.link_tests.has(id)
  })
}

pub fn removes_no_test(before: State, after: State) -> Bool {
  after.tests.all_changes(before.tests, (_, _, new_test) => new_test is not none)
}

pub fn watches_are_the_same(before: State, after: State) -> Bool {
  after.watches.all_changes(before.watches, (_, old_watch, new_watch) => {
    old_watch is not none and new_watch is not none
  })
}

// Only its ends can move a test on, until it's overdue, and they can't cancel it.
pub fn changes_only_own_tests(before: State, after: State, caller: Str, now: Moment) -> Bool {
  after.tests.all_changes(before.tests, (id, old_test, new_test) => {
    (some(was), some(test)) = (old_test, new_test) else return true
    is_overdue = (was.deadline() is some(due) and now >= due)
      or (was.holds_air() and timer_has_ended(before, after, id))

    test == was
      or (test.phase is not :canceled
        and (is_end(was, :sender, caller) or is_end(was, :receiver, caller) or is_overdue))
  })
}

// ## Watches

// All of a watch's tests but its latest have ended, so it never has two that are unfinished.
pub spec fn watches_have_one_open_test(state: State) -> Bool {
  every id: Text {
    if state.tests.row(id) is some(test)
        and test.watch is some(tag)
        and state.watches.row(tag.name) is some(watch)
        and watch.id == tag.id {
      id == watch.latest or test.phase is :measured(_) | :failed | :expired | :canceled
    }
  }
}

pub proof fn watches_begin_with_one_open_test() { claim watches_have_one_open_test(State {}) }

// A watch's latest test is always there, and names that watch.
pub spec fn watches_have_their_latest(state: State) -> Bool {
  every name: Text {
    if state.watches.row(name) is some(watch) {
      state.tests.row(watch.latest) is some(test) and test.watch is some(tag) and tag.name == name
    }
  }
}

pub proof fn watches_begin_with_their_latest() { claim watches_have_their_latest(State {}) }

// A test that's queued for a watch is the one that it asks for, and takes over as its latest.
pub fn watches_track_their_tests(before: State, after: State) -> Bool {
  after.tests.all_changes(before.tests, (id, old_test, new_test) => {
    (none, some(test)) = (old_test, new_test) else return true
    tag = test.watch else return true
    watch = after.watches.get(tag.name) else return false
    watch.id == tag.id
      and watch.plan == test.plan
      and watch.latest == id
      and before.watches.get(tag.name)?.latest != some(id)
  })
}

// A watch's latest test gives way only to a new one, and only once it has ended.
pub fn watches_wait_for_their_tests(before: State, after: State) -> Bool {
  after.watches.all_changes(before.watches, (name, old_watch, new_watch) => {
    watch = new_watch else return true
    if old_watch is some(was) {
      if watch.latest == was.latest { return true }
      previous = after.tests.get(was.latest) else return false
      if previous.is_open() { return false }
    }

    tag = after.tests.get(watch.latest)?.watch else return false
    not before.tests.has(watch.latest) and tag.name == name
  })
}

// A watch's first turn is one period after it's made. From then on it changes only when a turn has
// come, and moves to the first one that hasn't. Each that it passes is skipped or queues a test.
pub fn turns_are_taken_once(before: State, after: State, now: Moment) -> Bool {
  after.watches.all_changes(before.watches, (_, old_watch, new_watch) => {
    watch = new_watch else return true
    period = 1h * watch.every_hours
    was = old_watch else return watch.next_at == now + period and watch.skipped == 0
    queued = if watch.latest == was.latest { 0 } else { 1 }
    (watch.id, watch.plan, watch.every_hours) == (was.id, was.plan, was.every_hours)
      and was.next_at <= now < watch.next_at <= now + period
      and watch.next_at == was.next_at + period * (watch.skipped - was.skipped + queued)
  })
}

// Once a watch's route has been charged, each of its links could still run a matching test that's
// waiting.
pub fn watches_leave_room(before: State, after: State, now: Moment) -> Bool {
  after.tests.all_changes(before.tests, (_, old_test, new_test) => {
    test = new_test else return true
    if test.phase is not :offered(_) or old_test?.phase is some(:offered(_)) { return true }
    route = test.plan.route
    test.watch is none or not has_several_links(test) or every i in 0..route.size - 1 {
      radios = pair(route[i], route[i + 1])
      charged = before.usage.on(radios, time.date(now)) + test.plan.bytes
      evidence.oldest_waiting(before.tests, test.plan, i, now) is none
        or (before.mesh.links.get(radios) is some(link)
          and link.daily_allowance_bytes - charged >= test.plan.bytes)
    }
  })
}

// ## Terms that several sections use

fn starts(old_test: SpeedTest?, test: SpeedTest) -> Bool {
  test.phase is :running(_) and old_test?.phase is not some(:running(_))
}

fn is_end(test: SpeedTest, role: Role, radio: Str) -> Bool {
  route = test.plan.route
  match role {
    :sender => radio == route[0]
    :receiver => radio == route[route.size - 1]
  }
}

pub fn has_several_links(test: SpeedTest) -> Bool { test.plan.route.size > 2 }

// The test had a timer before this change, and the change's own reading has reached it.
fn timer_has_ended(before: State, after: State, id: Str) -> Bool {
  before.timers.ends.get(id) is some(end) and after.timers.last_reading() >= end
}

// Of the attempt that came after this many misses, and that has now ended.
fn has_both_reports(test: SpeedTest, earlier_misses: Int) -> Bool {
  miss = test.misses.get(earlier_misses) else return test.phase is :measured(_)
  miss.run is some(run) and run.sent is not none and run.received is not none
}
