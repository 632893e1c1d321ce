// One speed test, and the steps that take it from the queue to its result.

import error
import ./measurement { Kbps, Measurement, Report }
import ./mesh { ByteCount, Name }
import ./route { Route }

const time_in_queue = 168h
pub const time_to_accept = 60s
pub const time_to_send = 60s
pub const time_to_report = 30s  // after the time to send

// The pause after each attempt that didn't count. The test fails when there are none left.
const retry_pauses = [1m, 5m, 25m, 125m]

pub type TestSize = ByteCount where it >= 1

// What the administrator asks for. It never changes.
pub data Plan { route: Route, bytes: TestSize, slow_below_kbps: Kbps }

pub fn Plan.is_of_one_link(self) -> Bool { @route.size == 2 }

// Tests of one link match if they have the same key.
pub data LinkKey { sender: Text, receiver: Text, bytes: Int, slow_below_kbps: Int }
pub LinkKey is Ordered

// The key of the tests that match the route's link at this position.
pub fn Plan.link_key(self, link: Int) -> LinkKey {
  (sender, receiver) = (@route[link], @route[link + 1])
  LinkKey { sender, receiver, bytes: @bytes, slow_below_kbps: @slow_below_kbps }
}

// The key of a test of one link. A test of several has none.
pub fn Plan.own_link(self) -> LinkKey? {
  if @is_of_one_link() { @link_key(0) } else { none }
}

pub type Role = sender | receiver

pub fn Role.opposite(self) -> Role {
  if self is :sender { :receiver } else { :sender }
}

pub fn Plan.radio_for(self, role: Role) -> Str {
  if role is :sender { @route[0] } else { @route[@route.size - 1] }
}

// Relays have no role. They only forward the bytes.
pub fn Plan.role_of(self, radio: Str) -> Role? {
  if radio == @radio_for(:sender) { return :sender }
  if radio == @radio_for(:receiver) { :receiver } else { none }
}

pub type StageKind = offer | run | pause

// An offer, a run, or the pause before a retry, as the clock has it. Each has a timer too. Its kind
// tells an offer from a pause of the same length, if a clock that's set back begins both at once.
pub data Stage { kind: StageKind, began: Moment, length: Duration }

pub fn Stage.ends_at(self) -> Moment { @began + @length }

// Only the first acceptance is kept here, since the second starts the test.
pub data Offer { made_at: Moment, accepted_by: Role? = none }

fn Offer.stage(self) -> Stage {
  Stage { kind: :offer, began: @made_at, length: time_to_accept }
}

pub fn Offer.deadline(self) -> Moment { @stage().ends_at() }

pub data Run {
  started_at: Moment,
  sent: Report? = none,
  received: Report? = none,
  is_spoiled: Bool = false,  // The map has since shown that another test was interfering.
}

fn Run.stage(self) -> Stage {
  Stage { kind: :run, began: @started_at, length: time_to_send + time_to_report }
}

// The rules in invariants.stet call these two, and so wouldn't notice a slip in them.
pub fn Run.send_by(self) -> Moment {
  claim result == @started_at + 60s

  @started_at + time_to_send
}

pub fn Run.deadline(self) -> Moment {
  claim result == @started_at + 90s

  @stage().ends_at()
}

pub fn Run.report_from(self, role: Role) -> Report? {
  if role is :sender { @sent } else { @received }
}

pub type MissReason = unaccepted | unreported | mismatched | interfered | incomplete

type Outcome = counts(Measurement) | missed(MissReason)

// Returns none until both ends have reported.
fn Run.outcome(self, plan: Plan) -> Outcome? {
  (sent, received) = (try @sent, try @received)
  if @is_spoiled { return :missed(:interfered) }
  if received.bytes > sent.bytes { return :missed(:mismatched) }
  measurement = Measurement { started_at: @started_at, sent, received }
  if measurement.broke_off(plan.bytes) and not measurement.is_slower_than(plan.slow_below_kbps) {
    return :missed(:incomplete)
  }

  :counts(measurement)
}

// An attempt that didn't count. Its reports are kept to be shown, and are never used again.
pub data Miss { reason: MissReason, ended_at: Moment, run: Run? }

pub type Phase =
  | waiting
  | offered(Offer)
  | running(Run)
  | measured(Measurement)
  | failed
  | expired
  | canceled

// The watch that queued a test. A deleted watch's name may be used again, but not its id.
pub data WatchTag { id: Text, name: Name }

pub data SpeedTest {
  plan: Plan,
  queued_at: Moment,
  phase: Phase = :waiting,
  misses: List<Miss> = [],
  link_tests: List<Text> = [],  // if this one was slow, the test that each link is judged by
  route_test: Text? = none,     // the slow test that this one was queued to trace
  watch: WatchTag? = none,

  // Sorts results in the order that they were saved, whatever the clock said. It's empty until the
  // test is measured, and in those that an earlier build measured.
  result_id: Text = "",
}

// The number of the attempt that's under way, or that counted, or else of the next one.
pub fn SpeedTest.attempt(self) -> Int { @misses.size + 1 }

pub fn SpeedTest.is_running(self) -> Bool { @phase is :running(_) }

// A test holds its radios and its airspace from the offer on, so that it can start once accepted.
pub fn SpeedTest.holds_air(self) -> Bool { @phase is :offered(_) | :running(_) }

pub fn SpeedTest.is_open(self) -> Bool { @phase is :waiting | :offered(_) | :running(_) }

pub fn SpeedTest.is_slow(self) -> Bool {
  @phase is :measured(measurement) and measurement.is_slower_than(@plan.slow_below_kbps)
}

pub fn SpeedTest.expires_at(self) -> Moment { @queued_at + time_in_queue }

// Returns none if the test has ended, or is waiting for its first attempt.
pub fn SpeedTest.stage(self) -> Stage? {
  match @phase {
    :waiting => {
      miss = try @misses.last()
      Stage { kind: :pause, began: miss.ended_at, length: retry_pauses[@misses.size - 1] }
    }
    :offered(offer) => offer.stage()
    :running(run) => run.stage()
    :measured(_) | :failed | :expired | :canceled => none
  }
}

// When the clock says to give up on it. The end of a pause only lets it be offered again.
pub fn SpeedTest.deadline(self) -> Moment? {
  // No test waits for ever on a radio that has gone silent.
  claim (result is not none) == @is_open()

  if @phase is :waiting { return @expires_at() }
  (try @stage()).ends_at()
}

// A pause is over as soon as either the clock or its timer says so.
pub fn SpeedTest.is_ready(self, now: Moment, timer_has_run_out: Bool) -> Bool {
  if @phase is not :waiting or now >= @expires_at() { return false }
  pause = @stage() else return true
  timer_has_run_out or now >= pause.ends_at()
}

pub fn SpeedTest.offer(edit self, now: Moment) {
  require @phase is :waiting

  @phase = :offered(Offer { made_at: now })
}

// Returns whether this acceptance started the test. Accepting again changes nothing.
pub fn SpeedTest.accept(edit self, role: Role, attempt: Int, now: Moment) -> Bool {
  // Accepting one attempt says nothing about another.
  claim if attempt != (old self).attempt() { fails and identical(self, old self) }

  // An acceptance that comes in time is always taken, and the second end's starts the test.
  claim if attempt == (old self).attempt() and old @phase is :offered(offer) {
    if now >= offer.made_at + 60s {
      fails
    } else if offer.accepted_by is some(first) and first != role {
      succeeds and result and @phase == :running(Run { started_at: now })
    } else {
      succeeds and not result and @phase == :offered(Offer { ..offer, accepted_by: role })
    }
  }

  if attempt != @attempt() { fail attempt_over() }
  if @is_running() { return false }
  :offered(offer) = @phase else fail attempt_over()
  if now >= offer.deadline() { fail attempt_over() }

  if offer.accepted_by == some(role.opposite()) {
    @phase = :running(Run { started_at: now })
    return true
  }

  @phase = :offered(Offer { ..offer, accepted_by: role })
  false
}

// The first report is held until the other end's comes, and the second ends the attempt.
pub fn SpeedTest.report(edit self, role: Role, attempt: Int, report: Report, now: Moment) {
  // A report on any other attempt changes nothing.
  claim if attempt != (old self).attempt() { identical(self, old self) }

  // A test is measured by this report, along with the other end's report on the same run.
  claim if @phase is :measured(measurement) and old @phase is :running(run) {
    if role is :sender {
      measurement.sent == report and run.received == some(measurement.received)
    } else {
      measurement.received == report and run.sent == some(measurement.sent)
    }
  }

  // An end's first report is always taken if it's in time and no larger than the test. The second
  // end's makes a measurement, unless the run was spoiled, more arrived than was sent, or it broke
  // off without being slow.
  claim if attempt == (old self).attempt()
      and old @phase is :running(run)
      and run.report_from(role) is none {
    if now >= run.started_at + 90s or report.bytes > (old self).plan.bytes {
      fails
    } else if run.report_from(role.opposite()) is some(other) {
      (sent, received) = if role is :sender { (report, other) } else { (other, report) }
      succeeds
        and not @is_running()
        and (@phase is :measured(_)) == (not run.is_spoiled and can_count(@plan, sent, received))
    } else {
      succeeds and @phase is :running(held) and held.report_from(role) == some(report)
    }
  }

  if @earlier_report(role, attempt) is some(earlier) {
    if earlier == report { return }
    fail error.conflict("that end has already reported something else", code: "already_reported")
  }

  :running(so_far) = @phase else fail attempt_over()
  if attempt != @attempt() or now >= so_far.deadline() { fail attempt_over() }
  error.check(report.bytes <= @plan.bytes, "that's more than the test's size", code: "too_large")

  var run = so_far
  if role is :sender { run.sent = report } else { run.received = report }
  @phase = :running(run)
  outcome = run.outcome(@plan) else return
  match outcome {
    :counts(measurement) => @phase = :measured(measurement)
    :missed(reason) => @miss(reason, now)
  }
}

spec fn can_count(plan: Plan, sent: Report, received: Report) -> Bool {
  ms = max(sent.ms, received.ms)
  received.bytes <= sent.bytes
    and (received.bytes * 2 >= plan.bytes
      or ms >= 30_000
      or received.bytes * 8 < plan.slow_below_kbps * ms)
}

fn SpeedTest.earlier_report(self, role: Role, attempt: Int) -> Report? {
  if 1 <= attempt <= @misses.size { return (try @misses[attempt - 1].run).report_from(role) }
  if attempt != @attempt() { return none }
  match @phase {
    :running(run) => run.report_from(role)
    :measured(measurement) => if role is :sender { measurement.sent } else { measurement.received }
    else => none
  }
}

// A spoiled run still keeps the air, since its radios may go on sending.
pub fn SpeedTest.spoil(edit self) {
  if @phase is :running(run) { @phase = :running(Run { ..run, is_spoiled: true }) }
}

// Moves on a test whose time is up.
pub fn SpeedTest.time_out(edit self, now: Moment) {
  require @is_open()

  // It then holds nobody up, and isn't overdue.
  claim not @holds_air() and if @deadline() is some(next) { now < next }

  match @phase {
    :offered(_) => @miss(:unaccepted, now)
    :running(_) => @miss(:unreported, now)
    else => @phase = :expired
  }
}

// Ends the attempt that's under way without a result, and queues another if any are left.
fn SpeedTest.miss(edit self, reason: MissReason, now: Moment) {
  run: Run? = if @phase is :running(ended) { ended } else { none }
  @misses.push(Miss { reason, ended_at: now, run })
  @phase = if @misses.size > retry_pauses.size {
    :failed
  } else if now >= @expires_at() {
    :expired
  } else {
    :waiting
  }
}

// Radios can't be stopped once they've started, so a running test has to keep the air.
pub fn SpeedTest.cancel(edit self) {
  match @phase {
    :waiting | :offered(_) | :canceled => @phase = :canceled
    :running(_) => fail error.conflict("the test is on the air", code: "running")
    :measured(_) | :failed | :expired => fail error.conflict("the test has ended", code: "ended")
  }
}

pub fn attempt_over() -> error.Error {
  error.conflict("that attempt isn't under way", code: "attempt_over")
}
