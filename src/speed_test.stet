// One speed test, and the steps that take it from the queue to its result.

import error
import ./mesh { ByteCount }
import ./route { Route }

pub const time_to_accept = 60s
pub const time_to_send = 60s

pub type TestSize = ByteCount where it >= 1
pub type Kbps = Int where 1 <= it <= 1_000_000_000

// What the administrator asks for. It never changes.
pub data Plan { route: Route, bytes: TestSize, slow_below_kbps: Kbps }

pub type Role = sender | receiver

pub fn Role.opposite(self) -> Role {
  if self is :sender { :receiver } else { :sender }
}

pub fn Plan.radio_for(self, role: Role) -> Str {
  if role is :sender { @route[0] } else { @route[@route.size - 1] }
}

// Relays have no role. They only forward the bytes.
pub fn Plan.role_of(self, radio: Str) -> Role? {
  if radio == @radio_for(:sender) { return :sender }
  if radio == @radio_for(:receiver) { :receiver } else { none }
}

// Only the first acceptance is kept here, since the second starts the test.
pub data Offer { made_at: Moment, accepted_by: Role? = none }

pub fn Offer.deadline(self) -> Moment { @made_at + time_to_accept }

pub data Run { started_at: Moment }

pub fn Run.send_by(self) -> Moment { @started_at + time_to_send }

pub type Phase = waiting | offered(Offer) | running(Run) | canceled

pub data SpeedTest { plan: Plan, queued_at: Moment, phase: Phase = :waiting }

pub fn SpeedTest.is_running(self) -> Bool { @phase is :running(_) }

// A test holds its radios and its airspace from the offer on, so that it can start once accepted.
pub fn SpeedTest.holds_air(self) -> Bool { @phase is :offered(_) | :running(_) }

pub fn SpeedTest.is_open(self) -> Bool { @phase is :waiting | :offered(_) | :running(_) }

pub fn SpeedTest.offer(edit self, now: Moment) {
  require @phase is :waiting

  @phase = :offered(Offer { made_at: now })
}

// Returns whether this acceptance started the test. Accepting again changes nothing.
pub fn SpeedTest.accept(edit self, role: Role, now: Moment) -> Bool {
  if @is_running() { return false }
  :offered(offer) = @phase else fail attempt_over()
  if now >= offer.deadline() { fail attempt_over() }

  if offer.accepted_by == some(role.opposite()) {
    @phase = :running(Run { started_at: now })
    return true
  }

  @phase = :offered(Offer { ..offer, accepted_by: role })
  false
}

// Radios can't be stopped once they've started, so a running test has to keep the air.
pub fn SpeedTest.cancel(edit self) {
  match @phase {
    :waiting | :offered(_) | :canceled => @phase = :canceled
    :running(_) => fail error.conflict("the test is on the air", code: "running")
  }
}

fn attempt_over() -> error.Error {
  error.conflict("that attempt isn't under way", code: "attempt_over")
}
