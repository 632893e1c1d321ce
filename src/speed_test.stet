// One speed test, and the steps that take it from the queue to its result.

import ./mesh { ByteCount }
import ./route { Route }

pub type TestSize = ByteCount where it >= 1
pub type Kbps = Int where 1 <= it <= 1_000_000_000

// What the administrator asks for. It never changes.
pub data Plan { route: Route, bytes: TestSize, slow_below_kbps: Kbps }

pub type Phase = waiting | canceled

pub data SpeedTest { plan: Plan, queued_at: Moment, phase: Phase = :waiting }

pub fn SpeedTest.is_open(self) -> Bool { @phase is :waiting }

pub fn SpeedTest.cancel(edit self) { @phase = :canceled }
