// What the two ends of a test saw, and the speed that follows from it.

import ./mesh { ByteCount }

const long_enough = 30s  // An attempt that lasts this long counts, however little of it arrives.

pub type Kbps = Int where 1 <= it <= 1_000_000_000

// Milliseconds. This allows more than a radio may report, since older saved reports have to open.
pub type Elapsed = Int where 1 <= it <= 600_000

// The bytes that one end sent or received, and how long that took it.
pub data Report { bytes: ByteCount, ms: Elapsed }

pub data Measurement { started_at: Moment, sent: Report, received: Report }
  where received.bytes <= sent.bytes

// Only the bytes that arrived count, over the longer of the two times. So neither a sender's buffer
// nor a short burst at the receiver can make a slow route look fast.
pub fn Measurement.kbps(self) -> Int { @received.bytes * 8 / max(@sent.ms, @received.ms) }

pub fn Measurement.is_slower_than(self, threshold: Kbps) -> Bool {
  // It's fast enough only if it is by both ends' clocks, and rounding never tips it either way.
  claim result
    == (@received.bytes * 8 < threshold * @sent.ms
      or @received.bytes * 8 < threshold * @received.ms)

  @kbps() < threshold
}

// Too little arrived, in too short a time, to show that the route can keep its speed up.
pub fn Measurement.broke_off(self, planned: ByteCount) -> Bool {
  @received.bytes * 2 < planned and max(@sent.ms, @received.ms) < long_enough.ms()
}
