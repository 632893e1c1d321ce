// A test and its results, as the administrator sees them.

import json { Json }
import ./invariants { was_slow }
import ./measurement { Kbps, Report }
import ./route { Route }
import ./speed_test { Miss, MissReason, Phase, SpeedTest, TestSize }
import ./state { State }
import ./tracing { Conclusion, Finding, Trace, Verdict }

pub data TestView is Json {
  id: Text,
  route: Route,
  bytes: TestSize,
  slow_below_kbps: Kbps,
  queued_at: Moment,
  status: Text,
  measurement: MeasurementView?,
  missed_attempts: List<MissView>,
  trace: TraceView?,
  route_test: Text?,
  watch: Text?,
}

pub data MeasurementView {
  attempt: Int,
  started_at: Moment,
  sent: Report,
  received: Report,
  kbps: Int,
  is_slow: Bool,
}

pub data MissView { reason: MissReason, ended_at: Moment, sent: Report?, received: Report? }

pub data TraceView {
  conclusion: Conclusion,
  suspects: List<FindingView>,
  cleared: List<FindingView>,
}

pub data FindingView { link: Route, verdict: Verdict, test: Text, measurement: MeasurementView? }

table status(phase: Phase) -> Str {
  :waiting     => "waiting"
  :offered(_)  => "offered"
  :running(_)  => "running"
  :measured(_) => "measured"
  :failed      => "failed"
  :expired     => "expired"
  :canceled    => "canceled"
}

fn view_measurement(test: SpeedTest) -> MeasurementView? {
  claim (result is not none) == (test.phase is :measured(_))
  claim if result is some(shown) and test.phase is :measured(measurement) {
    shown.sent == measurement.sent
      and shown.received == measurement.received
      and shown.is_slow == was_slow(test)
      and shown.is_slow == (shown.kbps < test.plan.slow_below_kbps)
  }

  :measured(measurement) = test.phase else return none
  MeasurementView {
    attempt: test.attempt(),
    started_at: measurement.started_at,
    sent: measurement.sent,
    received: measurement.received,
    kbps: measurement.kbps(),
    is_slow: measurement.is_slower_than(test.plan.slow_below_kbps),
  }
}

fn view_miss(miss: Miss) -> MissView {
  MissView {
    reason: miss.reason,
    ended_at: miss.ended_at,
    sent: miss.run?.sent,
    received: miss.run?.received,
  }
}

fn view_finding(finding: Finding) -> FindingView {
  FindingView {
    link: finding.test.plan.route,
    verdict: finding.verdict(),
    test: finding.id,
    measurement: view_measurement(finding.test),
  }
}

fn view_trace(found: Trace) -> TraceView {
  claim result.conclusion == found.conclusion()
  claim are_shown(found.suspects, result.suspects) and are_shown(found.cleared, result.cleared)

  // No link is shown as cleared or slow without a measurement beside it that says so.
  claim every link in result.cleared { link.measurement?.is_slow == some(false) }
  claim every link in result.suspects {
    link.measurement?.is_slow == if link.verdict is :slow { some(true) } else { none }
  }

  TraceView {
    conclusion: found.conclusion(),
    suspects: found.suspects.map(finding => view_finding(finding)),
    cleared: found.cleared.map(finding => view_finding(finding)),
  }
}

spec fn are_shown(findings: [Finding], shown: [FindingView]) -> Bool {
  shown.size == findings.size and every i in 0..shown.size {
    shown[i].test == findings[i].id
      and shown[i].link == findings[i].test.plan.route
      and shown[i].verdict == findings[i].verdict()
      and shown[i].measurement == view_measurement(findings[i].test)
  }
}

pub fn view(state: State, id: Str, test: SpeedTest) -> TestView {
  TestView {
    id,
    route: test.plan.route,
    bytes: test.plan.bytes,
    slow_below_kbps: test.plan.slow_below_kbps,
    queued_at: test.queued_at,
    status: status(test.phase),
    measurement: view_measurement(test),
    missed_attempts: test.misses.map(miss => view_miss(miss)),
    trace: tracing.trace_of(state, id, test).map(found => view_trace(found)),
    route_test: test.route_test,
    watch: test.watch?.name,
  }
}
