// Tracing a slow route to the links that could explain it.
//
// Each link is tested by itself. Halving the route would take fewer tests, but it would cross the
// slow link again at every level, and it's a link's allowance that is scarce.

import server/saved_state { Tx }
import ./evidence
import ./invariants { has_several_links, tests_link, traces_are_whole, was_slow }
import ./route { Route }
import ./speed_test { Plan, SpeedTest }
import ./state { State, Tests }

// Returns the test that each link is to be judged by, in the route's order. Only a watch's trace
// uses existing ones.
pub fn choose_link_tests(
  edit tests: Tests,
  edit tx: Tx,
  route_test: Str,
  slow: SpeedTest,
) -> List<Text> {
  claim result.size == slow.plan.route.size - 1
  claim only_adds(old tests, tests, result, route_test)
  claim every i in 0..result.size {
    evidence.can_judge(tests, result[i], slow.plan, i, (old tx).now)
      and if slow.watch is none { is_queued(old tests, tests, result[i], slow.plan, i) }
  }

  claim (every id in result { tests.row(id)?.phase is some(:waiting) })
    or any id in result { tests.row(id) is some(test) and was_slow(test) }

  existing: List<Text?> = if slow.watch is none {
    List.filled(slow.plan.route.size - 1, none)
  } else {
    evidence.find(tests, slow.plan, tx.now)
  }

  queue_link_tests(edit tests, edit tx, route_test, slow.plan, existing)
}

// Queues a test of each link that has no existing one, in the route's direction. These ignore the
// queue's quota, so that a full queue can't lose a trace.
fn queue_link_tests(
  edit tests: Tests,
  edit tx: Tx,
  route_test: Str,
  plan: Plan,
  existing: [Text?],
) -> List<Text> {
  require existing.size == plan.route.size - 1

  claim result.size == existing.size and only_adds(old tests, tests, result, route_test)
  claim fills_gaps(old tests, tests, result, plan, existing)

  var ids = List<Text>()
  for i, found in existing {
    invariant ids.size == i and only_adds(old tests, tests, ids, route_test)

    // Each link so far has its test, which a later link's new one can't replace.
    invariant fills_gaps(old tests, tests, ids, plan, existing)

    if found is some(shared) {
      ids.push(shared)
      continue
    }

    id = tx.new_id()
    link: Route = [plan.route[i], plan.route[i + 1]]
    tests.insert(id, SpeedTest {
      plan: Plan { ..plan, route: link },
      queued_at: tx.now,
      route_test,
    })

    ids.push(id)
  }

  ids
}

// Each of the plan's first links has its existing test, or else a new one.
spec fn fills_gaps(
  before: Tests,
  after: Tests,
  ids: [Text],
  plan: Plan,
  existing: [Text?],
) -> Bool {
  ids.size <= existing.size and every i in 0..ids.size {
    if existing[i] is some(shared) {
      ids[i] == shared
    } else {
      is_queued(before, after, ids[i], plan, i)
    }
  }
}

spec fn is_queued(before: Tests, after: Tests, id: Str, plan: Plan, link: Int) -> Bool {
  before.row(id) is none
    and after.row(id) is some(test)
    and test.phase is :waiting
    and tests_link(test.plan, plan, link)
}

// No test has changed, shared ones included, and any that's new is among these narrower tests.
spec fn only_adds(before: Tests, after: Tests, ids: [Text], route_test: Str) -> Bool {
  every id: Text {
    identical(after.row(id), before.row(id))
      or (before.row(id) is none
        and ids.has(id)
        and after.row(id) is some(added)
        and added.phase is :waiting
        and added.watch is none
        and added.route_test is some(parent)
        and parent == route_test)
  }
}

pub type Verdict = slow | clear | pending | unmeasured

// What one link's own test showed.
pub data Finding { id: Text, test: SpeedTest }

pub fn Finding.verdict(self) -> Verdict {
  // Only a measurement can clear a link or call it slow.
  claim if @test.phase is :measured(measurement) {
    result == if measurement.is_slower_than(@test.plan.slow_below_kbps) { :slow } else { :clear }
  } else {
    result == if @test.phase is :failed | :expired | :canceled { :unmeasured } else { :pending }
  }

  if @test.is_slow() { return :slow }
  if @test.phase is :measured(_) { return :clear }
  if @test.is_open() { :pending } else { :unmeasured }
}

// Every link of a slow route is a suspect until it has been cleared.
pub type Trace { pub readonly suspects: List<Finding>, pub readonly cleared: List<Finding> }
  claim every finding in @suspects { finding.verdict() is not :clear }
  claim every finding in @cleared { finding.verdict() is :clear }

spec fn Trace.findings(self) -> [Finding] { @suspects + @cleared }

spec fn Trace.has(self, verdict: Verdict) -> Bool {
  any finding in @findings() { finding.verdict() == verdict }
}

// Returns none unless the test was slow. A test of one link is its own evidence.
pub fn trace_of(state: State, id: Str, test: SpeedTest) -> Trace? {
  claim (result is not none) == was_slow(test)

  // Each link of the route is in the trace, and nothing else is. Each is judged by a saved test of
  // that link alone.
  claim if traces_are_whole(state) and state.tests.row(id) == some(test) and result is some(found) {
    (every link in 0..test.plan.route.size - 1 {
      any finding in found.findings() { tests_link(finding.test.plan, test.plan, link) }
    })
      and every finding in found.findings() {
        state.tests.row(finding.id) == some(finding.test)
          and any link in 0..test.plan.route.size - 1 {
            tests_link(finding.test.plan, test.plan, link)
          }
      }
  }

  if not test.is_slow() { return none }
  if test.plan.is_of_one_link() { return sort_out([Finding { id, test }]) }
  findings = test.link_tests.map(link_test => Finding {
    id: link_test,
    test: state.tests.get(link_test) else panic("a trace's tests are kept"),
  })

  sort_out(findings)
}

fn sort_out(findings: [Finding]) -> Trace {
  claim every finding in findings {
    result.cleared.has(finding) == (finding.verdict() is :clear)
      and result.suspects.has(finding) == (finding.verdict() is not :clear)
  }

  Trace {
    suspects: findings.filter(finding => finding.verdict() is not :clear),
    cleared: findings.filter(finding => finding.verdict() is :clear),
  }
}

pub type Conclusion = tracing | slow_links_found | inconclusive | no_single_link

pub fn Trace.conclusion(self) -> Conclusion {
  // Nothing is concluded early, no link is blamed without being slow, and the links are let off
  // only if every one of them was measured and fast.
  claim match result {
    :tracing => @has(:pending)
    :slow_links_found => @has(:slow) and not @has(:pending)
    :inconclusive => @has(:unmeasured) and not @has(:slow) and not @has(:pending)
    :no_single_link => not @has(:unmeasured) and not @has(:slow) and not @has(:pending)
  }

  if @suspects.any(finding => finding.verdict() is :pending) { return :tracing }
  if @suspects.any(finding => finding.verdict() is :slow) { return :slow_links_found }
  if @suspects.is_empty() { :no_single_link } else { :inconclusive }
}

// A trace that uses earlier measurements has a slow one among them, by the rules in
// invariants.stet. So it can't let its links off, whatever becomes of the others.
pub proof fn slow_link_is_never_let_off(state: State, id: Str, test: SpeedTest, link: Int) {
  require has_several_links(test) and 0 <= link < test.link_tests.size
  require state.tests.row(test.link_tests[link]) is some(link_test) and was_slow(link_test)

  claim if trace_of(state, id, test) is some(found) {
    found.conclusion() is :tracing | :slow_links_found
  }
}
