// Clearing out old tests, when the administrator asks.

import ./access { Admin }
import ./evidence
import ./speed_test { SpeedTest }
import ./state { State, database }

// Radios' changes wait for each batch. It also needs memory, of which 500 tests can take too much
// when the service is full.
const batch_size = 100

// Returns how many tests it removed. Each batch is saved before the next begins.
pub fn prune(admin: Admin, cutoff: Moment) -> Int {
  claim before remove_old(_, _, given) { given == cutoff }

  // A sweep may pass a test that's needed only by one that it goes on to remove. At worst a slow
  // route goes first, then a measurement that it used, and then the one that replaced that.
  var removed = 0
  for _ in 0..3 {
    count = sweep(admin, cutoff)
    if count == 0 { break }
    removed += count
  }

  removed
}

// Goes through every test, since their ids aren't in order of time if the clock has been set back.
fn sweep(admin: Admin, cutoff: Moment) -> Int {
  var removed = 0, last: Text? = none
  loop {
    (count, ids) = database.change(admin, (state, tx) => {
      tx.allow_when_full()
      batch = state.tests.all().after(last).limit(batch_size).keys()
      (remove_old(edit state, batch, cutoff), batch)
    })

    removed += count
    if ids.size < batch_size { return removed }
    last = ids[batch_size - 1]
  }
}

// Removes those of these tests that can go, and returns how many that was.
fn remove_old(edit state: State, ids: [Text], cutoff: Moment) -> Int {
  claim identical(state, State { ..old state, tests: state.tests })
  claim removes_only_old(old state, state, cutoff)
  claim keeps_last_results(old state, state)

  var removed = 0
  for id in ids {
    invariant removes_only_old(old state, state, cutoff)
    invariant keeps_last_results(old state, state)

    if state.tests.get(id) is some(test) and can_remove(state, id, test, cutoff) {
      state.tests.remove(id)
      removed += 1
    }
  }

  removed
}

// Each test is untouched, or else it had ended, was queued before the cutoff and isn't needed.
spec fn removes_only_old(before: State, after: State, cutoff: Moment) -> Bool {
  every id: Text {
    identical(after.tests.row(id), before.tests.row(id))
      or (after.tests.row(id) is none
        and before.tests.row(id) is some(test)
        and test.phase is :measured(_) | :failed | :expired | :canceled
        and test.queued_at < cutoff
        and not before.is_a_watchs_latest(id, test)
        and (every link in test.link_tests {
          before.tests.row(link)?.phase is not some(:waiting | :offered(_) | :running(_))
        })
        and every route: Text {
          if after.tests.row(route) is some(slow) { not slow.link_tests.has(id) }
        })
  }
}

// If a measurement has gone and its link has any left, one of those is no earlier.
spec fn keeps_last_results(before: State, after: State) -> Bool {
  every id: Text {
    every other: Text {
      if before.tests.row(id) is some(gone)
          and after.tests.row(id) is none
          and after.tests.row(other) is some(kept)
          and evidence.measure_same_link(gone, kept) {
        evidence.has_later_result(after.tests, id, gone)
      }
    }
  }
}

fn can_remove(state: State, id: Str, test: SpeedTest, cutoff: Moment) -> Bool {
  test.queued_at < cutoff
    and not test.is_open()
    and not state.is_a_watchs_latest(id, test)
    and not state.is_evidence(id)
    and not is_being_traced(state, test)
    and not evidence.is_last_of_several(state.tests, id, test)
}

fn is_being_traced(state: State, test: SpeedTest) -> Bool {
  test.link_tests.any(id => state.tests.get(id) is some(link_test) and link_test.is_open())
}
