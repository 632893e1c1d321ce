// The server's clock can jump, while radios go on sending in real time. So each run also has a
// timer on the steady clock, and keeps the air until both its deadline and its timer have passed.

import tasks
import server/rules
import ./access { RadioCaller }
import ./scheduler
import ./speed_test { attempt_over }
import ./state { State, database }

const longest_sleep = 1s  // A new run, or a jump of the clock, is noticed within this time.

// Keeps an attempt on the air until `end`, or fails if it's over. Its timer usually lasts that long
// already, but not if the clock has been set back or the service has restarted.
pub fn keep_air(radio: RadioCaller, seen: State, id: Str, attempt: Int, end: MonotonicTime) {
  claim if succeeds {
    seen.timer_end(id) >= end or extend(id: id, attempt: attempt, end: end) returned _
  }

  if seen.timer_end(id) >= end { return }
  database.change(radio.by, (state, _) => extend(edit state, id, attempt, end))
}

fn extend(edit state: State, id: Str, attempt: Int, end: MonotonicTime) {
  claim succeeds
    == (state.tests.row(id) is some(run) and run.is_running() and run.attempt() == attempt)
  claim if succeeds { state.timer_end(id) >= end }

  test = state.tests.get(id) else fail attempt_over()
  if not test.is_running() or test.attempt() != attempt { fail attempt_over() }
  state.extend_timer(id, end)
}

// This goes on until the server stops. `jobs.when_due` can't do it, as it goes by the clock alone.
pub fn time_out_runs() {
  loop {
    runs = time_left_for_runs(database.state(), Clock.now(), Clock.monotonic())
    _ = tasks.map(runs.filter(((_, left)) => left <= 0s), ((id, _)) => {
      database.change(rules.no_caller(), (state, tx) => scheduler.time_out(edit state, edit tx, id))
    })

    soonest = runs.map(((_, left)) => left).filter(left => 0s < left < longest_sleep).min()
    if tasks.sleep(soonest else longest_sleep) is :canceled { return }
  }
}

fn time_left_for_runs(state: State, now: Moment, steady: MonotonicTime) -> List<(Text, Duration)> {
  state.tests.all_with_key(it => it.holds_air, true).to_list().filter_map(((id, test)) => {
    :running(run) = test.phase else return none
    some((copy id, max(run.deadline() - now, state.timer_end(id) - steady)))
  })
}
