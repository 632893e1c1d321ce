// The server's clock can jump, while radios go on in real time. So each offer, each run and each
// pause before a retry also has a timer on the steady clock. None of them outlasts its timer, and a
// run that lacks a report keeps the air until then.

import tasks
import server/rules
import ./scheduler
import ./state { State, database }

const longest_sleep = 1s  // A new offer or run is noticed within this time.

// Timers aren't saved. Until this has set them again, no radio is told of an earlier attempt.
pub fn restore() {
  database.change(rules.no_caller(), (state, tx) => {
    set_lost_timers(edit state, tx.now, Clock.monotonic())
  })
}

fn set_lost_timers(edit state: State, now: Moment, steady: MonotonicTime) {
  for id in state.tests.all_with_key(it => it.is_open, true).keys() {
    test = state.tests.get(id) else panic("the index has just given its id")
    if not state.timers.has(id) { state.set_timer(id, test, now, steady) }
  }
}

// This goes on until the server stops. `jobs.when_due` can't do it, as it goes by the clock alone.
pub fn time_out_attempts() {
  restore()
  loop {
    attempts = time_left_for_attempts(database.state(), Clock.monotonic())
    _ = tasks.map(attempts.filter(((_, left)) => left <= 0s), ((id, _)) => {
      database.change(rules.no_caller(), (state, tx) => scheduler.time_out(edit state, edit tx, id))
    })

    soonest = attempts.map(((_, left)) => left).filter(left => 0s < left < longest_sleep).min()
    if tasks.sleep(soonest else longest_sleep) is :canceled { return }
  }
}

fn time_left_for_attempts(state: State, steady: MonotonicTime) -> List<(Text, Duration)> {
  on_air = state.tests.all_with_key(it => it.holds_air, true).keys()
  on_air.map(id => (copy id, state.timer_end(id) - steady))
}
