// The server's clock can jump, while radios go on in real time. So each offer, each run and each
// pause before a retry also has a timer on the steady clock. None of them outlasts its timer, and a
// run that lacks a report keeps the air until then.
//
// Timers aren't saved, so after a restart a stage has none until `restore` has succeeded, which
// takes free memory. Meanwhile only the clock can end it, and no radio is told of it.

import tasks
import server/rules
import server/store
import ./scheduler
import ./speed_test { Stage }
import ./state { State, database }

const longest_sleep = 1s  // A new offer or run is noticed within this time.

// ## The timers

pub type Timers {
  // When each test's stage ends, under the test's id.
  pub ends: store.Table<Text, MonotonicTime, store.Unsaved> = store.Table(),

  // The steady clock, as it was when a timer was last set or removed. The rules go by this, since
  // a proof doesn't know that a reading of their own would be no earlier. It's a table of one row
  // because a plain field would be saved, and a reading means nothing after a restart.
  reading: store.Table<Int, MonotonicTime, store.Unsaved> = store.Table(),
}

pub Timers is store.Tables { may edit }

const only_row = 0

pub fn Timers.new() -> Timers { Timers {} }

pub type TimerStatus = missing | counting | run_out

pub fn Timers.status(self, id: Str, steady: MonotonicTime) -> TimerStatus {
  end = @ends.get(id) else return :missing
  if steady < end { :counting } else { :run_out }
}

pub fn Timers.last_reading(self) -> MonotonicTime {
  @reading.get(only_row) else MonotonicTime.distant_past()
}

pub fn Timers.keep_reading(edit self, steady: MonotonicTime) { @reading.put(only_row, steady) }

// The timer gets what the clock says is left of the stage, but never more than all of it.
pub fn Timers.set(edit self, id: Str, stage: Stage?, now: Moment, steady: MonotonicTime) {
  @keep_reading(steady)
  timed = stage else return @ends.remove(id)
  @ends.put(id, steady + min(timed.ends_at() - now, timed.length))
}

// ## Setting them again after a restart

pub fn restore() {
  database.change(rules.no_caller(), (state, tx) => {
    set_lost_timers(edit state, tx.now, Clock.monotonic())
  })
}

fn set_lost_timers(edit state: State, now: Moment, steady: MonotonicTime) {
  for id in state.tests.all_with_key(it => it.is_open, true).keys() {
    test = state.tests.get(id) else panic("the index has just given its id")
    if not state.timers.ends.has(id) { state.timers.set(id, test.stage(), now, steady) }
  }
}

// ## The job that times attempts out

// This goes on until the server stops. `jobs.when_due` can't do it, as it goes by the clock alone.
pub fn time_out_attempts() {
  restore()
  loop {
    attempts = time_left_for_attempts(database.state(), Clock.monotonic())
    _ = tasks.map(attempts.filter(((_, left)) => left <= 0s), ((id, _)) => {
      database.change(rules.no_caller(), (state, tx) => scheduler.time_out(edit state, edit tx, id))
    })

    soonest = attempts.map(((_, left)) => left).filter(left => 0s < left < longest_sleep).min()
    if tasks.sleep(soonest else longest_sleep) is :canceled { return }
  }
}

// An attempt with no timer is due at once, so that `scheduler.time_out` checks it by the clock.
fn time_left_for_attempts(state: State, steady: MonotonicTime) -> List<(Text, Duration)> {
  on_air = state.tests.all_with_key(it => it.holds_air, true).keys()
  on_air.map(
    id => (copy id, if state.timers.ends.get(id) is some(end) { end - steady } else { 0s })
  )
}
