// Making and deleting watches, and queuing their tests.

import error
import server/saved_state { Tx }
import ./mesh { Name }
import ./queue
import ./scheduler
import ./speed_test { Plan, WatchTag }
import ./state { State }
import ./watch { Hours, Watch }

const max_watches = 1000

// Makes a watch, and queues its first test. If this fails, the change has to fail too.
pub fn add(edit state: State, edit tx: Tx, name: Name, plan: Plan, every_hours: Hours) {
  id = tx.new_id()

  // This never happens, but the proof that a watch has one unfinished test doesn't know that an id
  // is new. An older test with the same one would count as this watch's.
  if state.tests.count_by(it => it.watch_id, id) > 0 { panic("a test has the new watch's id") }

  latest = queue.add(edit state, edit tx, plan, WatchTag { id, name })
  if state.watches.has(name) {
    fail error.conflict("a watch has that name", code: "name_taken")
  }

  if state.watches.size() >= max_watches {
    fail error.conflict("there are too many watches", code: "over_quota")
  }

  next_at = tx.now + 1h * every_hours
  state.watches.insert(name, Watch { id, plan, every_hours, next_at, latest })
}

// Its tests stay, and an unfinished one goes on.
pub fn remove(edit state: State, name: Str) {
  if not state.watches.has(name) { fail error.not_found() }
  state.watches.remove(name)
}

// Tries the last of the turns that have come.
pub fn take_turn(edit state: State, edit tx: Tx, name: Str) {
  var watch = state.watches.get(name) else panic("a watch that's due is there")
  if tx.now < watch.next_at { return }  // The clock has just been set back.
  watch.pass_turns(tx.now)

  // After a stop, the previous test may be overdue too, and its own job may run after this one.
  scheduler.time_out(edit state, edit tx, watch.latest)
  if queue_next_test(edit state, edit tx, name, watch) is some(id) {
    watch.latest = id
  } else {
    watch.skipped += 1
  }

  state.watches.put(name, watch)
}

// Returns none if the watch's previous test is unfinished, or the queue refuses another.
fn queue_next_test(edit state: State, edit tx: Tx, name: Str, watch: Watch) -> Text? {
  previous = state.tests.get(watch.latest) else panic("a watch's latest is kept")
  if previous.is_open() { return none }
  tag = WatchTag { id: watch.id, name: Name.of(name) else panic("a watch is kept under its name") }
  queue.add(edit state, edit tx, watch.plan, tag) catch error.Error(_) { return none }
}
