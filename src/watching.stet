// Making and deleting watches, and queuing their tests.

import error
import server/saved_state { Tx }
import ./mesh { Name }
import ./queue
import ./speed_test { Plan, WatchTag }
import ./state { State }
import ./watch { Hours, Watch }

const max_watches = 1000

// Makes a watch, and queues its first test. If this fails, the change has to fail too.
pub fn add(edit state: State, edit tx: Tx, name: Name, plan: Plan, every_hours: Hours) {
  id = tx.new_id()
  latest = queue.add(edit state, edit tx, plan, WatchTag { id, name })
  if state.watches.has(name) {
    fail error.conflict("a watch has that name", code: "name_taken")
  }

  if state.watches.size() >= max_watches {
    fail error.conflict("there are too many watches", code: "over_quota")
  }

  next_at = tx.now + 1h * every_hours
  state.watches.insert(name, Watch { id, plan, every_hours, next_at, latest })
}

// Its tests stay, and an unfinished one goes on.
pub fn remove(edit state: State, name: Str) {
  if not state.watches.has(name) { fail error.not_found() }
  state.watches.remove(name)
}
