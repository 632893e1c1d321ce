// A watch asks for the same test regularly, on the administrator's behalf.

import server/store
import ./speed_test { Plan }

pub type Hours = Int where 1 <= it <= 168

pub data Watch {
  id: Text,  // tells it from a deleted watch of the same name
  plan: Plan,
  every_hours: Hours,
  next_at: Moment,  // its next turn
  skipped: Int = 0,
  latest: Text,  // its newest test
}

pub data WatchIndexes { next_turn: store.Due }

pub WatchIndexes is store.Indexes<Text, Watch> {
  fn add_keys(edit self, _name: Text, watch: Watch) { @next_turn.add(watch.next_at) }
}

// Moves past every turn that has come, and counts all but the last as skipped. It goes on from the
// turns' own times, so that they don't drift however late this is.
pub fn Watch.pass_turns(edit self, now: Moment) {
  require @next_at <= now

  period = 1h * @every_hours
  missed = (now - @next_at) / period
  @skipped += missed
  @next_at += period * (missed + 1)
}
