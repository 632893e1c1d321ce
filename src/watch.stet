// A watch asks for the same test regularly, on the administrator's behalf.

import ./speed_test { Plan }

pub type Hours = Int where 1 <= it <= 168

pub data Watch {
  id: Text,  // tells it from a deleted watch of the same name
  plan: Plan,
  every_hours: Hours,
  next_at: Moment,
  skipped: Int = 0,
  latest: Text,  // its newest test
}
