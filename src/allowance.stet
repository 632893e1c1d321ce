// How much of its daily testing allowance each link has used. Days are UTC.

import error
import time { Date }
import server/store
import ./mesh { ByteCount, Mesh, Pair, pair }
import ./route { links_along }
import ./speed_test { Plan }

// This is kept apart from the links, so that removing one and entering it again refunds nothing.
pub data Usage { days: store.Table<(Text, Text, Date), ByteCount> = store.Table() }

pub Usage is store.Tables

pub fn Usage.on(self, radios: Pair, day: Date) -> ByteCount {
  claim result == (@days.row((radios.0, radios.1, day)) else 0)

  @days.get((radios.0, radios.1, day)) else 0
}

pub fn Usage.has_room(self, mesh: Mesh, plan: Plan, day: Date) -> Bool {
  links_along(plan.route).all(radios => @with_bytes(mesh, radios, day, plan.bytes) is not none)
}

pub fn Usage.has_room_for_two(self, mesh: Mesh, radios: Pair, day: Date, bytes: ByteCount) -> Bool {
  @with_bytes(mesh, radios, day, 2 * bytes) is not none
}

// Charges all of a test's bytes to each link that it crosses. There are no refunds, since a test
// that went wrong may still have sent them. If this fails, the change has to fail too.
pub fn Usage.charge(edit self, mesh: Mesh, plan: Plan, day: Date) {
  claim if succeeds { is_charged(old self, self, plan, day, plan.route.size) }

  // A test is refused only if one of its links has no room for it.
  claim if every i in 1..plan.route.size { fits(old self, mesh, plan, day, i) } { succeeds }

  for i in 1..plan.route.size {
    invariant every key: (Text, Text, Date) {
      (@days.row(key) else 0) >= ((old @days).row(key) else 0)
    }

    invariant is_charged(old self, self, plan, day, i)

    // No link comes twice, so those still to come are as they were.
    invariant every later in i..plan.route.size {
      link = pair(plan.route[later - 1], plan.route[later])
      @on(link, day) == (old self).on(link, day)
    }

    radios = pair(plan.route[i - 1], plan.route[i])
    total = @with_bytes(mesh, radios, day, plan.bytes) else fail used_up()
    @days.put((radios.0, radios.1, day), total)
  }
}

// The links among the route's first `count` radios have each been charged for the test.
spec fn is_charged(before: Usage, after: Usage, plan: Plan, day: Date, count: Int) -> Bool {
  every i in 1..min(count, plan.route.size) {
    radios = pair(plan.route[i - 1], plan.route[i])
    after.on(radios, day) == before.on(radios, day) + plan.bytes
  }
}

// The link that leads to the route's radio `i` has room for the test.
spec fn fits(usage: Usage, mesh: Mesh, plan: Plan, day: Date, i: Int) -> Bool {
  if not (1 <= i < plan.route.size) { return false }
  radios = pair(plan.route[i - 1], plan.route[i])
  mesh.links.row(radios) is some(link)
    and usage.on(radios, day) + plan.bytes <= link.daily_allowance_bytes
}

// Returns what a link's usage would be with these bytes added, or none if that's too much.
fn Usage.with_bytes(self, mesh: Mesh, radios: Pair, day: Date, bytes: Size) -> ByteCount? {
  link = try mesh.links.get(radios)
  total = @on(radios, day) + bytes
  if total <= link.daily_allowance_bytes { total } else { none }
}

// No test runs past midnight, where it would send bytes on a day that it wasn't charged to.
pub fn ends_today(now: Moment, length: Duration) -> Bool {
  time.date(now + length) == time.date(now)
}

pub fn used_up() -> error.Error {
  error.conflict("the test doesn't fit in what's left of today's allowance", code: "allowance_used")
}
