// Runs the service beside a plain model of watches, shared evidence and pruning. The model calls
// nothing of the code's, and keeps its tests in the order that they were queued.

import random
import time
import server/scenarios { kill, start }
import ./homes { Network, the_route, threshold, watch_body, with_homes }
import ./scenes {
  accept_work, admin, ask_for_work, cancel, new_test, now, prune_before, report_work, set_clock,
  shown,
}

with scenarios

data ModelTest {
  route: List<Text>,
  bytes: Int,
  is_watched: Bool = false,
  status: Text = "waiting",
  is_slow: Bool = false,
  started_at: Moment = Moment.epoch(),
  judged_by: List<Int> = [],
}

data ModelWatch {
  asks_for: ModelTest,
  made_at: Moment,
  turns: Int = 0,
  skipped: Int = 0,
  latest: Int,
}

data Model {
  tests: List<ModelTest> = [],
  measured: List<Int> = [],   // in the order of their results
  watch: ModelWatch? = none,  // It's hourly.
}

fn Model.queue(edit self, take test: ModelTest) -> Int {
  @tests.push(test)
  @tests.size - 1
}

fn Model.take_turns(edit self) {
  var watch = @watch else return
  while watch.made_at + 1h * (watch.turns + 1) <= now() {
    watch.turns += 1
    is_last = watch.made_at + 1h * (watch.turns + 1) > now()
    if is_last and @tests[watch.latest].status != "waiting" {
      watch.latest = @queue(watch.asks_for)
    } else {
      watch.skipped += 1
    }
  }

  @watch = watch
}

fn ModelTest.matches(self, other: ModelTest) -> Bool {
  @route == other.route and @bytes == other.bytes
}

fn ModelTest.is_pruned(self) -> Bool { @status == "pruned" }

fn Model.recent(self, link: ModelTest) -> Int? {
  last = try @measured.last_where(at => @tests[at].matches(link))
  if @tests[last].is_pruned() { return none }
  age = now() - @tests[last].started_at
  if 0s <= age < 30m { last } else { none }
}

// Returns the test that each link of a slow route is judged by.
fn Model.trace(edit self, slow: ModelTest) -> List<Int> {
  links = List.filled_by(slow.route.size - 1, i => {
    ModelTest { route: copy slow.route[i..=i + 1], bytes: slow.bytes }
  })

  has_slow = links.any(link => @recent(link) is some(at) and @tests[at].is_slow)
  var chosen = List<Int>()
  for link in links {
    waiting = @tests.find_where(test => test.matches(link) and test.status == "waiting")
    if slow.is_watched and has_slow and @recent(link) is some(at) {
      chosen.push(at)
    } else if slow.is_watched and waiting is some(at) {
      chosen.push(at)
    } else {
      chosen.push(@queue(link))
    }
  }

  chosen
}

// ## Each step, taken in both

// The service's tests, oldest first, once it has been seen to have the same ones as the model.
// A pruned test keeps its place, with an empty id.
fn Model.ids(self) -> List<Text> {
  listed = admin().get("/tests?limit=1000")
  var left = listed.int_at("items.size")
  expect left == @tests.count(test => not test.is_pruned())
  @tests.map(test => {
    if test.is_pruned() { return "" }
    left -= 1
    listed.text_at("items.{left}.id")
  })
}

fn Model.replace_watch(edit self, route: [Str], bytes: Int) {
  expect admin().delete("/watches/w").status() == if @watch is none { 404 } else { 204 }
  made_at = now()
  expect admin().post("/watches", watch_body("w", route, 1, bytes)).status() == 201
  asks_for = ModelTest { route: route.map(name => copy name), bytes, is_watched: true }
  @watch = ModelWatch { asks_for, made_at, latest: @queue(asks_for) }
}

fn Model.run_next_test(edit self, network: Network, radio: Str, is_slow: Bool) {
  work = ask_for_work(network.radio(radio))
  if work.status() == 204 { return }
  at = @ids().find(work.text_at("test")) else panic("a test that's offered is listed")
  ends = [network.radio(radio), network.radio(work.text_at("peer"))]
  started_at = now()
  for end in ends { expect accept_work(end, work).status() == 200 }
  for end in ends {
    expect report_work(end, work, @tests[at].bytes, if is_slow { 100 } else { 1 }).status() == 204
  }

  test = ModelTest { ..@tests[at], status: "measured", is_slow, started_at }
  @tests[at] = test
  @measured.push(at)
  if not is_slow or test.route.size == 2 { return }

  chosen = @trace(test)
  @tests[at].judged_by = chosen
  ids = @ids()
  traced = shown(ids[at]).json_at("trace")
  for link_test in chosen { expect traced.contains(ids[link_test]) }
}

fn queued_at(id: Str) -> Moment {
  time.parse(shown(id).text_at("queued_at")) else panic("a time")
}

fn Model.prune(edit self, cutoff: Moment) {
  ids = @ids()
  is_old = List.filled_by(ids.size, at => {
    @tests[at].status is "measured" | "canceled"
      and queued_at(ids[at]) < cutoff
      and @watch?.latest != some(at)
      and not @tests[at].judged_by.any(link_test => @tests[link_test].status == "waiting")
  })

  needed = List
    .filled_by(ids.size, at => {
      if is_old[at] or @tests[at].is_pruned() { [] } else { copy @tests[at].judged_by }
    })
    .flat_map(link_tests => link_tests)

  var goes = List.filled_by(ids.size, at => is_old[at] and not needed.has(at))
  for last in @measured {
    link = @tests[last]
    results = @measured.filter(at => link.route.size == 2 and @tests[at].matches(link))
    if results.last() == some(last)
        and results.any(at => not goes[at] and not @tests[at].is_pruned()) {
      goes[last] = false
    }
  }

  var removed = 0
  for at in 0..ids.size {
    if not goes[at] { continue }
    @tests[at].status = "pruned"
    removed += 1
  }

  expect prune_before(cutoff) == removed
  expect @ids()
    == List.filled_by(ids.size, at => if @tests[at].is_pruned() { "" } else { copy ids[at] })
}

// The jump ends well away from a turn, where the job could be a little late.
fn Model.jump(edit self, by: Duration) {
  var to = now() + by
  if @watch is some(watch) and (to + 10s - watch.made_at).seconds().floor_mod(3600) < 20 {
    to += 1m
  }

  set_clock(to)
  @take_turns()
}

fn Model.check_watch(self) {
  watch = @watch else return
  listed = admin().get("/watches/w")
  expect listed.int_at("skipped") == watch.skipped
  expect listed.text_at("latest.id") == @ids()[watch.latest]
}

const jumps = [-25m, -8m, 8m, 14m, 25m, 55m, 130m]

// Most routes go one way with one size, so that tests often match.
fn draw_plan(edit rng: random.Rng, links: Int) -> (List<Str>, Int) {
  first = rng.below(the_route.size - links)
  var route = copy the_route[first..=first + links]
  if rng.below(8) == 0 { route.reverse() }
  (route, if rng.below(8) == 0 { 2000 } else { 1000 })
}

test "turns, shared evidence and pruning agree with a plain model" (seed: u64) {
  set_time_limit(120s)
  with_homes(network => {
    var rng = random.new(seed), model = Model {}
    for _ in 0..88 {
      (route, bytes) = draw_plan(edit rng, 1 + rng.below(3))
      match rng.below(22) {
        0..=2 => model.replace_watch(route, bytes)
        3 => {
          _ = new_test(route, bytes, threshold)
          _ = model.queue(ModelTest { route: route.map(name => copy name), bytes })
        }
        4 => if model.tests.find_where(test => test.status == "waiting") is some(at) {
          cancel(model.ids()[at])
          model.tests[at].status = "canceled"
        }
        5..=7 => model.jump(jumps[rng.below(jumps.size)])
        8 => {
          kill()
          start([])
        }
        9 | 10 => {
          ids = model.ids().filter(id => not id.is_empty())
          cutoff = if rng.choice(ids) is some(id) { queued_at(id) } else { now() }
          model.prune(cutoff + 1ms * rng.below(2))
        }
        else => model.run_next_test(network, the_route[rng.below(the_route.size)], rng.below(3) > 0)
      }

      model.check_watch()
    }
  })
}
