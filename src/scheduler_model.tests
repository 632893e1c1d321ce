// Runs the scheduler beside a plain model of it, on a line of radios that are numbered from 0. The
// model calls nothing of the code's, and says what must be offered as well as what mustn't.

import random
import tasks
import server/saved_state
import ./map_changes
import ./measurement { Report }
import ./mesh { Link, Name, pair }
import ./queue
import ./route { Route }
import ./scheduler
import ./speed_test { Plan, WatchTag }
import ./state { State }

const names: [Name; 8] = ["r0", "r1", "r2", "r3", "r4", "r5", "r6", "r7"]
const allowance = 3000
const day = 86_400

// ## The model. Its times are in seconds, and link n joins radios n and n + 1.

type Stage = queued | asked | on_air | over

data ModelTest {
  from: Int,
  to: Int,
  stage: Stage = :queued,
  since: Int,  // when this stage began, or in the queue, when the test may next be offered
  tries: Int = 0,
  answered: List<Int> = [],  // the ends that have accepted, or once it's on the air, reported
  is_spoiled: Bool = false,
  is_watched: Bool = false,
}

fn ModelTest.low(self) -> Int { min(@from, @to) }
fn ModelTest.high(self) -> Int { max(@from, @to) }
fn ModelTest.has_end(self, radio: Int) -> Bool { radio == @from or radio == @to }
fn ModelTest.is_live(self) -> Bool { @stage is :asked | :on_air }

fn ModelTest.begin(edit self, stage: Stage, since: Int) {
  @stage = stage
  @since = since
  @answered = []
}

fn ModelTest.try_later(edit self, now: Int) {
  @tries += 1
  @is_spoiled = false
  @begin(if @tries == 5 { :over } else { :queued }, now + 60 * Int(5).pow(@tries - 1))
}

data Model {
  channels: List<Int>,
  heard: List<(Int, Int)> = [],
  tests: List<ModelTest> = [],
  starts: List<(Int, Int)> = [],  // the link and the day of every 1,000 bytes
  silent: Set<Int> = Set(),
  now: Int = 0,
}

fn Model.collide(self, a: ModelTest, b: ModelTest) -> Bool {
  if a.low() <= b.high() and b.low() <= a.high() { return true }
  for i in a.low()..a.high() {
    for j in b.low()..b.high() {
      for (x, y) in [(i, j), (i, j + 1), (i + 1, j), (i + 1, j + 1)] {
        hear = (x - y).abs() == 1 or @heard.has((x, y)) or @heard.has((y, x))
        if hear and @channels[i] == @channels[j] { return true }
      }
    }
  }

  false
}

fn Model.meets_one_on_air(self, at: Int) -> Bool {
  for i, other in @tests {
    if i != at and other.stage is :on_air and @collide(@tests[at], other) { return true }
  }

  false
}

fn Model.gives_way(self, test: ModelTest, link: Int) -> Bool {
  ends = if test.from < test.to { (link, link + 1) } else { (link + 1, link) }
  test.is_watched
    and test.high() - test.low() > 1
    and @tests.any(other => other.stage is :queued and (other.from, other.to) == ends)
}

fn Model.may_ask(self, test: ModelTest) -> Bool {
  for link in test.low()..test.high() {
    left = allowance - (@starts.count(start => start == (link, @now / day)) + 1) * 1000
    if left < 0 or (left < 1000 and @gives_way(test, link)) { return false }
  }

  test.stage is :queued
    and @now >= test.since
    and not @silent.any(radio => test.has_end(radio))
    and @now % day + 120 < day
    and not @tests.any(other => other.is_live() and @collide(test, other))
}

// ## Each step, taken in both

data World { state: State, model: Model }

// A fake Tx makes its ids from its time alone, so each new test moves the time on by a millisecond.
fn World.now(self) -> Moment { Moment.from_ms(@model.now * 1000 + @model.tests.size) }

fn World.id(self, at: Int) -> Text { @state.tests.all().keys()[at] }
fn World.tx(self, caller: Str) -> saved_state.Tx { saved_state.fake_tx(caller, @now()) }

fn new_world(channels: List<Int>) -> World {
  var state = State {}
  for name in names { state.mesh.add_radio(name, token_hash: name) }
  for name in names { state.mesh.add_channel(name) }
  for i, channel in channels {
    link = Link { channel: names[channel], daily_allowance_bytes: allowance }
    state.mesh.put_link(pair(names[i], names[i + 1]), link)
  }

  World { state, model: Model { channels, now: day - 3000 } }
}

fn World.add_test(edit self, from: Int, to: Int, is_watched: Bool) {
  route: Route = List.filled_by((to - from).abs() + 1, i => names[from + i * (to - from).sign()])
  var tx = @tx("")
  watch: WatchTag? = if is_watched { WatchTag { id: "1", name: "deleted" } } else { none }
  _ = queue.add(edit @state, edit tx, Plan { route, bytes: 1000, slow_below_kbps: 100 }, watch)
  @model.tests.push(ModelTest { from, to, since: @model.now, is_watched })
}

fn World.poll(edit self, radio: Int) {
  var tx = @tx(names[radio])
  scheduler.end_silence(edit @state, edit tx)
  @model.silent.retain(other => other != radio)
  expected = @model.tests.find_where(test => test.has_end(radio) and @model.may_ask(test))
  chosen = scheduler.next_test(@state, names[radio], @now(), Clock.monotonic())
  expect chosen == expected.map(at => @id(at))
  at = expected else return
  scheduler.offer(edit @state, tx, @id(at))
  @model.tests[at].begin(:asked, @model.now)
}

fn World.accept(edit self, at: Int, radio: Int) {
  test = copy @model.tests[at]
  (tx, id) = (@tx(names[radio]), @id(at))
  is_second = test.answered.any(end => end != radio)
  if is_second and @model.meets_one_on_air(at) {
    expect scheduler.accept(edit @state, tx, id, test.tries + 1) fails _
    return
  }

  scheduler.accept(edit @state, tx, id, test.tries + 1)
  if not is_second { return @model.tests[at].answered.push(radio) }
  @model.tests[at].begin(:on_air, @model.now)
  for link in test.low()..test.high() { @model.starts.push((link, @model.now / day)) }
}

fn World.report(edit self, at: Int, radio: Int, is_slow: Bool, breaks_off: Bool) {
  test = copy @model.tests[at]
  if test.answered.has(radio) { return }
  is_second = not test.answered.is_empty()

  // Only a receiver that reports last breaks off. Its 499 bytes are fast in 39 ms, and slow in 40.
  is_short = breaks_off and is_second and radio == test.to
  report = match (is_short, is_second and is_slow) {
    (true, true) => Report { bytes: 499, ms: 40 }
    (true, false) => Report { bytes: 499, ms: 39 }
    (false, true) => Report { bytes: 1000, ms: 81 }
    (false, false) => Report { bytes: 1000, ms: if is_second { 80 } else { 1 } }
  }

  var tx = @tx(names[radio])
  scheduler.report(edit @state, edit tx, @id(at), test.tries + 1, report)
  if not is_second { return @model.tests[at].answered.push(radio) }
  if test.is_spoiled or (is_short and not is_slow) { return @model.tests[at].try_later(@model.now) }
  @model.tests[at].stage = :over
  if not is_slow or test.high() - test.low() == 1 { return }
  step = (test.to - test.from).sign()
  for i in 0..test.high() - test.low() {
    from = test.from + i * step
    @model.tests.push(ModelTest { from, to: from + step, since: @model.now })
  }
}

fn World.answer(edit self, radio: Int, is_slow: Bool, breaks_off: Bool) {
  at = @model.tests.find_where(test => test.is_live() and test.has_end(radio)) else return
  if @model.tests[at].stage is :asked { return @accept(at, radio) }

  // A watch's route is never slow here, since watch_model.tests covers its traces.
  @report(at, radio, is_slow and not @model.tests[at].is_watched, breaks_off)
}

fn World.add_earshot(edit self, a: Int, b: Int) {
  map_changes.add_earshot(edit @state, pair(names[a], names[b]))
  @model.heard.push((a, b))
  for at in 0..@model.tests.size {
    if @model.tests[at].stage is :on_air and @model.meets_one_on_air(at) {
      @model.tests[at].is_spoiled = true
    }
  }
}

fn World.pass_time(edit self, seconds: Int) {
  _ = tasks.sleep(1s * seconds)  // for the timers
  @model.now += seconds
  now = @model.now
  var tx = @tx("")
  for id in @state.tests.all().keys() { scheduler.time_out(edit @state, edit tx, id) }
  for edit test in @model.tests {
    limit = if test.stage is :asked { 60 } else { 90 }
    if not test.is_live() or now < test.since + limit { continue }
    for end in [test.from, test.to] {
      if test.stage is :asked and not test.answered.has(end) { @model.silent.add(end) }
    }

    test.try_later(now)
  }
}

fn World.stages(self) -> List<Stage> {
  @state.tests.all().values().map(test => match test.phase {
    :waiting => Stage.queued
    :offered(_) => :asked
    :running(_) => :on_air
    else => :over
  })
}

test "the scheduler agrees with a plain model, across a midnight" (seed: u64) {
  var rng = random.new(seed)
  var world = new_world(List.filled_by(names.size - 1, _ => rng.below(2)))
  for _ in 0..800 {
    (radio, other) = (rng.below(names.size), rng.below(names.size))
    match rng.below(100) {
      0..=4 => if 1 <= (radio - other).abs() <= 3 {
        world.add_test(radio, other, rng.below(2) == 0)
      }
      5 => if radio != other { world.add_earshot(radio, other) }
      6..=10 => world.pass_time(30 * rng.below(3) + 1)
      11 => world.pass_time(600)
      12..=40 => world.poll(radio)
      else => world.answer(radio, is_slow: other < 4, breaks_off: other % 4 == 0)
    }

    expect world.stages() == world.model.tests.map(test => test.stage)
    for i, name in names {
      expect world.state.silent.has(name) == world.model.silent.has(i)
    }
  }
}
