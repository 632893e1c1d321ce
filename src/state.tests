// The journal in test/old_data was written by a build that took any size of test, and reports of up
// to 600,000 ms. Its tests, newest first, are:
// 0. barn, silo, mill: 100 bytes against 1,000 kbit/s, waiting
// 1. pond, well: running, and pond has reported 5,000,000 bytes in 600,000 ms
// 2. barn, silo: measured, with that same report
// 3. barn, silo: 100 bytes against 1,000 kbit/s, measured in 1 ms

import server/scenarios { TestClient, checkpoint, move_clock, start }
import ./main
import ./scenes { admin, admin_token, ask_for_work, measure, report_work, shown, with_token }

with scenarios

const old_data: [(Str, [u8])] = embed "../test/old_data/"

fn with_old_data(scene: fn()) { with_journal(old_data, 1_799_252_748_000, scene) }

fn with_journal(saved: [(Str, [u8])], saved_at_ms: Int, scene: fn()) {
  files = [("data/state.0", saved[0].1), ("data/state.1", saved[1].1)]
  scenarios.run(main.main, autostart: false, files: files, () => {
    move_clock(Duration.from_ms(saved_at_ms - checkpoint().at))
    start(["ADMIN_TOKEN={admin_token}"])
    scene()
  })
}

fn old_radio(name: Str) -> TestClient {
  with_token(name, admin().post("/radios/{name}/token", "").text_at("token"))
}

test "an earlier build's results and reports stay as they are" {
  with_old_data(() => {
    well = old_radio("well")
    expect report_work(well, ask_for_work(well), 5_000_000, 1000).status() == 204
    tests = admin().get("/tests")
    for (at, ms, kbps) in [(1, 600_000, 66), (2, 600_000, 66), (3, 1, 800)] {
      expect tests.int_at("items.{at}.measurement.sent.ms") == ms
      expect tests.int_at("items.{at}.measurement.kbps") == kbps
      expect tests.text_at("items.{at}.trace.conclusion") == "slow_links_found"
    }
  })
}

test "an earlier build's test runs and is traced, though it's too small to pass" {
  with_old_data(() => {
    (barn, silo, mill) = (old_radio("barn"), old_radio("silo"), old_radio("mill"))
    id = measure(barn, mill, 800)
    for end in [barn, mill] { _ = measure(end, silo, 800) }
    result = shown(id)
    expect result.text_at("trace.conclusion") == "slow_links_found"
    expect result.int_at("trace.suspects.size") == 2
  })
}

test "an earlier build's cursor still leads to the next page of traces" {
  with_old_data(() => {
    cursor = "tjzH8DA2NjQ2OTJjZGI0NDU4ZWY3ZmVhNjE5YWY3ZjQyOGZh"
    expect admin().get("/traces?limit=1").text_at("next") == cursor
    expect admin().get("/traces?from={cursor}").json_at("items")
      == "[{admin().get("/tests").json_at("items.3")}]"
  })
}

// The journal in test/old_traces was written by the last build without watches, and traces.json is
// what that build showed. Its tests have 1,000,000 bytes against 1,000 kbit/s. Newest first:
// 0. barn, silo: fast
// 1. silo, mill: waiting, to trace test 3
// 2. barn, silo: slow, to trace test 3, and measured a minute after test 0
// 3. barn, silo, mill: slow
const old_traces: [(Str, [u8])] = embed "../test/old_traces/"

fn with_old_traces(scene: fn()) { with_journal(old_traces, 1_799_298_908_000, scene) }

test "an earlier build's traces are shown just as they were" {
  with_old_traces(() => {
    expect admin().get("/traces").body == old_traces[2].1.utf8_lossy().trim()
  })
}

test "a watch's trace uses an earlier build's last measurement, and its waiting test" {
  with_old_traces(() => {
    old_trace = admin().get("/traces").json_at("items.0.trace")
    plan = `"route":["barn","silo","mill"],"bytes":1000000,"slow_below_kbps":1000`
    expect admin().post("/watches", `{"name":"mill","every_hours":1,` + plan + "}").status() == 201
    id = measure(old_radio("barn"), old_radio("mill"), 400)
    expect shown(id).json_at("trace") == old_trace
  })
}
