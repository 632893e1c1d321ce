import server/scenarios { Reply, TestClient }
import ./scenes {
  admin, cancel, count_of, measure, new_line, new_test, report_work, shown, start_work, with_server,
}

with scenarios

// Measures the route c-b-a at this speed, and returns the radios and the test's id.
fn measure_route(kbps: Int) -> (List<TestClient>, Text) {
  radios = new_line(["a", "b", "c"], "36")
  _ = new_test(["c", "b", "a"])
  id = measure(radios[0], radios[2], kbps)
  (radios, id)
}

test "a route that's just fast enough isn't traced" {
  with_server(() => {
    (_, id) = measure_route(1000)
    expect not shown(id).contains("trace")
    expect count_of("/tests") == 1
    expect count_of("/traces") == 0
  })
}

test "a slow route is traced to its slow link, with the measurements" {
  with_server(() => {
    (radios, id) = measure_route(999)
    expect shown(id).text_at("trace.conclusion") == "tracing"
    expect shown(id).int_at("trace.suspects.size") == 2

    _ = measure(radios[2], radios[1], 8000)
    slow = measure(radios[0], radios[1], 400)
    result = shown(id)
    expect result.text_at("trace.conclusion") == "slow_links_found"
    expect result.int_at("trace.suspects.size") == 1 and result.int_at("trace.cleared.size") == 1
    expect result.json_at("trace.suspects.0.link") == `["b","a"]`
    expect result.text_at("trace.suspects.0.test") == slow
    expect result.int_at("trace.suspects.0.measurement.kbps") == 400
    expect result.json_at("trace.cleared.0.link") == `["c","b"]`
    expect result.int_at("trace.cleared.0.measurement.kbps") == 8000

    expect shown(slow).text_at("route_test") == id
    expect count_of("/tests") == 3
    expect admin().get("/traces").json_at("items") == "[{result.body}]"
  })
}

test "if every link is fast by itself, none is blamed" {
  with_server(() => {
    (radios, id) = measure_route(500)
    for i in [2, 0] { _ = measure(radios[i], radios[1], 1000) }
    expect shown(id).text_at("trace.conclusion") == "no_single_link"
    expect shown(id).int_at("trace.suspects.size") == 0
  })
}

test "a link that couldn't be measured stays a suspect" {
  with_server(() => {
    (radios, id) = measure_route(500)
    _ = measure(radios[2], radios[1], 8000)
    cancel(shown(id).text_at("trace.suspects.0.test"))
    expect shown(id).text_at("trace.conclusion") == "inconclusive"
    expect shown(id).text_at("trace.suspects.0.verdict") == "unmeasured"
  })
}

// What becomes of one link's own test.
table Outcome | verdict: Str {
  fast        | "clear"
  slow        | "slow"
  canceled    | "unmeasured"
  waiting     | "pending"
}

test "a trace's conclusion, for each thing that can become of its two links" {
  (first, second, conclusion) = each<(Outcome, Outcome, Str)>(
    (:fast, :fast, "no_single_link"),
    (:fast, :canceled, "inconclusive"),
    (:canceled, :canceled, "inconclusive"),
    (:slow, :fast, "slow_links_found"),
    (:slow, :slow, "slow_links_found"),
    (:slow, :canceled, "slow_links_found"),
    (:fast, :waiting, "tracing"),
    (:slow, :waiting, "tracing"),
    (:canceled, :waiting, "tracing"),
    (:waiting, :waiting, "tracing"),
  )

  outcomes = each([first, second], [second, first])
  with_server(() => {
    (radios, id) = measure_route(500)
    queued = shown(id)
    var suspects = List<Str>()
    for i, outcome in outcomes {
      link_test = queued.text_at("trace.suspects.{i}.test")
      (outer_end, middle) = (radios[2 - 2 * i], radios[1])
      match outcome {
        :fast => expect measure(outer_end, middle, 1000) == link_test
        :slow => expect measure(outer_end, middle, 999) == link_test
        :canceled => cancel(link_test)
        :waiting => {}
      }

      if outcome is not :fast { suspects.push(outcome.verdict) }
    }

    result = shown(id)
    expect result.text_at("trace.conclusion") == conclusion
    expect result.int_at("trace.suspects.size") == suspects.size
    expect result.int_at("trace.cleared.size") == 2 - suspects.size
    for i, verdict in suspects {
      expect result.text_at("trace.suspects.{i}.verdict") == verdict
    }
  })
}

test "a slow test of one link is its own evidence" {
  with_server(() => {
    [a, b] = new_line(["a", "b"], "36") else panic("two radios")
    id = new_test(["a", "b"])
    _ = measure(a, b, 500)
    expect shown(id).text_at("trace.suspects.0.test") == id
    expect count_of("/tests") == 1
  })
}

test "a dead route is traced, and only once however often it's reported" {
  with_server(() => {
    [a, _, c] = new_line(["a", "b", "c"], "36") else panic("three radios")
    _ = new_test(["a", "b", "c"])
    work = start_work(a, c)
    for radio in [a, c, c, a] { expect report_work(radio, work, 0, 60_000).status() == 204 }
    expect count_of("/tests") == 3
  })
}
