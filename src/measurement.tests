import server/scenarios { wait }
import ./homes { Network, ask, fast, slow, the_route, with_route }
import ./scenes {
  Said, jump_clock, new_line, new_test, run_attempt, shown, status_of, used_today, with_server,
}

with scenarios

// Finds the route slow and its outer links fast. Returns its id, and that of ridge to mast's test.
fn trace_to_middle_link(network: Network) -> (Text, Text) {
  route = ask(the_route)
  _ = network.measure("gw", "h1", slow)
  for (end, peer) in [("gw", "ridge"), ("h1", "mast")] { _ = network.measure(end, peer, fast) }
  (route, shown(route).text_at("trace.suspects.0.test"))
}

test "an attempt that breaks off clears no link, and is tried again" {
  with_route(network => {
    (route, link) = trace_to_middle_link(network)
    network.break_off("ridge", "mast")
    expect status_of(link) == "waiting" and shown(link).int_at("missed_attempts.size") == 1
    expect shown(link).text_at("missed_attempts.0.reason") == "incomplete"
    expect shown(route).text_at("trace.suspects.0.verdict") == "pending"
    expect used_today("ridge", "mast") == 10_000_000

    wait(1m)
    expect network.measure("ridge", "mast", slow) == link
    expect shown(link).int_at("measurement.attempt") == 2
    expect shown(route).text_at("trace.conclusion") == "slow_links_found"
  })
}

test "a link whose every attempt breaks off is unmeasured" {
  with_route(network => {
    (route, link) = trace_to_middle_link(network)
    for _ in 0..5 {
      network.break_off("ridge", "mast")
      jump_clock(125m)
    }

    expect status_of(link) == "failed"
    expect shown(route).text_at("trace.suspects.0.verdict") == "unmeasured"
    expect shown(route).text_at("trace.conclusion") == "inconclusive"
  })
}

// The test's bytes, each end's bytes and ms, and the result, against 5,000 kbit/s.
const first_attempts: [(Int, Said, Said, Str); 8] = [
  (5_000_000, (5_000_000, 150), (100_000, 150), "incomplete"),
  (5_000_000, (5_000_000, 1000), (2_499_999, 1000), "incomplete"),
  (5_000_000, (5_000_000, 1000), (2_500_000, 1000), "20000 kbit/s, slow: false"),
  (5_000_001, (5_000_001, 1000), (2_500_000, 1000), "incomplete"),
  (5_000_000, (1460, 10), (1460, 10), "1168 kbit/s, slow: true"),
  (5_000_000, (1000, 1), (1460, 1), "mismatched"),
  (200_000_000, (75_000_000, 29_999), (75_000_000, 29_999), "incomplete"),
  (200_000_000, (75_000_000, 29_999), (75_000_000, 30_000), "20000 kbit/s, slow: false"),
]

fn result_of(id: Str) -> Text {
  test = shown(id)
  if test.text_at("status") == "waiting" { return test.text_at("missed_attempts.0.reason") }
  "{test.int_at("measurement.kbps")} kbit/s, slow: {test.json_at("measurement.is_slow")}"
}

test "an attempt breaks off if under half of its bytes arrive, in under 30 s" {
  (bytes, sent, received, expected) = first_attempts[each(0..first_attempts.size)]
  with_server(() => {
    [gw, ridge] = new_line(["gw", "ridge"], "36") else panic("two radios")
    id = new_test(["gw", "ridge"], bytes, slow_below: 5000)
    _ = run_attempt(gw, ridge, _ => [sent, received])
    expect result_of(id) == expected
  })
}
