import server/scenarios
import ./homes { ask, the_route, with_route }
import ./scenes {
  admin, ask_for_test, count_of, measure, new_line, new_test, shown, status_of, with_server,
}

with scenarios

test "tests wait in the queue, and are listed newest first" {
  with_server(() => {
    _ = new_line(["barn", "silo", "mill"], "36")
    first = new_test(["barn", "silo", "mill"])
    second = new_test(["silo", "barn"])
    expect status_of(first) == "waiting"
    listed = admin().get("/tests")
    expect listed.text_at("items.0.id") == second and listed.text_at("items.1.id") == first
    expect admin().get("/tests/nothing").status() == 404
  })
}

test "a page has 100 tests, unless it's asked for 1 to 1,000" {
  with_route(_ => {
    ids = List.filled_by(101, _ => ask(the_route))
    first = admin().get("/tests")
    expect first.int_at("items.size") == 100
    for i in 0..100 { expect first.text_at("items.{i}.id") == ids[100 - i] }

    last = admin().get("/tests?from={first.text_at("next")}")
    expect last.body == "\{\"items\":[{shown(ids[0]).body}]}"
    for limit in [0, 1001] { expect admin().get("/tests?limit={limit}").status() == 400 }
  })
}

test "a test has to follow links, without a loop, and fit their allowances" {
  with_server(() => {
    _ = new_line(["barn", "silo", "mill"], "36", allowance: 500)
    expect ask_for_test(["barn"], 500).status() == 400
    expect ask_for_test(["barn", "silo", "barn"], 500).status() == 400
    expect ask_for_test(["barn", "silo"], 0).status() == 400
    expect ask_for_test(["barn", "mill"], 500).text_at("error") == "unknown_link"
    expect ask_for_test(["barn", "silo"], 501).text_at("error") == "too_large"
    expect ask_for_test(["barn", "silo"], 500).status() == 201
  })
}

test "a link can't be removed until the tests that cross it have ended" {
  with_server(() => {
    _ = new_line(["barn", "silo", "mill"], "36")
    id = new_test(["mill", "silo", "barn"])
    expect admin().delete("/links/barn/silo").text_at("error") == "in_use"
    expect admin().post("/tests/{id}/cancel", "").text_at("status") == "canceled"
    expect admin().delete("/links/barn/silo").status() == 204
  })
}

test "a test has to be large enough to reach its threshold" {
  with_server(() => {
    [barn, silo] = new_line(["barn", "silo"], "36") else panic("two radios")
    refused = ask_for_test(["barn", "silo"], 124)
    expect refused.status() == 400 and refused.text_at("error") == "too_small"
    expect count_of("/tests") == 0

    expect ask_for_test(["barn", "silo"], 125).status() == 201
    result = shown(measure(barn, silo, 1000))
    expect result.json_at("measurement.sent") == `{"bytes":125,"ms":1}`
    expect result.int_at("measurement.kbps") == 1000
    expect result.json_at("measurement.is_slow") == "false"
  })
}
