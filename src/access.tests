// The tokens are the service's only secrets, and a radio is told only of its own tests.

import tasks
import server/scenarios { anonymous, checkpoint, wait }
import server/two_worlds
import ./main
import ./scenes {
  admin, admin_token, ask_for_test, ask_for_work, measure, new_line, new_test, report_work,
  start_work, status_of, with_server, with_token,
}

with scenarios

test "no token is logged, or shown again" {
  with_server(() => {
    since = checkpoint()
    [a, _] = new_line(["a", "b"], "36") else panic("two radios")
    token = admin().post("/radios/b/token", "").text_at("token")
    id = new_test(["a", "b"])
    _ = measure(a, with_token("b", token), 100)
    tokens: List<Text> = [token, admin_token]
    for (method, pattern) in scenarios.served_routes().filter(route => route.0 == "GET") {
      for path in scenarios.fill_in_path(pattern, [id]) {
        for caller in [admin(), copy a, anonymous()] {
          reply = caller.call(method, path, "")
          expect not tokens.any(secret => reply.body.contains(secret))
        }
      }
    }

    expect tokens.all(secret => since.places_reached(secret).size == 0)
  })
}

test "a radio can't tell that a test is waiting to cross it" {
  two_worlds.run(with_server, worlds => {
    [_, relay, _] = new_line(["a", "b", "c"], "36") else panic("three radios")
    _ = worlds.secretly(owner: admin(), outsiders: [copy relay, anonymous()], () => ask_for_test([
      "a", "b", "c",
    ]))

    // The administrator would be told that a test crosses this link.
    for outsider in [copy relay, anonymous()] { _ = outsider.delete("/links/a/b") }
  })
}

test "a report that's on its way when its token is replaced doesn't count" {
  with_server(() => {
    [a, b] = new_line(["a", "b"], "36") else panic("two radios")
    id = new_test(["a", "b"])
    work = start_work(a, b)
    expect report_work(a, work, 1000, 10).status() == 204
    replies = tasks.map([true, false], is_radio => {
      if is_radio { return report_work(b.with_slow_body(2s), work, 1000, 10) }
      wait(1s)
      admin().post("/radios/b/token", "")
    })

    expect replies[0].status() == 401 and status_of(id) == "running"
    expect replies[0].text_at("error") == "token_revoked"
    expect report_work(with_token("b", replies[1].text_at("token")), work, 1000, 10).status() == 204
    expect status_of(id) == "measured"
  })
}

test "a poll that's on its way when its token is replaced isn't told of a later test" {
  with_server(() => {
    [a, b] = new_line(["a", "b"], "36") else panic("two radios")
    replies = tasks.map([true, false], is_radio => {
      if is_radio { return b.with_slow_body(2s).post("/work", `{}`) }
      wait(1s)
      _ = admin().post("/radios/b/token", "")
      _ = new_test(["a", "b"])
      ask_for_work(a)
    })

    expect replies[1].status() == 200
    expect replies[0].status() == 401
  })
}

test "the service doesn't start with an administrator's token that's missing or short" {
  scenarios.run(main.main, autostart: false, () => {
    ended = scenarios.run_command(each("", "ADMIN_TOKEN=fifteen-letters"))
    expect ended.exit_code == 2
    expect ended.stderr.contains("ADMIN_TOKEN") and not ended.stderr.contains("fifteen-letters")
  })
}
