import server/scenarios { wait }
import ./homes { allowance, ask, with_route }
import ./scenes {
  admin, ask_for_work, new_channel, new_line, new_test, report_work, set_link, shown, start_work,
  status_of, with_server,
}

with scenarios

test "running tests that turn out to be within earshot don't count, and are run again apart" {
  is_by_link = each(false, true)
  with_server(() => {
    [a, b] = new_line(["a", "b"], "36") else panic("two radios")
    [x, y] = new_line(["x", "y"], "36") else panic("two radios")
    [m, n] = new_line(["m", "n"], "40") else panic("two radios")
    for route in [["a", "b"], ["x", "y"], ["m", "n"]] { _ = new_test(route) }
    runs = [(a, b, start_work(a, b)), (x, y, start_work(x, y))]
    _ = start_work(m, n)

    _ = admin().put("/earshot/b/m", "")
    expect ask_for_work(a).text_at("step") == "run"
    _ = if is_by_link { set_link("b", "y", "40") } else { admin().put("/earshot/b/y", "") }
    expect ask_for_work(m).text_at("step") == "run"
    for (sender, receiver, work) in runs {
      expect ask_for_work(sender).text_at("step") == "report"
      for radio in [sender, receiver] { _ = report_work(radio, work, 100, 10) }
      result = shown(work.text_at("test"))
      expect result.text_at("missed_attempts.0.reason") == "interfered"
    }

    wait(1m)
    expect start_work(a, b).text_at("step") == "run"
    expect ask_for_work(x).status() == 204
  })
}

test "a spoiled attempt is missed as interfered, even if it's also mismatched or incomplete" {
  with_route(_ => {
    [a, b] = new_line(["a", "b"], "48", allowance) else panic("two radios")
    [x, y] = new_line(["x", "y"], "48", allowance) else panic("two radios")
    ids = [ask(["a", "b"]), ask(["x", "y"])]
    (first, second) = (start_work(a, b), start_work(x, y))
    expect admin().put("/earshot/b/x", "").status() == 204

    expect report_work(a, first, 1000, 1).status() == 204
    expect report_work(b, first, 1460, 1).status() == 204
    for end in [x, y] { expect report_work(end, second, 1460, 1).status() == 204 }
    for id in ids {
      expect status_of(id) == "waiting" and shown(id).int_at("missed_attempts.size") == 1
      expect shown(id).text_at("missed_attempts.0.reason") == "interfered"
    }
  })
}

test "a link's channel can't be changed under a running test" {
  with_server(() => {
    [a, b] = new_line(["a", "b"], "36") else panic("two radios")
    new_channel("40")
    _ = new_test(["b", "a"])
    work = start_work(a, b)
    expect set_link("a", "b", "40").text_at("error") == "in_use"
    expect set_link("a", "b", "36", 2_000_000).status() == 200
    for radio in [a, b] { _ = report_work(radio, work, 100, 10) }
    expect set_link("a", "b", "40").status() == 200
  })
}
