import server/scenarios { wait }
import ./scenes { accept_work, ask_for_work, new_line, new_test, report_work, step_of, with_server }

with scenarios

test "each step comes with the time that's left for it" {
  with_server(() => {
    [a, b, c] = new_line(["a", "b", "c"], "36") else panic("three radios")
    _ = new_test(["a", "b", "c"], 500)
    work = ask_for_work(a)
    expect step_of(work) == "accept 60"
    wait(10s)
    expect step_of(accept_work(a, work)) == "wait 50"
    expect step_of(ask_for_work(c)) == "accept 50"

    expect step_of(accept_work(c, work)) == "run 60"
    wait(59s)
    expect step_of(ask_for_work(a)) == "run 1" and ask_for_work(a).int_at("bytes") == 500
    expect ask_for_work(b).status() == 204
    wait(1s)
    expect step_of(ask_for_work(a)) == "report 30"
    _ = report_work(a, work, 500, 10)
    wait(29s)
    expect step_of(ask_for_work(a)) == "wait 1" and step_of(ask_for_work(c)) == "report 1"
    wait(1s)
    expect ask_for_work(a).status() == 204 and ask_for_work(c).status() == 204
  })
}
