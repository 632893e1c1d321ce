import server/scenarios { Reply, move_clock, wait }
import ./scenes {
  accept_work, ask_for_work, new_line, new_test, report_work, start_work, with_server,
}

with scenarios

// The step, and its time left in seconds, rounded up.
fn step_of(work: Reply) -> Text {
  "{work.text_at("step")} {work.int_at("ms_left").ceil_div(1000)}"
}

test "each step comes with the time that's left for it" {
  with_server(() => {
    [a, b, c] = new_line(["a", "b", "c"], "36") else panic("three radios")
    _ = new_test(["a", "b", "c"], 500)
    work = ask_for_work(a)
    expect step_of(work) == "accept 60"
    wait(10s)
    expect step_of(accept_work(a, work)) == "wait 50"
    expect step_of(ask_for_work(c)) == "accept 50"

    expect step_of(accept_work(c, work)) == "run 60"
    wait(59s)
    expect step_of(ask_for_work(a)) == "run 1" and ask_for_work(a).int_at("bytes") == 500
    expect ask_for_work(b).status() == 204
    wait(1s)
    expect step_of(ask_for_work(a)) == "report 30"
    _ = report_work(a, work, 500, 10)
    wait(29s)
    expect step_of(ask_for_work(a)) == "wait 1" and step_of(ask_for_work(c)) == "report 1"
    wait(1s)
    expect ask_for_work(a).status() == 204 and ask_for_work(c).status() == 204
  })
}

test "a clock that's set back gives a radio no longer to send" {
  with_server(() => {
    [a, b] = new_line(["a", "b"], "36") else panic("two radios")
    _ = new_test(["a", "b"])
    _ = start_work(a, b)
    move_clock(-1h)
    expect step_of(ask_for_work(a)) == "run 60"
    wait(50s)
    expect step_of(ask_for_work(a)) == "run 10"
    wait(10s)
    expect step_of(ask_for_work(a)) == "report 30"
  })
}
