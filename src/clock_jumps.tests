// The server's clock may jump either way, while the radios go on in real time.

import server/scenarios { becomes_true, move_clock, wait }
import ./scenes { admin, ask_for_work, new_line, new_test, start_work, with_server }

with scenarios

test "a test keeps the air for 90 real seconds when the clock jumps forward" {
  jump = each(10m, 85s, 30s, 100h)
  with_server(() => {
    [barn, silo, mill, _] =
      new_line(["barn", "silo", "mill", "pond"], "36") else panic("four radios")

    (first, second) = (new_test(["barn", "silo"]), new_test(["mill", "pond"]))
    _ = start_work(barn, silo)
    wait(5s)
    move_clock(jump)
    for _ in 0..28 {
      wait(3s)
      expect ask_for_work(mill).status() == 204
    }

    wait(2s)
    expect ask_for_work(mill).text_at("test") == second
    expect admin().get("/tests/{first}").text_at("missed_attempts.0.reason") == "unreported"
  })
}
