import runtime
import server/scenarios { TestClient, becomes_true, kill, move_clock, set_disk_fault, start, wait }
import ./scenes { ask_for_work, new_line, new_test, start_work, status_of, with_server }

with scenarios

fn start_and_kill() -> (TestClient, Text) {
  [a, b] = new_line(["a", "b"], "36") else panic("two radios")
  id = new_test(["a", "b"])
  _ = start_work(a, b)
  kill()
  (a, id)
}

test "a run goes on after a restart, though the disk is full" {
  with_server(() => {
    (radio, _) = start_and_kill()
    set_disk_fault(:full, optional: true)
    start([])
    expect ask_for_work(radio).text_at("step") == "run"
  })
}

test "the service starts with memory too short for its timers, and sets them once there's room" {
  with_server(() => {
    (radio, id) = start_and_kill()
    move_clock(-72h)
    runtime.simulate_memory_shortage(true)
    start([])
    expect ask_for_work(radio).status() == 204
    wait(10m)
    runtime.simulate_memory_shortage(false)
    expect becomes_true(5m, () => status_of(id) == "waiting")
  })
}

test "a run keeps the air when the clock jumps forward after a restart" {
  with_server(() => {
    [a, b, c] = new_line(["a", "b", "c"], "36") else panic("three radios")
    _ = (new_test(["a", "b"]), new_test(["b", "c"]))
    _ = start_work(a, b)
    wait(30s)
    kill()
    start([])
    move_clock(1h)
    wait(58s)
    expect ask_for_work(c).status() == 204
    wait(3s)
    expect ask_for_work(c).status() == 200
  })
}
