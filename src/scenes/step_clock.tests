// A step's time, which counts only while the server is running.
import server/scenarios { day, move_clock, start, wait }
import ./helpers { Stop, ask, elapsed, load_pale, send, stop, with_server }

with scenarios

test "a step's time is the same after a restart, and counts on from there" {
  with_server(() => {
    expect ask(load_pale) == "OK"
    wait(5m + 3s)  // No reading saves the clock in this time.
    before = elapsed("pale")
    expect 4m + 50s <= before <= 5m + 3s

    stop(each(Stop.all))
    wait(day * 2)
    start([])
    expect elapsed("pale") == before

    wait(1m + 3s)
    expect elapsed("pale") - before == 1m
  })
}

test "a step's time starts when its batch is loaded" {
  with_server(() => {
    wait(5m)
    expect ask(load_pale) == "OK"
    wait(3s)
    expect send("READING fv1 1 17 1.05").starts_with("HOLD 1 ")
    expect elapsed("pale") == 3s
  })
}

test "setting the date doesn't change a step's time" {
  with_server(() => {
    expect ask(load_pale) == "OK"
    move_clock(each(day * 365, -day * 365))
    wait(30s)
    expect send("READING fv1 1 17 1.05").starts_with("HOLD 1 ")
    expect elapsed("pale") == 30s
  })
}
