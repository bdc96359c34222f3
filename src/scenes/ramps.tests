// How the target that a controller is sent moves toward a step's goal.
import server/scenarios { wait }
import ../units
import ./helpers { Stop, ask, outage, send, status_field, target_in, with_server }

with scenarios

test "a ramp carries on after an outage from where it was" {
  with_server(() => {
    expect ask("LOAD pale fv1 0.001 18 rise,22,1d,1") == "OK"
    wait(6m)
    before = target_in(send("READING fv1 1 18 1.05"))
    expect 18.1 <= before <= 18.1001  // Each call takes a tenth of a second.

    outage(each(Stop.all))
    wait(3m)
    expect target_in(send("READING fv1 1 18 1.05")) == before
    expect 0.05 <= target_in(send("READING fv1 2 18 1.05")) - before <= 0.0501
  })
}

test "a step that lasts as long as its ramp ends at its goal, with a reading every second" {
  with_server(() => {
    expect ask("LOAD pale fv1 0.001 18 rise,18.01,1m,0.6 crash,2,1d,1") == "OK"
    for sequence in 1..=70 {
      wait(800ms)  // Each call takes a tenth of a second.
      expect send("READING fv1 {sequence} 18 1.01").starts_with("HOLD ")
      if status_field("pale", "name") != "rise" { break }
    }

    expect status_field("pale", "name") == "crash"
    expect status_field("pale", "target") == "18.01"
  })
}

test "STALE repeats the target in force all along a ramp, and takes none of the ramp's time" {
  with_server(() => {
    expect ask("LOAD pale fv1 0.001 18 rise,22,1d,1") == "OK"
    for sequence in 1..=3 {
      wait(3m)
      target = target_in(send("READING fv1 {sequence} 18 1.05"))
      expect 0 <= target - (18 + units.Celsius.units(1_000 * sequence - 500)) <= 0.0002

      wait(3m)
      expect send("READING fv1 0 18 1.05") == "STALE 0 {units.format_celsius(target)} {sequence}"
    }
  })
}

test "after a silence, STALE repeats the old target, and the next HOLD makes up an hour's ramp" {
  with_server(() => {
    expect ask("LOAD pale fv1 0.001 18 rise,22,1d,1") == "OK"
    expect send("READING fv1 7 18 1.05") == "HOLD 7 18"
    wait(2h)
    expect send("READING fv1 0 18 1.05") == "STALE 0 18 7"
    expect send("READING fv1 8 18 1.05") == "HOLD 8 19"
    wait(54m)
    expect 19.9 <= target_in(send("READING fv1 9 18 1.05")) <= 19.9001
  })
}
