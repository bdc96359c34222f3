// The snapshot that a shutdown saves, and an upgrade to another build.
import server/scenarios {
  checkpoint, day, kill, power_loss, send_sigterm, start, start_build, wait,
}
import ./helpers { Timeline, ask, duration, elapsed, field_in, send, status_field, with_server }

with scenarios

// Leaves a batch partway along its second step's ramp, and one reading short of its third step.
fn load_and_ramp() {
  expect ask("LOAD pale fv1 0.001 18 primary,18,0s,1 rise,21,5s,9 crash,2,1d,1") == "OK"
  for sequence in 1..=5 {
    wait(3s)
    expect send("READING fv1 {sequence} 18 1.010").starts_with("HOLD ")
  }

  expect status_field("pale", "step") == "2/3"
    and elapsed("pale") == 6s
    and status_field("pale", "target") != "18"
}

// What STATUS and READINGS don't show has to have been kept too.
fn expect_to_carry_on() {
  expect send("READING fv1 5 18 1.010") == "STALE 5 {status_field("pale", "target")} 5"
  expect send("READING fv1 6 18 1.010").starts_with("HOLD 6 ")
  expect status_field("pale", "step") == "3/3"
}

test "whatever fails while a shutdown takes its snapshot, a batch is as it was" {
  with_server(() => {
    load_and_ramp()
    (before, readings, target) =
      (elapsed("pale"), ask("READINGS pale"), status_field("pale", "target"))
    timeline = Timeline()
    simulate(() => {
      send_sigterm()
      start([])
    })

    power_loss()
    start([])
    expect ask("READINGS pale") == readings and status_field("pale", "target") == target

    // A fault may leave the server running for long enough to save its clock again.
    expect before <= elapsed("pale") <= before + 1s + timeline.now()
    expect_to_carry_on()
  })
}

test "a new build carries on after a shutdown, and after a crash waits for the old one" {
  with_server(() => {
    load_and_ramp()
    before = ask("STATUS")
    kill()
    since = checkpoint()
    start_build(1, [])
    expect since.exit_codes() == [2]

    start_build(0, [])
    send_sigterm()
    start_build(1, [])
    expect ask("STATUS") == before
    expect_to_carry_on()
  })
}

test "whatever fails, the steady and rested times are kept, and an outage adds nothing to them" {
  with_server(() => {
    expect ask("LOAD pale fv1 0.001 18 primary,18,0s,1,below=1.02,steady=1h,rest=2h") == "OK"
    for i, gravity in ["1.0125", "1.0120", "1.0115"] {
      expect send("READING fv1 {i} 18 {gravity}") == "HOLD {i} 18"
      wait(2s)
    }

    conditions = " below=1.0200 steady=4s/1h0m0s rest=4s/2h0m0s"
    expect ask("STATUS").ends_with(conditions)
    simulate(() => {
      send_sigterm()
      start([])
    })

    power_loss()
    wait(day, jumps: 1)
    start([])
    expect ask("STATUS").ends_with(conditions)

    // This drops the first reading from the run. Both times grow by the running time since the
    // last.
    expect send("READING fv1 3 18 1.0110") == "HOLD 3 18"
    ages = ask("READINGS pale").lines()[1..].map(line => duration(field_in(line, "age")))
    expect ages[3] < 1h

    // Each of these times is rounded down to a second.
    expect (time_so_far("steady") - (ages[3] - ages[1])).abs() <= 1s
    expect (time_so_far("rest") - (ages[3] - ages[0])).abs() <= 1s
  })
}

fn time_so_far(condition: Str) -> Duration { duration(status_field("pale", condition).cut('/').0) }
