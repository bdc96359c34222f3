// How a batch goes through steps that have no conditions.
import server/scenarios { checkpoint, wait }
import ../units
import ./helpers { Stop, ask, restart, send, status_field, step_changes, target_in, with_server }

with scenarios

test "a batch goes through its schedule, with a restart between any two readings" {
  with_server(() => {
    expect ask("LOAD pale fv1 0.001 18 primary,18,1m,1 rest,18,0s,1") == "OK"
    how = each(Stop.all)
    since = checkpoint()
    timeline = [
      (0s, "1.050", "1/2 name=primary state=waiting_for_time"),
      (1m, "1.012", "1/2 name=primary state=waiting_for_readings"),
      (1s, "1.011", "1/2 name=primary state=waiting_for_gravity"),
      (1s, "1.011", "2/2 name=rest state=waiting_for_readings"),
      (1s, "1.011", "2/2 name=rest state=waiting_for_readings"),
      (1s, "1.011", "2/2 name=rest state=waiting_for_readings"),
      (1s, "1.011", "2/2 name=rest state=finished"),
      (1s, "1.011", "2/2 name=rest state=finished"),
    ]
    for i, (pause, gravity, expected) in timeline {
      wait(pause)
      expect send("READING fv1 {i} 18 {gravity}") == "HOLD {i} 18"
      before = ask("STATUS")
      expect before.contains(" step={expected} ")
      restart(how)
      expect ask("STATUS") == before
    }

    // Running the saved commands again doesn't log them again.
    expect step_changes(since) == [
      `info: step changed from="primary" to="rest" batch="pale" controller="fv1"`,
      `info: schedule finished from="rest" batch="pale" controller="fv1"`,
    ]
  })
}

// The rates are too slow to reach the goals, so after the first step, target and goal differ.
test "STATUS tells of the current step, all the way to the cold crash" {
  with_server(() => {
    how = each(Stop.all)
    steps = "primary,18,10s,1 rise,21,20s,4 diacetyl,22,30s,8 lager,10,40s,30 crash,-1,50s,60"
    expect ask("LOAD pils fv1 0.001 18 {steps}") == "OK"
    expected = [
      ("step=1/5 name=primary", "minimum=10s", "goal=18 readings=1"),
      ("step=2/5 name=rise", "minimum=20s", "goal=21 readings=4"),
      ("step=3/5 name=diacetyl", "minimum=30s", "goal=22 readings=7"),
      ("step=4/5 name=lager", "minimum=40s", "goal=10 readings=10"),
      ("step=5/5 name=crash", "minimum=50s", "goal=-1 readings=13"),
    ]
    for i, (step, minimum, goal) in expected {
      wait(5s)
      target = units.format_celsius(target_in(send("READING fv1 {3 * i} 17.5 1.012")))
      before = ask("STATUS")
      expect before
        == "OK 1\npils controller=fv1 {step} state=waiting_for_time elapsed=5s {minimum} target={target} {goal} temperature=17.5 gravity=1.0120 silent=0s"
      restart(how)
      expect ask("STATUS") == before

      wait(50s)
      for n in 1..=2 {
        expect send("READING fv1 {3 * i + n} 17.5 1.011").starts_with("HOLD ")
      }
    }

    expect ask("STATUS").contains(" step=5/5 name=crash state=finished elapsed=55s minimum=50s ")
  })
}

test "copies of one reading don't pass for stable gravity" {
  with_server(() => {
    expect ask("LOAD pale fv1 0.001 18 primary,18,0s,1 rest,20,0s,1") == "OK"
    for _ in 0..5 { _ = send("READING fv1 1 18 1.030") }

    expect status_field("pale", "state") == "waiting_for_readings"
      and status_field("pale", "step") == "1/2"
  })
}
