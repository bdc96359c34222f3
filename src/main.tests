// These tests run the real main on a simulated network, disk and clock.
import tasks
import server/scenarios { checkpoint, day, move_clock, send_sigterm, start, wait, write_bytes }
import ./scene {
  Stop, Timeline, ask, elapsed, expect_status, load_finished_porter, load_pale, load_stuck, outage,
  restart, saved_sequences, send, status_field, status_lines, step_changes, stop, target_in,
  with_server,
}
import ./units

with scenarios

test "a loaded batch is reported, and outlasts a restart" {
  with_server(() => {
    expect ask("STATUS") == "OK 0"
    expect ask(load_pale) == "OK"
    restart(each(Stop.all))
    expect ask("STATUS")
      == "OK 1\npale controller=fv1 step=1/2 name=primary state=waiting_for_time elapsed=0s minimum=2h0m0s target=18 goal=18 readings=0"
  })
}

test "a load never replaces a batch" {
  with_server(() => {
    expect ask(load_pale) == "OK"
    before = ask("STATUS")
    expect ask("LOAD pale fv2 0.001 10 rest,10,1h,1") == "ERR name_taken"
    expect ask("LOAD stout fv1 0.001 10 rest,10,1h,1") == "ERR controller_in_use"
    expect ask("STATUS") == before
  })
}

test "of the batches loaded on one controller at once, one gets it" {
  with_server(() => {
    replies = simulate(only: [], () => {
      tasks.map_index(3, i => ask("LOAD ale-{i} fv1 0.001 18 rest,19,1h,1", "brewer-{i}"))
    })

    expect replies.sorted() == ["ERR controller_in_use", "ERR controller_in_use", "OK"]
  })
}

test "a mistake keeps the connection open, and a line that isn't a command closes it" {
  with_server(() => {
    expect ask("LOAD pale\nSTATUS") == "ERR bad_arguments\nOK 0"
    expect ask("HELLO\n{load_pale}") == "ERR unknown_command"
    expect ask("LOAD {"x".repeat(5_000)}") == "ERR line_too_long"
    expect ask("STATUS") == "OK 0"
  })
}

test "the brewer may have 16 connections, and one that's idle for ten minutes is closed" {
  with_server(() => {
    for i in 0..16 {
      expect write_bytes("idle-{i}", "STATUS\n", 1s).bytes() == "OK 0\n"
    }

    expect ask("STATUS") == "ERR try_later"
    wait(9m + 50s)
    expect write_bytes("idle-0", "STATUS\n", 1s).bytes() == "OK 0\n"
    wait(20s)
    expect write_bytes("idle-1", "", 1s).is_closed()
    expect ask("STATUS") == "OK 0"
  })
}

test "a shutdown doesn't wait for an idle connection" {
  with_server(() => {
    expect write_bytes("idle", "STATUS\n", 1s).bytes() == "OK 0\n"
    since = checkpoint()
    send_sigterm()
    expect since.exit_codes() == [0] and checkpoint().at - since.at < 1000
  })
}

// ## Readings

test "a reading gets its own batch's target, and is reported" {
  with_server(() => {
    expect ask(load_pale) == "OK"
    expect ask("LOAD lager fv2 0.001 9.5 primary,9.5,14d,1") == "OK"
    expect send("READING fv2 7 10.0625 1.048") == "HOLD 7 9.5"
    expect ask("STATUS").contains("readings=1 temperature=10.0625 gravity=1.0480")
    expect send("READING fv1 0 17 1.05") == "HOLD 0 18"
  })
}

test "a batch's readings are listed with their times, and outlast a restart" {
  with_server(() => {
    expect ask("READINGS pale") == "ERR no_such_batch"
    wait(1m)
    expect ask(load_pale) == "OK"
    expect ask("READINGS pale") == "OK 0"
    expect send("READING fv1 1 17 1.05") == "HOLD 1 18"
    wait(90s)
    expect send("READING fv1 3 -0.5 1.0495") == "HOLD 3 18"

    restart(each(Stop.all))
    expect ask("READINGS pale").lines() == [
      "OK 2",
      "1 age=0s temperature=17 gravity=1.0500",
      "3 age=1m30s temperature=-0.5 gravity=1.0495",
    ]
    wait(25s)
    expect status_field("pale", "silent") == "20s"
  })
}

test "a repeated or late reading changes nothing, and is logged" {
  with_server(() => {
    expect ask(load_pale) == "OK"
    expect send("READING fv1 5 17 1.05") == "HOLD 5 18"
    before = ask("STATUS")
    restart(each(Stop.all))

    since = checkpoint()
    expect send("READING fv1 5 30 1.01") == "STALE 5 18 5"
    expect send("READING fv1 4 30 1.01") == "STALE 4 18 5"
    expect ask("STATUS") == before
    expect since.was_logged(`reading rejected batch="pale" controller="fv1" reason="stale"`)
    expect send("READING fv1 6 17 1.05").starts_with("HOLD 6 ")
  })
}

test "of the copies of a reading that arrive at once, one is accepted" {
  with_server(() => {
    expect ask(load_pale) == "OK"
    replies = simulate(only: [], () => {
      tasks.map_index(3, i => send("READING fv1 1 17 1.05", "copy-{i}"))
    })

    expect replies.sorted() == ["HOLD 1 18", "STALE 1 18 1", "STALE 1 18 1"]
    expect ask("STATUS").contains(" readings=1 ")
  })
}

test "a reading with no batch or a broken probe is logged, and doesn't use up its number" {
  with_server(() => {
    since = checkpoint()
    expect send("READING fv1 9 17 1.05") == "IDLE 9"
    expect since.was_logged(`reading rejected controller="fv1" reason="no_batch"`)

    expect ask(load_pale) == "OK"
    expect send("READING fv1 9 17 0") == "ERR bad_gravity"
    expect since.was_logged(`reading rejected batch="pale" controller="fv1" reason="bad_gravity"`)
    expect send("READING fv1 9 17 1.05") == "HOLD 9 18"
  })
}

test "a datagram that isn't a reading gets no reply" {
  with_server(() => {
    for datagram in ["ERR bad_gravity", "READING fv1 1 17 1.05{" ".repeat(300)}", load_pale] {
      expect send(datagram) == ""
    }

    expect ask("STATUS") == "OK 0"
  })
}

// ## The step clock

test "a step's time is the same after a restart, and counts on from there" {
  with_server(() => {
    expect ask(load_pale) == "OK"
    wait(5m + 3s)  // No reading saves the clock in this time.
    before = elapsed("pale")
    expect 4m + 50s <= before <= 5m + 3s

    stop(each(Stop.all))
    wait(day * 2)
    start([])
    expect elapsed("pale") == before

    wait(1m + 3s)
    expect elapsed("pale") - before == 1m
  })
}

test "a step's time starts when its batch is loaded" {
  with_server(() => {
    wait(5m)
    expect ask(load_pale) == "OK"
    wait(3s)
    expect send("READING fv1 1 17 1.05").starts_with("HOLD 1 ")
    expect elapsed("pale") == 3s
  })
}

test "setting the date doesn't change a step's time" {
  with_server(() => {
    expect ask(load_pale) == "OK"
    move_clock(each(day * 365, -day * 365))
    wait(30s)
    expect send("READING fv1 1 17 1.05").starts_with("HOLD 1 ")
    expect elapsed("pale") == 30s
  })
}

// ## Steps

test "a batch goes through its schedule, with a restart between any two readings" {
  with_server(() => {
    expect ask("LOAD pale fv1 0.001 18 primary,18,1m,1 rest,18,0s,1") == "OK"
    how = each(Stop.all)
    since = checkpoint()
    timeline = [
      (0s, "1.050", "1/2 name=primary state=waiting_for_time"),
      (1m, "1.012", "1/2 name=primary state=waiting_for_readings"),
      (1s, "1.011", "1/2 name=primary state=waiting_for_gravity"),
      (1s, "1.011", "2/2 name=rest state=waiting_for_readings"),
      (1s, "1.011", "2/2 name=rest state=waiting_for_readings"),
      (1s, "1.011", "2/2 name=rest state=waiting_for_readings"),
      (1s, "1.011", "2/2 name=rest state=finished"),
      (1s, "1.011", "2/2 name=rest state=finished"),
    ]
    for i, (pause, gravity, expected) in timeline {
      wait(pause)
      expect send("READING fv1 {i} 18 {gravity}") == "HOLD {i} 18"
      before = ask("STATUS")
      expect before.contains(" step={expected} ")
      restart(how)
      expect ask("STATUS") == before
    }

    // Running the saved commands again doesn't log them again.
    expect step_changes(since) == [
      `info: step changed from="primary" to="rest" batch="pale" controller="fv1"`,
      `info: schedule finished from="rest" batch="pale" controller="fv1"`,
    ]
  })
}

// The rates are too slow to reach the goals, so after the first step, target and goal differ.
test "STATUS tells of the current step, all the way to the cold crash" {
  with_server(() => {
    how = each(Stop.all)
    steps = "primary,18,10s,1 rise,21,20s,4 diacetyl,22,30s,8 lager,10,40s,30 crash,-1,50s,60"
    expect ask("LOAD pils fv1 0.001 18 {steps}") == "OK"
    expected = [
      ("step=1/5 name=primary", "minimum=10s", "goal=18 readings=1"),
      ("step=2/5 name=rise", "minimum=20s", "goal=21 readings=4"),
      ("step=3/5 name=diacetyl", "minimum=30s", "goal=22 readings=7"),
      ("step=4/5 name=lager", "minimum=40s", "goal=10 readings=10"),
      ("step=5/5 name=crash", "minimum=50s", "goal=-1 readings=13"),
    ]
    for i, (step, minimum, goal) in expected {
      wait(5s)
      target = units.format_celsius(target_in(send("READING fv1 {3 * i} 17.5 1.012")))
      before = ask("STATUS")
      expect before
        == "OK 1\npils controller=fv1 {step} state=waiting_for_time elapsed=5s {minimum} target={target} {goal} temperature=17.5 gravity=1.0120 silent=0s"
      restart(how)
      expect ask("STATUS") == before

      wait(50s)
      for n in 1..=2 {
        expect send("READING fv1 {3 * i + n} 17.5 1.011").starts_with("HOLD ")
      }
    }

    expect ask("STATUS").contains(" step=5/5 name=crash state=finished elapsed=55s minimum=50s ")
  })
}

test "copies of one reading don't pass for stable gravity" {
  with_server(() => {
    expect ask("LOAD pale fv1 0.001 18 primary,18,0s,1 rest,20,0s,1") == "OK"
    for _ in 0..5 { _ = send("READING fv1 1 18 1.030") }

    expect status_field("pale", "state") == "waiting_for_readings"
      and status_field("pale", "step") == "1/2"
  })
}

// ## Conditions

test "an ale stays in primary until its gravity is low and steady, and then has its whole rest" {
  with_server(() => {
    var timeline = Timeline()
    primary = "primary,18,1d,0.5,steady=2d,below=1.015"
    expect ask("LOAD pale fv1 0.001 18 {primary} diacetyl,21,0s,1,rest=3h crash,2,1d,1") == "OK"
    expect ask("STATUS")
      == "OK 1\npale controller=fv1 step=1/3 name=primary state=waiting_for_time elapsed=0s minimum=24h0m0s target=18 goal=18 readings=0 below=1.0150 steady=0s/48h0m0s"

    // The yeast hasn't started.
    for (time, sequence) in [(1h, 1), (25h, 2), (50h, 3)] {
      expect timeline.send_at(time, "READING fv1 {sequence} 18 1.052") == "HOLD {sequence} 18"
    }

    expect_status("pale", "waiting_for_below", " below=1.0150 steady=49h0m0s/48h0m0s")

    for i, gravity in ["1.0125", "1.0120", "1.0115", "1.0110"] {
      expect timeline.send_at(100h + 10h * i, "READING fv1 {4 + i} 18 {gravity}")
        == "HOLD {4 + i} 18"
    }

    expect_status("pale", "waiting_for_steady", " steady=20h0m0s/48h0m0s")
    before = ask("STATUS")
    expect send("READING fv1 7 18 1.040") == "STALE 7 18 7"
    expect ask("STATUS") == before

    outage(each(Stop.all))
    timeline.set(130h)
    expect ask("STATUS") == before

    expect timeline.send_at(157h, "READING fv1 8 18 1.011") == "HOLD 8 18"
    expect_status("pale", "waiting_for_steady", " steady=47h0m0s/48h0m0s")
    expect timeline.send_at(159h, "READING fv1 9 18 1.011") == "HOLD 9 18"
    expect ask("STATUS").contains(" step=2/3 name=diacetyl ")
    expect_status("pale", "waiting_for_readings", " silent=0s rest=0s/3h0m0s")

    warming = [
      (160h, "19.9999", "19"),
      (161h, "20", "20"),
      (161h + 30m, "21", "20.5"),
      (162h, "22.0001", "21"),
      (163h, "22", "21"),
      (168h, "21", "21"),
    ]
    for i, (time, temperature, target) in warming {
      expect timeline.send_at(time, "READING fv1 {10 + i} {temperature} 1.011")
        == "HOLD {10 + i} {target}"
    }

    expect_status("pale", "waiting_for_rest", " rest=1h30m0s/3h0m0s")
    expect timeline.send_at(169h, "READING fv1 16 21 1.011") == "HOLD 16 21"
    expect_status("pale", "waiting_for_rest", " rest=2h30m0s/3h0m0s")
    expect timeline.send_at(169h + 45m, "READING fv1 17 21 1.011") == "HOLD 17 21"
    expect status_field("pale", "name") == "crash"
    expect_status("pale", "waiting_for_time", " gravity=1.0110 silent=0s")
  })
}

test "a finished batch's two times go on following its readings" {
  with_server(() => {
    timeline = Timeline()
    expect ask("LOAD pale fv1 0.001 18 primary,18,0s,1,rest=2m,steady=2m,below=1.02") == "OK"
    for i in 1..=4 {
      expect timeline.send_at(1m * i, "READING fv1 {i} 18 1.01") == "HOLD {i} 18"
    }

    expect_status("pale", "finished", " below=1.0200 steady=3m0s/2m0s rest=3m0s/2m0s")
    expect timeline.send_at(5m, "READING fv1 5 18 1.03") == "HOLD 5 18"
    expect_status("pale", "finished", " below=1.0200 steady=0s/2m0s rest=4m0s/2m0s")
  })
}

test "a load with a bad condition says which, and loads nothing" {
  with_server(() => {
    cases = [
      ("steady=1d,steady=2d", "bad_step"),
      ("rest", "bad_step"),
      ("below=9,hops=3", "bad_step"),
      ("below=0.7", "bad_below"),
      ("steady=", "bad_steady"),
      ("rest=-1h,below=9", "bad_rest"),
    ]
    for (conditions, reason) in cases {
      expect ask("LOAD stout fv2 0.001 18 primary,18,0s,1,{conditions}") == "ERR {reason}"
    }

    expect ask("STATUS") == "OK 0"
  })
}

test "below waits for three readings at or under its gravity, and a finished batch stays so" {
  with_server(() => {
    expect ask("LOAD stout fv2 0.001 18 primary,18,0s,1,below=1.012") == "OK"
    for i, gravity in ["1.0121", "1.0120", "1.0120"] {
      expect send("READING fv2 {i} 18 {gravity}") == "HOLD {i} 18"
    }

    restart(each(Stop.all))
    expect status_field("stout", "state") == "waiting_for_below"
      and ask("STATUS").ends_with(" below=1.0120")
    expect send("READING fv2 3 18 1.0120") == "HOLD 3 18"
    expect status_field("stout", "state") == "finished"
    expect send("READING fv2 4 18 1.020") == "HOLD 4 18"
    expect status_field("stout", "state") == "finished"
  })
}

// ## Moving on by hand

test "the brewer takes a stuck porter past each kind of condition, to its finish" {
  with_server(() => {
    var timeline = Timeline()
    since = checkpoint()
    steps = "primary,18,1d,0.5,below=1.015 diacetyl,21,0s,1,rest=3h crash,2,1d,1,steady=2d"
    expect ask("LOAD porter fv4 0.001 18 {steps}") == "OK"
    for i in 1..=3 {
      expect timeline.send_at(99h + 1h * i, "READING fv4 {i} 18 1.017") == "HOLD {i} 18"
    }

    expect status_field("porter", "state") == "waiting_for_below"

    timeline.wait_until(102h + 30m)
    expect ask("NEXT porter") == "OK"
    in_diacetyl = "OK 1\nporter controller=fv4 step=2/3 name=diacetyl state=waiting_for_readings elapsed=0s minimum=0s target=18 goal=21 readings=3 temperature=18 gravity=1.0170 silent=30m0s rest=0s/3h0m0s"
    expect ask("STATUS") == in_diacetyl
    outage(each(Stop.all))
    timeline.set(102h + 30m)
    expect ask("STATUS") == in_diacetyl

    expect send("READING fv4 3 18 1.017") == "STALE 3 18 3"
    for i, target in ["18.5", "19.5", "20.5"] {
      expect timeline.send_at(103h + 1h * i, "READING fv4 {4 + i} 18 1.017")
        == "HOLD {4 + i} {target}"
    }

    expect_status("porter", "waiting_for_rest", " rest=0s/3h0m0s")

    timeline.set_at_next_request(105h)  // That's when the last step's ramp starts.
    expect ask("NEXT porter") == "OK"
    expect ask("STATUS").contains(" step=3/3 name=crash state=waiting_for_time ")
    expect ask("STATUS").contains(" target=20.5 goal=2 ")
    expect_status("porter", "waiting_for_time", " steady=0s/48h0m0s")
    for i, (time, target) in [(106h, "19.5"), (129h, "18.5"), (130h, "17.5")] {
      expect timeline.send_at(time, "READING fv4 {7 + i} 18 1.017") == "HOLD {7 + i} {target}"
    }

    expect_status("porter", "waiting_for_steady", " steady=24h0m0s/48h0m0s")

    timeline.wait_until(130h + 30m)
    expect ask("NEXT porter") == "OK"
    expect ask("STATUS").contains(" step=3/3 name=crash state=finished elapsed=25h30m0s ")
    expect timeline.send_at(131h, "READING fv4 10 18 1.017") == "HOLD 10 16.5"
    expect_status("porter", "finished", " steady=25h0m0s/48h0m0s")
    expect saved_sequences("porter") == List.filled_by(10, i => "{i + 1}")

    before = ask("STATUS")
    restart(each(Stop.all))
    expect ask("NEXT porter") == "ERR finished"
    expect ask("NEXT nobody") == "ERR no_such_batch"
    expect ask("NEXT") == "ERR bad_arguments"
    expect ask("NEXT porter now") == "ERR bad_arguments"
    expect ask("NEXT por.ter") == "ERR bad_name"
    expect ask("STATUS") == before

    about = `batch="porter" controller="fv4" by=brewer`
    expect step_changes(since) == [
      `info: step changed from="primary" to="diacetyl" ` + about,
      `info: step changed from="diacetyl" to="crash" ` + about,
      `info: schedule finished from="crash" ` + about,
    ]
  })
}

fn expect_next_to_be_refused(reason: Str) {
  (before, since) = (ask("STATUS"), checkpoint())
  expect ask("NEXT pale") == "ERR {reason}"
  expect ask("STATUS") == before and step_changes(since).is_empty()
}

test "NEXT doesn't skip a step's minimum time, or its own three readings that agree" {
  with_server(() => {
    expect ask("LOAD pale fv1 0.001 18 primary,18,1m,1,below=1.01 rest,18,0s,1,rest=1h") == "OK"
    for i in 1..=3 { expect send("READING fv1 {i} 18 1.017") == "HOLD {i} 18" }

    expect_next_to_be_refused("waiting_for_time")
    wait(1m)
    expect ask("NEXT pale") == "OK"

    for i, gravity in ["1.017", "1.017", "1.0159"] {
      expect_next_to_be_refused("waiting_for_readings")
      expect send("READING fv1 {4 + i} 18 {gravity}") == "HOLD {4 + i} 18"
    }

    expect_next_to_be_refused("waiting_for_gravity")
  })
}

test "of the NEXTs that arrive at once, one ends a step, and only of its own batch" {
  with_server(() => {
    load_stuck("pale", "fv1")
    load_stuck("fv1", "pale")  // A batch may have the name of another's controller.
    replies = simulate(only: [], () => tasks.map_index(3, i => ask("NEXT pale", "brewer-{i}")))
    expect replies.sorted() == ["ERR waiting_for_readings", "ERR waiting_for_readings", "OK"]
    lines = status_lines()
    expect lines[0].starts_with(
      "pale controller=fv1 step=2/2 name=rest state=waiting_for_readings "
    )
    expect lines[1].starts_with(
      "fv1 controller=pale step=1/2 name=primary state=waiting_for_below "
    )
  })
}

test "a NEXT and a reading that would each end the step only end one between them" {
  with_server(() => {
    expect ask("LOAD pale fv1 0.001 18 primary,18,0s,1,below=1.015 rest,18,0s,1") == "OK"
    for i, gravity in ["1.016", "1.015", "1.015"] {
      expect send("READING fv1 {i} 18 {gravity}") == "HOLD {i} 18"
    }

    since = checkpoint()
    (next_reply, reading_reply) = simulate(
      only: [],
      () => tasks.all(
        () => ask("NEXT pale"),
        () => {
          wait(each(0ms, 5ms))  // Otherwise the datagram would always come first.
          send("READING fv1 3 18 1.015")
        },
      ),
    )
    expect reading_reply == "HOLD 3 18"
    expect next_reply
      == if since.was_logged("by=brewer") { "OK" } else { "ERR waiting_for_readings" }
    expect step_changes(since).size == 1
    expect status_field("pale", "step") == "2/2"
      and status_field("pale", "state") == "waiting_for_readings"
  })
}

test "a NEXT that names its step doesn't end the next one, however late it's sent again" {
  with_server(() => {
    steps = "primary,18,0s,1,below=1.015 diacetyl,18,0s,1,rest=3h crash,2,1d,1"
    expect ask("LOAD wit fv5 0.001 18 {steps}") == "OK"
    for i in 1..=3 { expect send("READING fv5 {i} 18 1.017") == "HOLD {i} 18" }

    expect ask("NEXT wit 2") == "ERR wrong_step"
    expect ask("NEXT wit 1") == "OK"
    expect ask("NEXT wit 1") == "ERR wrong_step"
    for i in 4..=6 {
      wait(1s)
      expect send("READING fv5 {i} 18 1.017") == "HOLD {i} 18"
    }

    before = ask("STATUS")
    expect ask("NEXT wit 1") == "ERR wrong_step"
    restart(each(Stop.all))
    expect ask("NEXT wit 1") == "ERR wrong_step"
    expect ask("STATUS") == before
    expect before.contains(" step=2/3 name=diacetyl state=waiting_for_rest ")

    expect ask("NEXT wit 2") == "OK"
    refusals = [
      ("wit 3", "waiting_for_time"),
      ("wit", "waiting_for_time"),
      ("wit 4", "wrong_step"),
      ("wit 18446744073709551619", "wrong_step"),
      ("wit 0", "bad_arguments"),
      ("wit crash", "bad_arguments"),
      ("wit 3 3", "bad_arguments"),
      ("w.t 1", "bad_name"),
      ("nobody 1", "no_such_batch"),
    ]
    for (arguments, reason) in refusals { expect ask("NEXT {arguments}") == "ERR {reason}" }

    expect status_field("wit", "step") == "3/3"
  })
}

test "a finished batch says so, whichever step NEXT names" {
  with_server(() => {
    load_finished_porter()
    for step in 1..=3 { expect ask("NEXT porter {step}") == "ERR finished" }
  })
}

test "a NEXT that races with readings only ever ends the step that it names" {
  with_server(() => {
    steps = "primary,18,0s,1,below=1.015 diacetyl,18,0s,1,rest=3h crash,2,1d,1"
    expect ask("LOAD wit fv5 0.001 18 {steps}") == "OK"
    for i in 1..=3 { expect send("READING fv5 {i} 18 1.017") == "HOLD {i} 18" }

    (replies, _) = simulate(
      only: [],
      () => tasks.all(
        () => tasks.map_index(3, i => {
          wait([0s, 0s, 600ms][i])  // By the last, the next step has had three readings.
          ask("NEXT wit 1", "brewer-{i}")
        }),
        () => for i in 4..=9 { expect send("READING fv5 {i} 18 1.017") == "HOLD {i} 18" },
      ),
    )
    expect replies.sorted() == ["ERR wrong_step", "ERR wrong_step", "OK"]
    expect status_field("wit", "name") == "diacetyl"
      and status_field("wit", "state") == "waiting_for_rest"
  })
}

// ## Ramps

test "a ramp carries on after an outage from where it was" {
  with_server(() => {
    expect ask("LOAD pale fv1 0.001 18 rise,22,1d,1") == "OK"
    wait(6m)
    before = target_in(send("READING fv1 1 18 1.05"))
    expect 18.1 <= before <= 18.1001  // Each call takes a tenth of a second.

    outage(each(Stop.all))
    wait(3m)
    expect target_in(send("READING fv1 1 18 1.05")) == before
    expect 0.05 <= target_in(send("READING fv1 2 18 1.05")) - before <= 0.0501
  })
}

test "a step that lasts as long as its ramp ends at its goal, with a reading every second" {
  with_server(() => {
    expect ask("LOAD pale fv1 0.001 18 rise,18.01,1m,0.6 crash,2,1d,1") == "OK"
    for sequence in 1..=70 {
      wait(800ms)  // Each call takes a tenth of a second.
      expect send("READING fv1 {sequence} 18 1.01").starts_with("HOLD ")
      if status_field("pale", "name") != "rise" { break }
    }

    expect status_field("pale", "name") == "crash"
    expect status_field("pale", "target") == "18.01"
  })
}

test "STALE repeats the target in force all along a ramp, and takes none of the ramp's time" {
  with_server(() => {
    expect ask("LOAD pale fv1 0.001 18 rise,22,1d,1") == "OK"
    for sequence in 1..=3 {
      wait(3m)
      target = target_in(send("READING fv1 {sequence} 18 1.05"))
      expect 0 <= target - (18 + units.Celsius.units(1_000 * sequence - 500)) <= 0.0002

      wait(3m)
      expect send("READING fv1 0 18 1.05") == "STALE 0 {units.format_celsius(target)} {sequence}"
    }
  })
}

test "after a silence, STALE repeats the old target, and the next HOLD makes up an hour's ramp" {
  with_server(() => {
    expect ask("LOAD pale fv1 0.001 18 rise,22,1d,1") == "OK"
    expect send("READING fv1 7 18 1.05") == "HOLD 7 18"
    wait(2h)
    expect send("READING fv1 0 18 1.05") == "STALE 0 18 7"
    expect send("READING fv1 8 18 1.05") == "HOLD 8 19"
    wait(54m)
    expect 19.9 <= target_in(send("READING fv1 9 18 1.05")) <= 19.9001
  })
}

// ## Removing

test "removing a batch frees its controller, whose old packets stay out of the next batch" {
  with_server(() => {
    expect ask(load_pale) == "OK"
    expect send("READING fv1 8 17 1.05") == "HOLD 8 18"
    expect ask("REMOVE pale") == "OK"
    restart(each(Stop.all))
    expect ask("REMOVE pale") == "ERR no_such_batch"
    expect send("READING fv1 9 17 1.05") == "IDLE 9"

    expect ask("LOAD pale fv1 0.001 12 primary,12,1d,1") == "OK"
    expect send("READING fv1 8 17 1.05") == "STALE 8 12 8"
    expect ask("READINGS pale") == "OK 0"
    expect send("READING fv1 10 17 1.05") == "HOLD 10 12"
  })
}

test "loading or removing a batch leaves the others as they were" {
  with_server(() => {
    for i in 0..3 {
      expect ask("LOAD ale-{i} fv{i} 0.001 18 rest,18,1h,1") == "OK"
      expect send("READING fv{i} {i} 17 1.05") == "HOLD {i} 18"
    }

    removed = each(0..3)
    others = status_lines().filter(line => not line.starts_with("ale-{removed} "))
    expect ask("REMOVE ale-{removed}") == "OK"
    expect ask("STATUS") == "OK 2\n{others.join("\n")}"

    expect ask("LOAD stout fv{removed} 0.001 20 rest,20,1h,1") == "OK"
    for i in 0..3 {
      if i != removed { expect saved_sequences("ale-{i}") == ["{i}"] }
    }
  })
}

test "there's room for 64 batches, and for another once one is removed" {
  with_server(() => {
    for i in 0..64 {
      expect ask("LOAD ale-{i} fv{i} 0.001 18 rest,19,1h,1") == "OK"
    }

    extra = "LOAD extra spare 0.001 18 rest,19,1h,1"
    expect ask(extra) == "ERR too_many_batches"
    expect ask("REMOVE ale-0") == "OK"
    expect ask(extra) == "OK"
    expect ask("STATUS").starts_with("OK 64\nale-1 ")
  })
}
