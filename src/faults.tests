// What the server keeps when its disk, its power or the network fails.
import random
import tasks
import test_peers
import server/scenarios {
  checkpoint, day, kill, power_loss, send_sigterm, set_disk_fault, start, start_build,
  udp_connect_to, wait, write_bytes,
}
import ./scenes/helpers {
  Timeline, ask, duration, elapsed, field_in, load_finished_porter, load_pale, load_stuck, restart,
  saved_sequences, send, status_field, status_lines, step_changes, target_in, with_server,
}
import ./units { Celsius }

with scenarios

test "whatever fails, nothing that was answered is lost, and no reading counts twice" {
  with_server(() => {
    expect ask("LOAD pale fv1 0.001 18 primary,18,5s,1 rest,18,1h,1") == "OK"
    wait(5s)
    expect send("READING fv1 1 18 1.010") == "HOLD 1 18"
    expect send("READING fv1 2 18 1.010") == "HOLD 2 18"

    // This reading ends the first step.
    (reading_reply, load_reply) = simulate(
      () => tasks.all(
        () => send("READING fv1 3 18 1.010"),
        () => ask("LOAD stout fv2 0.001 20 primary,20,1d,1"),
      )
    )
    power_loss()
    start([])

    // A reply may come after the controller has given up waiting.
    late_reply = send("")
    is_saved = saved_sequences("pale") == ["1", "2", "3"]
    expect status_field("pale", "step") == if is_saved { "2/2" } else { "1/2" }
    if reading_reply.starts_with("HOLD") or late_reply.starts_with("HOLD") { expect is_saved }
    if load_reply == "OK" { expect ask("READINGS stout") == "OK 0" }
    if load_reply == "ERR try_later" { expect ask("READINGS stout") == "ERR no_such_batch" }

    // On the old socket, another late reply could be taken for this one's.
    resend_reply = send("READING fv1 3 18 1.010", "new-socket")
    expect resend_reply == if is_saved { "STALE 3 18 3" } else { "HOLD 3 18" }
    power_loss()
    start([])
    expect saved_sequences("pale") == ["1", "2", "3"] and status_field("pale", "step") == "2/2"
  })
}

test "whatever fails, a NEXT that got OK stands, and sending it again ends no second step" {
  with_server(() => {
    load_stuck("pale", "fv1")
    reply = simulate(() => ask("NEXT pale"))
    power_loss()
    start([])

    is_saved = status_field("pale", "step") == "2/2"
    if reply == "OK" { expect is_saved }
    if reply == "ERR try_later" { expect not is_saved }
    expect ask("NEXT pale") == if is_saved { "ERR waiting_for_readings" } else { "OK" }
    power_loss()
    start([])
    expect status_field("pale", "step") == "2/2"
      and status_field("pale", "state") == "waiting_for_readings"
    expect saved_sequences("pale") == ["1", "2", "3"]
  })
}

test "with a full disk, NEXT changes nothing, and has to be sent again" {
  with_server(() => {
    load_stuck("pale", "fv1")
    (before, since) = (ask("STATUS"), checkpoint())
    set_disk_fault(:full)
    expect ask("NEXT pale") == "ERR try_later"
    expect ask("STATUS") == before and step_changes(since).is_empty()

    set_disk_fault(:ok)
    wait(1m)
    expect ask("NEXT pale") == "OK" and status_field("pale", "step") == "2/2"
  })
}

test "whatever fails, a step's time never goes back from what was reported" {
  with_server(() => {
    expect ask(load_pale) == "OK"
    wait(19s)
    reply = simulate(() => {
      wait(2s)  // The clock is saved in this time.
      ask("STATUS")
    })

    power_loss()
    start([])
    expect elapsed("pale") >= if reply.contains(" elapsed=19s ") { 19s } else { 9s }
  })
}

test "with a full disk, a reading has to be sent again, and reports go on" {
  with_server(() => {
    expect ask(load_pale) == "OK"
    set_disk_fault(:full)
    expect send("READING fv1 1 18 1.05") == "RETRY 1"
    expect ask("LOAD stout fv2 0.001 20 primary,20,1d,1") == "ERR try_later"
    wait(1m)
    expect ask("READINGS stout") == "ERR no_such_batch"
    expect status_field("pale", "readings") == "0"

    set_disk_fault(:ok)
    wait(1m)
    expect send("READING fv1 1 18 1.05") == "HOLD 1 18"
    expect elapsed("pale") >= 2m
  })
}

// ## When readings aren't being saved

// A failing disk can hold a reply up for longer than `send` usually waits.
const slow_reply = 1m

test "with a full disk, every line of STATUS says so, until a reading is saved" {
  with_server(() => {
    load_finished_porter()
    for i, batch in ["pale", "stout", "lager"] { load_stuck(batch, "fv{i + 1}") }

    load_stuck("wit", "fv5")
    before = status_lines()
    set_disk_fault(:full)
    expect send("READING fv5 7 18 1.017") == "RETRY 7"
    expect status_lines() == before.map(line => "{line} saving=failed")
    expect status_lines()[0].ends_with(" steady=0s/0s saving=failed")

    set_disk_fault(:ok)
    wait(1m)
    expect ask("STATUS").count(" saving=failed") == 5
    expect send("READING fv5 8 18 1.017") == "HOLD 8 18"
    expect not ask("STATUS").contains("saving")
  })
}

type Event = fill_disk | break_disk | mend_disk | new_reading | old_reading | stray_reading | pause

test "STATUS says that saving has failed exactly from a RETRY until a HOLD or a restart" (
  events: [Event; 10],
) {
  with_server(() => {
    load_stuck("pale", "fv1")
    load_stuck("stout", "fv2")
    var has_failed = false
    for i, event in events {
      var reply = ""
      match event {
        :fill_disk => set_disk_fault(:full, optional: true)
        :break_disk => set_disk_fault(:error, optional: true)
        :mend_disk => set_disk_fault(:ok)
        :new_reading => reply = send("READING fv1 {4 + i} 18 1.017", timeout: slow_reply)
        :old_reading => reply = send("READING fv2 1 18 1.017", timeout: slow_reply)
        :stray_reading => reply = send("READING fv3 1 18 1.017", timeout: slow_reply)
        :pause => wait(15s)
      }

      if reply.starts_with("RETRY ") { has_failed = true }
      if reply.starts_with("HOLD ") { has_failed = false }
      report = write_bytes("patient-brewer", "STATUS\n", slow_reply).bytes().utf8_lossy()
      expect report.count(" saving=failed\n") == if has_failed { 2 } else { 0 }
    }

    set_disk_fault(:ok)
    restart(:sigterm)
    expect not status_lines().any(line => line.contains("saving"))
  })
}

test "while saving fails, STATUS shows all that's known to be saved, and no more" {
  with_server(() => {
    load_stuck("gone", "fv2")
    load_stuck("pale", "fv1")
    expect ask("REMOVE gone") == "OK"
    for i in 4..=5 { expect send("READING fv1 {i} 18 1.015") == "HOLD {i} 18" }

    set_disk_fault(each(:full, :error))

    // It would end the step.
    expect send("READING fv1 6 18 1.015", timeout: slow_reply) == "RETRY 6"
    wait(30s)
    saved = "OK 1\npale controller=fv1 step=1/2 name=primary state=waiting_for_gravity elapsed=0s minimum=0s target=18 goal=18 readings=5 temperature=18 gravity=1.0150 silent=0s below=1.0150"
    expect ask("STATUS") == "{saved} saving=failed"
  })
}

// ## Snapshots

// Leaves a batch partway along its second step's ramp, and one reading short of its third step.
fn load_and_ramp() {
  expect ask("LOAD pale fv1 0.001 18 primary,18,0s,1 rise,21,5s,9 crash,2,1d,1") == "OK"
  for sequence in 1..=5 {
    wait(3s)
    expect send("READING fv1 {sequence} 18 1.010").starts_with("HOLD ")
  }

  expect status_field("pale", "step") == "2/3"
    and elapsed("pale") == 6s
    and status_field("pale", "target") != "18"
}

// What STATUS and READINGS don't show has to have been kept too.
fn expect_to_carry_on() {
  expect send("READING fv1 5 18 1.010") == "STALE 5 {status_field("pale", "target")} 5"
  expect send("READING fv1 6 18 1.010").starts_with("HOLD 6 ")
  expect status_field("pale", "step") == "3/3"
}

test "whatever fails while a shutdown takes its snapshot, a batch is as it was" {
  with_server(() => {
    load_and_ramp()
    (before, readings, target) =
      (elapsed("pale"), ask("READINGS pale"), status_field("pale", "target"))
    timeline = Timeline()
    simulate(() => {
      send_sigterm()
      start([])
    })

    power_loss()
    start([])
    expect ask("READINGS pale") == readings and status_field("pale", "target") == target

    // A fault may leave the server running for long enough to save its clock again.
    expect before <= elapsed("pale") <= before + 1s + timeline.now()
    expect_to_carry_on()
  })
}

test "a new build carries on after a shutdown, and after a crash waits for the old one" {
  with_server(() => {
    load_and_ramp()
    before = ask("STATUS")
    kill()
    since = checkpoint()
    start_build(1, [])
    expect since.exit_codes() == [2]

    start_build(0, [])
    send_sigterm()
    start_build(1, [])
    expect ask("STATUS") == before
    expect_to_carry_on()
  })
}

test "whatever fails, the steady and rested times are kept, and an outage adds nothing to them" {
  with_server(() => {
    expect ask("LOAD pale fv1 0.001 18 primary,18,0s,1,below=1.02,steady=1h,rest=2h") == "OK"
    for i, gravity in ["1.0125", "1.0120", "1.0115"] {
      expect send("READING fv1 {i} 18 {gravity}") == "HOLD {i} 18"
      wait(2s)
    }

    conditions = " below=1.0200 steady=4s/1h0m0s rest=4s/2h0m0s"
    expect ask("STATUS").ends_with(conditions)
    simulate(() => {
      send_sigterm()
      start([])
    })

    power_loss()
    wait(day, jumps: 1)
    start([])
    expect ask("STATUS").ends_with(conditions)

    // This drops the first reading from the run. Both times grow by the running time since the
    // last.
    expect send("READING fv1 3 18 1.0110") == "HOLD 3 18"
    ages = ask("READINGS pale").lines()[1..].map(line => duration(field_in(line, "age")))
    expect ages[3] < 1h

    // Each of these times is rounded down to a second.
    expect (time_so_far("steady") - (ages[3] - ages[1])).abs() <= 1s
    expect (time_so_far("rest") - (ages[3] - ages[0])).abs() <= 1s
  })
}

fn time_so_far(condition: Str) -> Duration { duration(status_field("pale", condition).cut('/').0) }

// ## Scripted controllers

data Packet { tank: Size, sequence: Int }

const tanks = 3
const readings_each = 30

// Each controller reports every ten seconds. The network loses some of that, repeats some, and
// holds some back until after later readings.
fn bad_network(seed: u64) -> test_peers.Schedule<Packet> {
  var rng = random.new(seed), arrivals = test_peers.new_schedule<Packet>(0)
  for tank in 0..tanks {
    for sequence in 0..readings_each {
      copies = [0, 1, 1, 1, 1, 2, 2, 3][rng.below(8)]
      for _ in 0..copies {
        delay = if rng.below(4) == 0 { rng.below(35_000) } else { rng.below(100) }
        arrivals.push(sequence * 10_000 + delay, Packet { tank, sequence })
      }
    }
  }

  arrivals
}

data Told { target: Celsius, at: Duration }

// What a controller has been told, the latest last.
data Controller { accepted: List<Int> = [], told: List<Told> }

test "controllers on a bad network get through their schedules, and are never ramped too fast" {
  with_server(() => {
    timeline = Timeline()
    for tank in 0..tanks {
      expect ask("LOAD ale-{tank} fv{tank} 0.001 18 rise,19,1m,36 crash,17.5,1m,36") == "OK"
    }

    var controllers = List.filled(tanks, Controller { told: [Told { target: 18, at: 0s }] })
    var arrivals = bad_network(each(1, 2, 3)), has_had_power_cut = false
    while arrivals.pop_soonest() is some((due_ms, Packet { tank, sequence })) {
      wait(max(1ms * due_ms - timeline.now(), 0s))
      if due_ms > 130_000 and not has_had_power_cut {
        power_loss()
        start([])
        has_had_power_cut = true
      }

      // Gravity falls for the first ten readings.
      gravity = units.SpecificGravity.units(10_100 + 20 * max(10 - sequence, 0))
      now = timeline.now()
      reply = send("READING fv{tank} {sequence} 18 {gravity}", "fv{tank}")
      edit controller = controllers[tank]
      held = controller.told[controller.told.size - 1].target
      if controller.accepted.last() is some(last) and sequence <= last {
        expect reply == "STALE {sequence} {units.format_celsius(held)} {last}"
        continue
      }

      expect reply.starts_with("HOLD {sequence} ")
      target = target_in(reply)
      for earlier in controller.told {
        // 36 degrees an hour is a ten-thousandth of a degree in 10 ms.
        expect (target - earlier.target).abs().units <= (now - earlier.at).ms().ceil_div(10)
      }

      if sequence <= 10 { expect target >= held }  // It's too early to crash.
      controller.accepted.push(sequence)
      controller.told.push(Told { target, at: now })
    }

    for tank, controller in controllers {
      expect saved_sequences("ale-{tank}") == controller.accepted.map(sequence => "{sequence}")
    }

    expect ask("STATUS").count("state=finished") == tanks
  })
}

// ## The log

fn changes_logged(since: scenarios.Checkpoint, batch: Str) -> Int {
  step_changes(since).count(line => line.contains(" batch=\"{batch}\" "))
}

test "the steps that a burst of readings ends are logged, though SIGTERM follows at once" {
  with_server(() => {
    for n in 1..=59 {
      expect ask("LOAD b{n} g{n} 0.001 18 p,18,0s,1 q,18,1d,1") == "OK"
    }

    since = checkpoint()
    set_disk_fault(:slow(20ms))  // A scene's disk takes no time otherwise.
    udp_connect_to("burst", 8091)
    for n in 1..=59 {
      for i in 1..=3 { _ = write_bytes("burst", "READING g{n} {i} 18 1.01", 0s) }
    }

    restart(:sigterm)
    lines = status_lines()
    expect lines.any(line => line.contains(" name=q "))
    for line in lines {
      expect changes_logged(since, line.cut(' ').0) == line.count(" name=q ")
    }
  })
}

test "the log has each step change once, whoever makes it and whenever the server is stopped" {
  with_server(() => {
    since = checkpoint()
    later_steps = each("", " rest,18,1d,1")  // With none, ending the step finishes the batch.
    expect ask("LOAD by-hand fv1 0.001 18 primary,18,0s,1,below=1{later_steps}") == "OK"
    expect ask("LOAD by-itself fv2 0.001 18 primary,18,0s,1{later_steps}") == "OK"
    for i in 1..=3 { expect send("READING fv1 {i} 18 1.01") == "HOLD {i} 18" }

    for i in 1..=2 { expect send("READING fv2 {i} 18 1.01") == "HOLD {i} 18" }

    set_disk_fault(:slow(each(1ms, 500ms, 5s)))
    _ = tasks.all(
      () => ask("NEXT by-hand"),
      () => send("READING fv2 3 18 1.01"),
      () => {
        wait(each(0ms, 3ms, 10ms, 200ms, 2s))
        send_sigterm()
      },
    )
    set_disk_fault(:ok)
    start([])

    for line in status_lines() {
      has_moved = line.contains(" name=rest ") or line.contains(" state=finished ")
      expect changes_logged(since, line.cut(' ').0) == if has_moved { 1 } else { 0 }
    }
  })
}
