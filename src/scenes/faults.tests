// What's kept of a change when the disk, the power or the network fails as it's made.
import tasks
import server/scenarios { checkpoint, power_loss, set_disk_fault, start, wait }
import ./helpers {
  ask, elapsed, load_pale, load_stuck, saved_sequences, send, status_field, step_changes,
  with_server,
}

with scenarios

test "whatever fails, nothing that was answered is lost, and no reading counts twice" {
  with_server(() => {
    expect ask("LOAD pale fv1 0.001 18 primary,18,5s,1 rest,18,1h,1") == "OK"
    wait(5s)
    expect send("READING fv1 1 18 1.010") == "HOLD 1 18"
    expect send("READING fv1 2 18 1.010") == "HOLD 2 18"

    // This reading ends the first step.
    (reading_reply, load_reply) = simulate(
      () => tasks.all(
        () => send("READING fv1 3 18 1.010"),
        () => ask("LOAD stout fv2 0.001 20 primary,20,1d,1"),
      )
    )
    power_loss()
    start([])

    // A reply may come after the controller has given up waiting.
    late_reply = send("")
    is_saved = saved_sequences("pale") == ["1", "2", "3"]
    expect status_field("pale", "step") == if is_saved { "2/2" } else { "1/2" }
    if reading_reply.starts_with("HOLD") or late_reply.starts_with("HOLD") { expect is_saved }
    if load_reply == "OK" { expect ask("READINGS stout") == "OK 0" }
    if load_reply == "ERR try_later" { expect ask("READINGS stout") == "ERR no_such_batch" }

    // On the old socket, another late reply could be taken for this one's.
    resend_reply = send("READING fv1 3 18 1.010", "new-socket")
    expect resend_reply == if is_saved { "STALE 3 18 3" } else { "HOLD 3 18" }
    power_loss()
    start([])
    expect saved_sequences("pale") == ["1", "2", "3"] and status_field("pale", "step") == "2/2"
  })
}

test "whatever fails, a NEXT that got OK stands, and sending it again ends no second step" {
  with_server(() => {
    load_stuck("pale", "fv1")
    reply = simulate(() => ask("NEXT pale"))
    power_loss()
    start([])

    is_saved = status_field("pale", "step") == "2/2"
    if reply == "OK" { expect is_saved }
    if reply == "ERR try_later" { expect not is_saved }
    expect ask("NEXT pale") == if is_saved { "ERR waiting_for_readings" } else { "OK" }
    power_loss()
    start([])
    expect status_field("pale", "step") == "2/2"
      and status_field("pale", "state") == "waiting_for_readings"
    expect saved_sequences("pale") == ["1", "2", "3"]
  })
}

test "with a full disk, NEXT changes nothing, and has to be sent again" {
  with_server(() => {
    load_stuck("pale", "fv1")
    (before, since) = (ask("STATUS"), checkpoint())
    set_disk_fault(:full)
    expect ask("NEXT pale") == "ERR try_later"
    expect ask("STATUS") == before and step_changes(since).is_empty()

    set_disk_fault(:ok)
    wait(1m)
    expect ask("NEXT pale") == "OK" and status_field("pale", "step") == "2/2"
  })
}

test "whatever fails, a step's time never goes back from what was reported" {
  with_server(() => {
    expect ask(load_pale) == "OK"
    wait(19s)
    reply = simulate(() => {
      wait(2s)  // The clock is saved in this time.
      ask("STATUS")
    })

    power_loss()
    start([])
    expect elapsed("pale") >= if reply.contains(" elapsed=19s ") { 19s } else { 9s }
  })
}

test "with a full disk, a reading has to be sent again, and reports go on" {
  with_server(() => {
    expect ask(load_pale) == "OK"
    set_disk_fault(:full)
    expect send("READING fv1 1 18 1.05") == "RETRY 1"
    expect ask("LOAD stout fv2 0.001 20 primary,20,1d,1") == "ERR try_later"
    wait(1m)
    expect ask("READINGS stout") == "ERR no_such_batch"
    expect status_field("pale", "readings") == "0"

    set_disk_fault(:ok)
    wait(1m)
    expect send("READING fv1 1 18 1.05") == "HOLD 1 18"
    expect elapsed("pale") >= 2m
  })
}
