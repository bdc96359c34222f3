// What the log says of each batch.
import tasks
import server/scenarios {
  checkpoint, send_sigterm, set_disk_fault, start, udp_connect_to, wait, write_bytes,
}
import ./helpers { ask, load_mild, restart, send, status_lines, step_changes, with_server }

with scenarios

test "each load and removal is logged, and one that's refused isn't" {
  with_server(() => {
    since = checkpoint()
    expect ask(load_mild) == "OK"
    expect ask("LOAD gone fv7 0.001 18 p,18,1d,1") == "OK"
    expect ask("LOAD mild fv7 0.001 18 p,18,1d,1") == "ERR name_taken"  // fv7 is in use too.
    expect send("READING fv7 9 18 1.017") == "HOLD 9 18"
    expect ask("REMOVE gone") == "OK"
    expect since.log_lines().filter(line => line.contains("batch")) == [
      `info: batch loaded batch="mild" controller="fv6"`,
      `info: batch loaded batch="gone" controller="fv7"`,
      `info: batch removed batch="gone" controller="fv7"`,
    ]
  })
}

fn changes_logged(since: scenarios.Checkpoint, batch: Str) -> Int {
  step_changes(since).count(line => line.contains(" batch=\"{batch}\" "))
}

test "the steps that a burst of readings ends are logged, though SIGTERM follows at once" {
  with_server(() => {
    for n in 1..=59 {
      expect ask("LOAD b{n} g{n} 0.001 18 p,18,0s,1 q,18,1d,1") == "OK"
    }

    since = checkpoint()
    set_disk_fault(:slow(20ms))  // A scene's disk takes no time otherwise.
    udp_connect_to("burst", 8091)
    for n in 1..=59 {
      for i in 1..=3 { _ = write_bytes("burst", "READING g{n} {i} 18 1.01", 0s) }
    }

    restart(:sigterm)
    lines = status_lines()
    expect lines.any(line => line.contains(" name=q "))
    for line in lines {
      expect changes_logged(since, line.cut(' ').0) == line.count(" name=q ")
    }
  })
}

test "the log has each step change once, whoever makes it and whenever the server is stopped" {
  with_server(() => {
    since = checkpoint()
    later_steps = each("", " rest,18,1d,1")  // With none, ending the step finishes the batch.
    expect ask("LOAD by-hand fv1 0.001 18 primary,18,0s,1,below=1{later_steps}") == "OK"
    expect ask("LOAD by-itself fv2 0.001 18 primary,18,0s,1{later_steps}") == "OK"
    for i in 1..=3 { expect send("READING fv1 {i} 18 1.01") == "HOLD {i} 18" }

    for i in 1..=2 { expect send("READING fv2 {i} 18 1.01") == "HOLD {i} 18" }

    set_disk_fault(:slow(each(1ms, 500ms, 5s)))
    _ = tasks.all(
      () => ask("NEXT by-hand"),
      () => send("READING fv2 3 18 1.01"),
      () => {
        wait(each(0ms, 3ms, 10ms, 200ms, 2s))
        send_sigterm()
      },
    )
    set_disk_fault(:ok)
    start([])

    for line in status_lines() {
      has_moved = line.contains(" name=rest ") or line.contains(" state=finished ")
      expect changes_logged(since, line.cut(' ').0) == if has_moved { 1 } else { 0 }
    }
  })
}
