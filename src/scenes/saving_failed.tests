// What STATUS says while readings aren't being saved.
import server/scenarios { set_disk_fault, wait, write_bytes }
import ./helpers { ask, load_finished_porter, load_stuck, restart, send, status_lines, with_server }

with scenarios

// A failing disk can hold a reply up for longer than `send` usually waits.
const slow_reply = 1m

test "with a full disk, every line of STATUS says so, until a reading is saved" {
  with_server(() => {
    load_finished_porter()
    for i, batch in ["pale", "stout", "lager"] { load_stuck(batch, "fv{i + 1}") }

    load_stuck("wit", "fv5")
    before = status_lines()
    set_disk_fault(:full)
    expect send("READING fv5 7 18 1.017") == "RETRY 7"
    expect status_lines() == before.map(line => "{line} saving=failed")
    expect status_lines()[0].ends_with(" steady=0s/0s saving=failed")

    set_disk_fault(:ok)
    wait(1m)
    expect ask("STATUS").count(" saving=failed") == 5
    expect send("READING fv5 8 18 1.017") == "HOLD 8 18"
    expect not ask("STATUS").contains("saving")
  })
}

type Event = fill_disk | break_disk | mend_disk | new_reading | old_reading | stray_reading | pause

test "STATUS says that saving has failed exactly from a RETRY until a HOLD or a restart" (
  events: [Event; 10],
) {
  with_server(() => {
    load_stuck("pale", "fv1")
    load_stuck("stout", "fv2")
    var has_failed = false
    for i, event in events {
      var reply = ""
      match event {
        :fill_disk => set_disk_fault(:full, optional: true)
        :break_disk => set_disk_fault(:error, optional: true)
        :mend_disk => set_disk_fault(:ok)
        :new_reading => reply = send("READING fv1 {4 + i} 18 1.017", timeout: slow_reply)
        :old_reading => reply = send("READING fv2 1 18 1.017", timeout: slow_reply)
        :stray_reading => reply = send("READING fv3 1 18 1.017", timeout: slow_reply)
        :pause => wait(15s)
      }

      if reply.starts_with("RETRY ") { has_failed = true }
      if reply.starts_with("HOLD ") { has_failed = false }
      report = write_bytes("patient-brewer", "STATUS\n", slow_reply).bytes().utf8_lossy()
      expect report.count(" saving=failed\n") == if has_failed { 2 } else { 0 }
    }

    set_disk_fault(:ok)
    restart(:sigterm)
    expect not status_lines().any(line => line.contains("saving"))
  })
}

test "while saving fails, STATUS shows all that's known to be saved, and no more" {
  with_server(() => {
    load_stuck("gone", "fv2")
    load_stuck("pale", "fv1")
    expect ask("REMOVE gone") == "OK"
    for i in 4..=5 { expect send("READING fv1 {i} 18 1.015") == "HOLD {i} 18" }

    set_disk_fault(each(:full, :error))

    // It would end the step.
    expect send("READING fv1 6 18 1.015", timeout: slow_reply) == "RETRY 6"
    wait(30s)
    saved = "OK 1\npale controller=fv1 step=1/2 name=primary state=waiting_for_gravity elapsed=0s minimum=0s target=18 goal=18 readings=5 temperature=18 gravity=1.0150 silent=0s below=1.0150"
    expect ask("STATUS") == "{saved} saving=failed"
  })
}
