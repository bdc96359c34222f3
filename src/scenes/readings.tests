// Which readings are accepted, and what's kept of them.
import tasks
import server/scenarios { checkpoint, wait }
import ./helpers { Stop, ask, load_mild, load_pale, restart, send, status_field, with_server }

with scenarios

test "a reading gets its own batch's target, and is reported" {
  with_server(() => {
    expect ask(load_pale) == "OK"
    expect ask("LOAD lager fv2 0.001 9.5 primary,9.5,14d,1") == "OK"
    expect send("READING fv2 7 10.0625 1.048") == "HOLD 7 9.5"
    expect ask("STATUS").contains("readings=1 temperature=10.0625 gravity=1.0480")
    expect send("READING fv1 0 17 1.05") == "HOLD 0 18"
  })
}

test "a batch's readings are listed with their times, and outlast a restart" {
  with_server(() => {
    expect ask("READINGS pale") == "ERR no_such_batch"
    wait(1m)
    expect ask(load_pale) == "OK"
    expect ask("READINGS pale") == "OK 0"
    expect send("READING fv1 1 17 1.05") == "HOLD 1 18"
    wait(90s)
    expect send("READING fv1 3 -0.5 1.0495") == "HOLD 3 18"

    restart(each(Stop.all))
    expect ask("READINGS pale").lines() == [
      "OK 2",
      "1 age=0s temperature=17 gravity=1.0500",
      "3 age=1m30s temperature=-0.5 gravity=1.0495",
    ]
    wait(25s)
    expect status_field("pale", "silent") == "20s"
  })
}

test "a repeated or late reading changes nothing, and is logged" {
  with_server(() => {
    expect ask(load_pale) == "OK"
    expect send("READING fv1 5 17 1.05") == "HOLD 5 18"
    before = ask("STATUS")
    restart(each(Stop.all))

    since = checkpoint()
    expect send("READING fv1 5 30 1.01") == "STALE 5 18 5"
    expect send("READING fv1 4 30 1.01") == "STALE 4 18 5"
    expect ask("STATUS") == before
    expect since.was_logged(`reading rejected batch="pale" controller="fv1" reason="stale"`)
    expect send("READING fv1 6 17 1.05").starts_with("HOLD 6 ")
  })
}

test "of the copies of a reading that arrive at once, one is accepted" {
  with_server(() => {
    expect ask(load_pale) == "OK"
    replies = simulate(only: [], () => {
      tasks.map_index(3, i => send("READING fv1 1 17 1.05", "copy-{i}"))
    })

    expect replies.sorted() == ["HOLD 1 18", "STALE 1 18 1", "STALE 1 18 1"]
    expect ask("STATUS").contains(" readings=1 ")
  })
}

test "a reading with no batch or a broken probe is logged, and doesn't use up its number" {
  with_server(() => {
    since = checkpoint()
    expect send("READING fv1 9 17 1.05") == "IDLE 9"
    expect since.was_logged(`reading rejected controller="fv1" reason="no_batch"`)

    expect ask(load_pale) == "OK"
    expect send("READING fv1 9 17 0") == "ERR bad_gravity"
    expect since.was_logged(`reading rejected batch="pale" controller="fv1" reason="bad_gravity"`)
    expect send("READING fv1 9 17 1.05") == "HOLD 9 18"
  })
}

test "a reading gets the error of its leftmost bad number, whether or not it has a batch" {
  with_server(() => {
    expect ask(load_mild) == "OK"
    expect send("READING fv6 x 999 0") == "ERR bad_sequence"
    expect send("READING fv6 1 999 0") == "ERR bad_temperature"

    since = checkpoint()
    expect send("READING fv7 1 18 0") == "ERR bad_gravity"
    expect since.log_lines() == [`warn: reading rejected controller="fv7" reason="bad_gravity"`]
    expect status_field("mild", "readings") == "0"
  })
}

test "a datagram that isn't a reading gets no reply" {
  with_server(() => {
    for datagram in ["ERR bad_gravity", "READING fv1 1 17 1.05{" ".repeat(300)}", load_pale] {
      expect send(datagram) == ""
    }

    expect ask("STATUS") == "OK 0"
  })
}
