// NEXT, by which the brewer ends a step.
import tasks
import server/scenarios { checkpoint, wait }
import ./helpers {
  Stop, Timeline, ask, expect_status, load_finished_porter, load_mild, load_stuck, outage, restart,
  saved_sequences, send, status_field, status_lines, step_changes, with_server,
}

with scenarios

test "the brewer takes a stuck porter past each kind of condition, to its finish" {
  with_server(() => {
    var timeline = Timeline()
    since = checkpoint()
    steps = "primary,18,1d,0.5,below=1.015 diacetyl,21,0s,1,rest=3h crash,2,1d,1,steady=2d"
    expect ask("LOAD porter fv4 0.001 18 {steps}") == "OK"
    for i in 1..=3 {
      expect timeline.send_at(99h + 1h * i, "READING fv4 {i} 18 1.017") == "HOLD {i} 18"
    }

    expect status_field("porter", "state") == "waiting_for_below"

    timeline.wait_until(102h + 30m)
    expect ask("NEXT porter") == "OK"
    in_diacetyl = "OK 1\nporter controller=fv4 step=2/3 name=diacetyl state=waiting_for_readings elapsed=0s minimum=0s target=18 goal=21 readings=3 temperature=18 gravity=1.0170 silent=30m0s rest=0s/3h0m0s"
    expect ask("STATUS") == in_diacetyl
    outage(each(Stop.all))
    timeline.set(102h + 30m)
    expect ask("STATUS") == in_diacetyl

    expect send("READING fv4 3 18 1.017") == "STALE 3 18 3"
    for i, target in ["18.5", "19.5", "20.5"] {
      expect timeline.send_at(103h + 1h * i, "READING fv4 {4 + i} 18 1.017")
        == "HOLD {4 + i} {target}"
    }

    expect_status("porter", "waiting_for_rest", " rest=0s/3h0m0s")

    timeline.set_at_next_request(105h)  // That's when the last step's ramp starts.
    expect ask("NEXT porter") == "OK"
    expect ask("STATUS").contains(" step=3/3 name=crash state=waiting_for_time ")
    expect ask("STATUS").contains(" target=20.5 goal=2 ")
    expect_status("porter", "waiting_for_time", " steady=0s/48h0m0s")
    for i, (time, target) in [(106h, "19.5"), (129h, "18.5"), (130h, "17.5")] {
      expect timeline.send_at(time, "READING fv4 {7 + i} 18 1.017") == "HOLD {7 + i} {target}"
    }

    expect_status("porter", "waiting_for_steady", " steady=24h0m0s/48h0m0s")

    timeline.wait_until(130h + 30m)
    expect ask("NEXT porter") == "OK"
    expect ask("STATUS").contains(" step=3/3 name=crash state=finished elapsed=25h30m0s ")
    expect timeline.send_at(131h, "READING fv4 10 18 1.017") == "HOLD 10 16.5"
    expect_status("porter", "finished", " steady=25h0m0s/48h0m0s")
    expect saved_sequences("porter") == List.filled_by(10, i => "{i + 1}")

    before = ask("STATUS")
    restart(each(Stop.all))
    expect ask("NEXT porter") == "ERR finished"
    expect ask("NEXT nobody") == "ERR no_such_batch"
    expect ask("NEXT") == "ERR bad_arguments"
    expect ask("NEXT porter now") == "ERR bad_arguments"
    expect ask("NEXT por.ter") == "ERR bad_name"
    expect ask("STATUS") == before

    about = `batch="porter" controller="fv4" by=brewer`
    expect step_changes(since) == [
      `info: step changed from="primary" to="diacetyl" ` + about,
      `info: step changed from="diacetyl" to="crash" ` + about,
      `info: schedule finished from="crash" ` + about,
    ]
  })
}

fn expect_next_to_be_refused(reason: Str) {
  (before, since) = (ask("STATUS"), checkpoint())
  expect ask("NEXT pale") == "ERR {reason}"
  expect ask("STATUS") == before and step_changes(since).is_empty()
}

test "NEXT doesn't skip a step's minimum time, or its own three readings that agree" {
  with_server(() => {
    expect ask("LOAD pale fv1 0.001 18 primary,18,1m,1,below=1.01 rest,18,0s,1,rest=1h") == "OK"
    for i in 1..=3 { expect send("READING fv1 {i} 18 1.017") == "HOLD {i} 18" }

    expect_next_to_be_refused("waiting_for_time")
    wait(1m)
    expect ask("NEXT pale") == "OK"

    for i, gravity in ["1.017", "1.017", "1.0159"] {
      expect_next_to_be_refused("waiting_for_readings")
      expect send("READING fv1 {4 + i} 18 {gravity}") == "HOLD {4 + i} 18"
    }

    expect_next_to_be_refused("waiting_for_gravity")
  })
}

test "of the NEXTs that arrive at once, one ends a step, and only of its own batch" {
  with_server(() => {
    load_stuck("pale", "fv1")
    load_stuck("fv1", "pale")  // A batch may have the name of another's controller.
    replies = simulate(only: [], () => tasks.map_index(3, i => ask("NEXT pale", "brewer-{i}")))
    expect replies.sorted() == ["ERR waiting_for_readings", "ERR waiting_for_readings", "OK"]
    lines = status_lines()
    expect lines[0].starts_with(
      "pale controller=fv1 step=2/2 name=rest state=waiting_for_readings "
    )
    expect lines[1].starts_with(
      "fv1 controller=pale step=1/2 name=primary state=waiting_for_below "
    )
  })
}

test "a NEXT and a reading that would each end the step only end one between them" {
  with_server(() => {
    expect ask("LOAD pale fv1 0.001 18 primary,18,0s,1,below=1.015 rest,18,0s,1") == "OK"
    for i, gravity in ["1.016", "1.015", "1.015"] {
      expect send("READING fv1 {i} 18 {gravity}") == "HOLD {i} 18"
    }

    since = checkpoint()
    (next_reply, reading_reply) = simulate(
      only: [],
      () => tasks.all(
        () => ask("NEXT pale"),
        () => {
          wait(each(0ms, 5ms))  // Otherwise the datagram would always come first.
          send("READING fv1 3 18 1.015")
        },
      ),
    )
    expect reading_reply == "HOLD 3 18"
    expect next_reply
      == if since.was_logged("by=brewer") { "OK" } else { "ERR waiting_for_readings" }
    expect step_changes(since).size == 1
    expect status_field("pale", "step") == "2/2"
      and status_field("pale", "state") == "waiting_for_readings"
  })
}

test "a NEXT that names its step doesn't end the next one, however late it's sent again" {
  with_server(() => {
    steps = "primary,18,0s,1,below=1.015 diacetyl,18,0s,1,rest=3h crash,2,1d,1"
    expect ask("LOAD wit fv5 0.001 18 {steps}") == "OK"
    for i in 1..=3 { expect send("READING fv5 {i} 18 1.017") == "HOLD {i} 18" }

    expect ask("NEXT wit 2") == "ERR wrong_step"
    expect ask("NEXT wit 1") == "OK"
    expect ask("NEXT wit 1") == "ERR wrong_step"
    for i in 4..=6 {
      wait(1s)
      expect send("READING fv5 {i} 18 1.017") == "HOLD {i} 18"
    }

    before = ask("STATUS")
    expect ask("NEXT wit 1") == "ERR wrong_step"
    restart(each(Stop.all))
    expect ask("NEXT wit 1") == "ERR wrong_step"
    expect ask("STATUS") == before
    expect before.contains(" step=2/3 name=diacetyl state=waiting_for_rest ")

    expect ask("NEXT wit 2") == "OK"
    refusals = [
      ("wit 3", "waiting_for_time"),
      ("wit", "waiting_for_time"),
      ("wit 4", "wrong_step"),
      ("wit 18446744073709551619", "wrong_step"),
      ("wit 0", "bad_arguments"),
      ("wit crash", "bad_arguments"),
      ("wit 3 3", "bad_arguments"),
      ("w.t 1", "bad_name"),
      ("nobody 1", "no_such_batch"),
    ]
    for (arguments, reason) in refusals { expect ask("NEXT {arguments}") == "ERR {reason}" }

    expect status_field("wit", "step") == "3/3"
  })
}

test "a plain NEXT and one that names its step both stand after a kill" {
  with_server(() => {
    since = checkpoint()
    expect ask(load_mild) == "OK"
    for i in 1..=3 { expect send("READING fv6 {i} 18 1.017") == "HOLD {i} 18" }

    expect ask("NEXT mild") == "OK"
    for i in 4..=6 { expect send("READING fv6 {i} 18 1.017") == "HOLD {i} 18" }

    expect ask("NEXT mild 02") == "OK"
    restart(:kill)
    expect ask("STATUS").contains(" step=3/3 name=c state=waiting_for_readings ")
    expect step_changes(since) == [
      `info: step changed from="a" to="b" batch="mild" controller="fv6" by=brewer`,
      `info: step changed from="b" to="c" batch="mild" controller="fv6" by=brewer`,
    ]
  })
}

test "a finished batch says so, whichever step NEXT names" {
  with_server(() => {
    load_finished_porter()
    for step in 1..=3 { expect ask("NEXT porter {step}") == "ERR finished" }
  })
}

test "a NEXT that races with readings only ever ends the step that it names" {
  with_server(() => {
    steps = "primary,18,0s,1,below=1.015 diacetyl,18,0s,1,rest=3h crash,2,1d,1"
    expect ask("LOAD wit fv5 0.001 18 {steps}") == "OK"
    for i in 1..=3 { expect send("READING fv5 {i} 18 1.017") == "HOLD {i} 18" }

    (replies, _) = simulate(
      only: [],
      () => tasks.all(
        () => tasks.map_index(3, i => {
          wait([0s, 0s, 600ms][i])  // By the last, the next step has had three readings.
          ask("NEXT wit 1", "brewer-{i}")
        }),
        () => for i in 4..=9 { expect send("READING fv5 {i} 18 1.017") == "HOLD {i} 18" },
      ),
    )
    expect replies.sorted() == ["ERR wrong_step", "ERR wrong_step", "OK"]
    expect status_field("wit", "name") == "diacetyl"
      and status_field("wit", "state") == "waiting_for_rest"
  })
}
