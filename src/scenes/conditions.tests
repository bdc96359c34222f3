// A step's conditions: below, steady and rest.
import server/scenarios
import ./helpers {
  Stop, Timeline, ask, expect_status, outage, restart, send, status_field, with_server,
}

with scenarios

test "an ale stays in primary until its gravity is low and steady, and then has its whole rest" {
  with_server(() => {
    var timeline = Timeline()
    primary = "primary,18,1d,0.5,steady=2d,below=1.015"
    expect ask("LOAD pale fv1 0.001 18 {primary} diacetyl,21,0s,1,rest=3h crash,2,1d,1") == "OK"
    expect ask("STATUS")
      == "OK 1\npale controller=fv1 step=1/3 name=primary state=waiting_for_time elapsed=0s minimum=24h0m0s target=18 goal=18 readings=0 below=1.0150 steady=0s/48h0m0s"

    // The yeast hasn't started.
    for (time, sequence) in [(1h, 1), (25h, 2), (50h, 3)] {
      expect timeline.send_at(time, "READING fv1 {sequence} 18 1.052") == "HOLD {sequence} 18"
    }

    expect_status("pale", "waiting_for_below", " below=1.0150 steady=49h0m0s/48h0m0s")

    for i, gravity in ["1.0125", "1.0120", "1.0115", "1.0110"] {
      expect timeline.send_at(100h + 10h * i, "READING fv1 {4 + i} 18 {gravity}")
        == "HOLD {4 + i} 18"
    }

    expect_status("pale", "waiting_for_steady", " steady=20h0m0s/48h0m0s")
    before = ask("STATUS")
    expect send("READING fv1 7 18 1.040") == "STALE 7 18 7"
    expect ask("STATUS") == before

    outage(each(Stop.all))
    timeline.set(130h)
    expect ask("STATUS") == before

    expect timeline.send_at(157h, "READING fv1 8 18 1.011") == "HOLD 8 18"
    expect_status("pale", "waiting_for_steady", " steady=47h0m0s/48h0m0s")
    expect timeline.send_at(159h, "READING fv1 9 18 1.011") == "HOLD 9 18"
    expect ask("STATUS").contains(" step=2/3 name=diacetyl ")
    expect_status("pale", "waiting_for_readings", " silent=0s rest=0s/3h0m0s")

    warming = [
      (160h, "19.9999", "19"),
      (161h, "20", "20"),
      (161h + 30m, "21", "20.5"),
      (162h, "22.0001", "21"),
      (163h, "22", "21"),
      (168h, "21", "21"),
    ]
    for i, (time, temperature, target) in warming {
      expect timeline.send_at(time, "READING fv1 {10 + i} {temperature} 1.011")
        == "HOLD {10 + i} {target}"
    }

    expect_status("pale", "waiting_for_rest", " rest=1h30m0s/3h0m0s")
    expect timeline.send_at(169h, "READING fv1 16 21 1.011") == "HOLD 16 21"
    expect_status("pale", "waiting_for_rest", " rest=2h30m0s/3h0m0s")
    expect timeline.send_at(169h + 45m, "READING fv1 17 21 1.011") == "HOLD 17 21"
    expect status_field("pale", "name") == "crash"
    expect_status("pale", "waiting_for_time", " gravity=1.0110 silent=0s")
  })
}

test "a finished batch's two times go on following its readings" {
  with_server(() => {
    timeline = Timeline()
    expect ask("LOAD pale fv1 0.001 18 primary,18,0s,1,rest=2m,steady=2m,below=1.02") == "OK"
    for i in 1..=4 {
      expect timeline.send_at(1m * i, "READING fv1 {i} 18 1.01") == "HOLD {i} 18"
    }

    expect_status("pale", "finished", " below=1.0200 steady=3m0s/2m0s rest=3m0s/2m0s")
    expect timeline.send_at(5m, "READING fv1 5 18 1.03") == "HOLD 5 18"
    expect_status("pale", "finished", " below=1.0200 steady=0s/2m0s rest=4m0s/2m0s")
  })
}

test "a load with a bad condition says which, and loads nothing" {
  with_server(() => {
    cases = [
      ("steady=1d,steady=2d", "bad_step"),
      ("rest", "bad_step"),
      ("below=9,hops=3", "bad_step"),
      ("below=0.7", "bad_below"),
      ("steady=", "bad_steady"),
      ("rest=-1h,below=9", "bad_rest"),
    ]
    for (conditions, reason) in cases {
      expect ask("LOAD stout fv2 0.001 18 primary,18,0s,1,{conditions}") == "ERR {reason}"
    }

    expect ask("STATUS") == "OK 0"
  })
}

test "below waits for three readings at or under its gravity, and a finished batch stays so" {
  with_server(() => {
    expect ask("LOAD stout fv2 0.001 18 primary,18,0s,1,below=1.012") == "OK"
    for i, gravity in ["1.0121", "1.0120", "1.0120"] {
      expect send("READING fv2 {i} 18 {gravity}") == "HOLD {i} 18"
    }

    restart(each(Stop.all))
    expect status_field("stout", "state") == "waiting_for_below"
      and ask("STATUS").ends_with(" below=1.0120")
    expect send("READING fv2 3 18 1.0120") == "HOLD 3 18"
    expect status_field("stout", "state") == "finished"
    expect send("READING fv2 4 18 1.020") == "HOLD 4 18"
    expect status_field("stout", "state") == "finished"
  })
}
