test "a schedule is read in full" {
  primary = Step { name: "primary", target: 19, minimum_time: 72h, ramp_rate: 0.5 }
  crash = Step { name: "crash", target: -1.5, minimum_time: 90m, ramp_rate: 2 }
  expect parse("LOAD pale fv1 0.001 18 primary,19,3d,0.5 crash,-1.5,1h30m,2")
    == :load("pale", "fv1", Schedule { tolerance: 0.001, start: 18, steps: [primary, crash] })
}

test "any schedule is read exactly" (name: units.Name, controller: units.Name, schedule: Schedule) {
  var line = "LOAD {name} {controller} {schedule.tolerance} {schedule.start}"
  for step in schedule.steps {
    minimum_time = time.format_duration(step.minimum_time)
    line.add(" {step.name},{step.target},{minimum_time},{step.ramp_rate}")
    if step.below is some(limit) { line.add(",below={limit}") }
    if step.steady is some(needed) { line.add(",steady={time.format_duration(needed)}") }
    if step.rest is some(needed) { line.add(",rest={time.format_duration(needed)}") }
  }

  expect parse(line) == :load(name, controller, schedule)
}

test "the longest schedule that fits on a line keeps all of its steps" {
  steps = List.filled(406, Step { name: "s", target: 18, minimum_time: 24h, ramp_rate: 1 })
  expect parse("LOAD pale fv1 0.001 18{" s,18,1d,1".repeat(406)}")
    == :load("pale", "fv1", Schedule { tolerance: 0.001, start: 18, steps })
}

expect parse("") fails :unknown_command
expect parse([0xff]) fails :unknown_command
expect parse("STATUS pale") fails :bad_arguments
expect parse("NEXT pale") == :next("pale", none)
expect parse("LOAD pale fv1 0.001 18") fails :bad_arguments
expect parse("LOAD pale! fv1 0.001 18 rest,19,1h,1") fails :bad_name
expect parse("LOAD pale {"x".repeat(33)} 0.001 18 rest,19,1h,1") fails :bad_name
expect parse("LOAD pale fv1 -0.001 18 rest,19,1h,1") fails :bad_tolerance
expect parse("LOAD pale fv1 0.001 warm rest,19,1h,1") fails :bad_temperature
expect parse("LOAD pale fv1 0.001 18 rest,19,1h") fails :bad_step
expect parse("LOAD pale fv1 0.001 18 rest,190,1h,1") fails :bad_temperature
expect parse("LOAD pale fv1 0.001 18 rest,19,72,1") fails :bad_minimum_time
expect parse("LOAD pale fv1 0.001 18 rest,19,-1h,1") fails :bad_minimum_time
expect parse("LOAD pale fv1 0.001 18 rest,19,1h,0") fails :bad_ramp_rate

test "NEXT's step is read exactly" (name: units.Name, step: StepNumber) {
  expect parse("NEXT {name} {step}") == :next(name, step)
}

test "NEXT's step is a whole number from 1, and a bad one comes ahead of a bad name" {
  step = each("0", "00", "-1", "+1", "1.0", "1/3", "1e1", "crash", "3 3")
  expect parse("NEXT {each("wit", "w.t")} {step}") fails :bad_arguments
}

// ## Conditions

fn with_conditions(conditions: Str) -> Step fails Mistake {
  parse_step("primary,18,0s,1,{conditions}")
}

expect with_conditions("below=0.8").below == 0.8
expect with_conditions("below=1.5").below == 1.5

test "a condition's gravity is limited as a reading's is" {
  expect with_conditions("below={each("0.7999", "1.5001", "1.01234", "", "1=1")}") fails :bad_below
}

test "conditions come in any order" {
  step = with_conditions(each("steady=2d,below=1.015,rest=3h", "rest=3h,below=1.015,steady=2d"))
  expect step.below == 1.015 and step.steady == 48h and step.rest == 3h
}

test "a condition's time is limited as a minimum time is" {
  expect with_conditions("steady=0s").steady == 0s
  expect with_conditions("rest=0s").rest == 0s
  bad_time = each("", "-1h", "72", "99999y")
  expect with_conditions("steady={bad_time}") fails :bad_steady
  expect with_conditions("rest={bad_time}") fails :bad_rest
}

test "an unknown or repeated condition, or one without =, makes a bad step" {
  conditions = each("hops=3", "BELOW=1", "=1", "below=1,below=1", "below", "", "below=1,")
  expect with_conditions("steady=1d,below=1,steady=2d") fails :bad_step
  expect with_conditions(conditions) fails :bad_step
}

test "a bad step comes ahead of its bad values, which come leftmost first" {
  expect with_conditions("below=9,hops=3") fails :bad_step
  expect parse_step("primary!,190,72,0,hops=3") fails :bad_step
  expect parse_step("primary,18,0s,0,below=9") fails :bad_ramp_rate
  expect with_conditions("below=9,steady=") fails :bad_below
  expect with_conditions("steady=,below=9") fails :bad_steady
  expect parse("LOAD pale fv1 0.001 18 a,18,0s,1,below=9 b,18,0s,1,hops=3") fails :bad_below
}
