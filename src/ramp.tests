test "the target moves at the ramp rate, in either direction, and stops at the goal" {
  ramp = Ramp(18, 0s)
  expect ramp.toward(20, 0.5, 30m).target == 18.25
  expect ramp.toward(2, 3, 20m).target == 17
  expect ramp.toward(18.1, 0.5, 30m).target == 18.1
  expect ramp.toward(17.9, 0.5, 30m).target == 17.9
  expect ramp.toward(20, 200, 0s).target == 18
  expect ramp.toward(20, 1, 1m).target == 18.0166
}

test "frequent readings don't stop a slow ramp" {
  var ramp = Ramp(18, 0s)
  for second in 1..=3_600 { ramp = ramp.toward(20, 0.01, 1s * second) }

  expect ramp.target == 18.01
}

test "frequent readings don't slow a ramp down" {
  var rise = Ramp(18, 0s), lagering = Ramp(12, 0s)
  for second in 1..=3_600 { rise = rise.toward(22, 0.5, 1s * second) }
  for reading in 1..=5_760 { lagering = lagering.toward(2, 0.04, 15s * reading) }

  expect (rise.target, lagering.target) == (18.5, 11.04)
}

test "time at the goal isn't saved up for a later move" {
  expect Ramp(18, 0s).toward(18, 1, 5h).toward(25, 1, 5h + 6m).target == 18.1
}

test "after a long silence, the target moves by one hour's ramp" {
  expect Ramp(18, 0s).toward(2, 1.5, each(1h, 10h, 1_000_000h)).target == 16.5
}

test "the rest of a long silence isn't made up at the next reading" {
  expect Ramp(18, 0s).toward(2, 1.5, 10h).toward(2, 1.5, 10h + 2m).target == 16.45
}
