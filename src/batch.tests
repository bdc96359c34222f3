import ./status
import ./units { Tolerance }

fn pale_ale(tolerance: Tolerance = 0.002) -> Batch {
  steps: List<Step> = [
    Step { name: "primary", target: 19, minimum_time: 2h, ramp_rate: 0.5 },
    Step { name: "crash", target: 2, minimum_time: 0s, ramp_rate: 3 },
  ]
  Batch("pale", Schedule { tolerance, start: 18, steps }, 0s)
}

// Accepts a reading for each gravity, all at one time.
fn Batch.feed(edit self, gravities: [Gravity], now: Uptime) {
  for gravity in gravities {
    _ = @accept(Reading { sequence: @readings.size, temperature: 18, gravity }, now)
  }
}

fn step_after(gravities: [Gravity], now: Uptime, tolerance: Tolerance = 0.002) -> Int {
  var batch = pale_ale(tolerance)
  batch.feed(gravities, now)
  batch.step_index
}

test "stable gravity doesn't end a step before its minimum time" {
  expect step_after([1.01, 1.01, 1.01], 2h - 1us) == 0
  expect step_after([1.01, 1.01, 1.01], 2h) == 1
}

test "time doesn't end a step without three readings that are all within the tolerance" {
  expect step_after([1.01, 1.01], 9_000h) == 0
  expect step_after([1.014, 1.012, 1.010], 9_000h) == 0  // Each is only close to the next.
  expect step_after([1.010, 1.0121, 1.010], 9_000h) == 0
  expect step_after([1.010, 1.012, 1.010], 9_000h) == 1
  expect step_after([1.050, 1.011, 1.012, 1.010], 9_000h) == 1
  expect step_after([1.01, 1.01, 1.0101], 9_000h, tolerance: 0) == 0
  expect step_after([1.01, 1.01, 1.01], 9_000h, tolerance: 0) == 1
}

test "readings from before the minimum time count" {
  var batch = pale_ale()
  batch.feed([1.01, 1.01], 1h)
  batch.feed([1.01], 2h)
  expect batch.step_index == 1 and batch.elapsed(3h) == 1h
}

test "each step needs three readings of its own" {
  var batch = pale_ale()
  batch.feed([1.01, 1.01, 1.01, 1.01, 1.01], 2h)
  expect batch.step_index == 1 and not batch.is_finished
  batch.feed([1.01], 2h)
  expect batch.step_index == 1 and batch.is_finished
}

// The longest line that the brewer can send has 406 steps.
test "a batch takes every step of its schedule, however many there are" {
  count = each(1, 2, 3, 4, 5, 6, 406)
  steps = List.filled(count, Step { name: "rest", target: 18, minimum_time: 0s, ramp_rate: 1 })
  var batch = Batch("pale", Schedule { tolerance: 0, start: 18, steps }, 0s)
  for index in 0..count {
    expect batch.step_index == index and not batch.is_finished
    batch.feed([1.01, 1.01, 1.01], 0s)
  }

  expect batch.step_index == count - 1 and batch.is_finished
}

test "a batch that's full of readings drops the oldest, and still moves on" {
  var batch = pale_ale()
  batch.feed(List.filled<Gravity>(100_000, 1.05), 1h)
  expect batch.readings.size == 100_000 and batch.readings[0].reading.sequence == 0
  batch.feed([1.01, 1.01, 1.01], 2h)
  expect batch.readings.size == 100_000 and batch.readings[0].reading.sequence == 3
  expect batch.step_index == 1
}

test "readings that are no longer kept still count toward the steady time" {
  primary = Step { name: "primary", target: 10, minimum_time: 0s, ramp_rate: 1, steady: 48h }
  var batch = Batch("lager", Schedule { tolerance: 0.001, start: 10, steps: [primary] }, 0s)
  for sequence in 1..=172_800 {
    _ = batch.accept(Reading { sequence, temperature: 10, gravity: 1.01 }, 1s * sequence)
  }

  line = status.batch_line(batch, "fv3", 48h)
  expect line.contains(" state=waiting_for_steady ") and line.contains(" readings=100000 ")
  expect line.ends_with(" steady=47h59m59s/48h0m0s")
  expect batch.accept(Reading { sequence: 172_801, temperature: 10, gravity: 1.01 }, 48h + 1s)
    == :finished("primary")
}

test "a new step ramps at its own rate, from where the target had got to" {
  var batch = pale_ale()
  batch.feed([1.01, 1.01, 1.01], 2h)
  expect batch.step_index == 1 and batch.target() == 18.5
  batch.feed([1.01], 2h + 10m)
  expect batch.target() == 18
}

test "a finished batch still ramps to its last target, and holds it" {
  var batch = pale_ale()
  batch.feed(List.filled<Gravity>(6, 1.01), 2h)
  expect batch.is_finished and batch.target() == 18.5
  for hour in 3..20 { batch.feed([1.01], 1h * hour) }

  expect batch.target() == 2
}
