import ./batch { Reading }
import ./schedule { Schedule, Step }

type ReadingCount = Int where 0 <= it <= 10_500

// The batch has every condition, and a removed one has left its controller's last number.
fn cellar_with(readings: ReadingCount) -> Cellar {
  step = Step {
    name: "rise",
    target: 21,
    minimum_time: 0s,
    ramp_rate: 1,
    below: 1,
    steady: 1h,
    rest: 1h,
  }

  var cellar = Cellar.new()
  for name in ["stout", "gone", "pale"] {
    cellar.load(name, "{name}-fv", Schedule { tolerance: 0.001, start: 18, steps: [step] }, 1s)
    for sequence in 0..if name == "pale" { readings } else { 2 } {
      gravity = units.SpecificGravity.units(10_100 + sequence % 7)
      _ = cellar.record("{name}-fv", Reading { sequence, temperature: 21, gravity }, 1s * sequence)
    }
  }

  _ = cellar.remove("gone")
  cellar
}

test "a snapshot's rows are small, and restore the cellar with its batches in order" {
  cellar = cellar_with(each(0, 1, 3, 999, 1_000, 1_001, 2_000, 2_001, 10_500))
  var restored = State.new()
  State { cellar }.each_row(row => {
    encoded = bytes.encode(row)
    expect encoded.size < 32_000
    restored.restore(bytes.try_decode<Row>(encoded) else panic("unreadable row"))
  })

  expect restored.cellar == cellar and restored.cellar.batches.keys() == ["stout-fv", "pale-fv"]
}

test "a row that doesn't fit those before it is refused" {
  cellar = cellar_with(3)
  pale = cellar.batches["pale-fv"]
  rows: List<Row> = [
    :last_accepted("pale-fv", 1),
    :batch("pale-fv", Batch("lager", pale.schedule, 0s)),
    :batch("spare", pale),
    :batch("spare", Batch("lager", pale.schedule, cellar.now + 1s)),
    :older_readings("spare", []),
  ]
  for row in rows {
    var restored = copy cellar
    expect not try_row(edit restored, row) and restored == cellar
  }
}
