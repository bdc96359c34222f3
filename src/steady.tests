import random

// Returns the steady time after each of the readings, which come an hour apart.
fn hours_steady(gravities: [Gravity], tolerance: Tolerance = 0.001) -> List<Int> {
  var steady = Steady(), hours = List<Int>()
  for hour, gravity in gravities {
    steady = steady.after(gravity, tolerance, 1h * (100 + hour))
    hours.push(steady.time / 1h)
  }

  hours
}

test "a run lasts while its gravities are within the tolerance, ends included" {
  expect hours_steady([1.010, 1.011, 1.010, 1.0111]) == [0, 1, 2, 0]
  expect hours_steady([1.010, 1.010, 1.0101, 1.0101], tolerance: 0) == [0, 1, 0, 1]
  expect hours_steady([0.8, 1.5, 0.8, 1.2], tolerance: 0.7) == [0, 1, 2, 3]
}

test "a drift shortens the run from its start, and doesn't reset it" {
  expect hours_steady([1.0125, 1.0120, 1.0115, 1.0110, 1.0110]) == [0, 1, 2, 2, 3]
  expect hours_steady([1.0110, 1.0115, 1.0120, 1.0125, 1.0125]) == [0, 1, 2, 2, 3]
}

test "gravities that are each close to the latest needn't be close to one another" {
  expect hours_steady([1.009, 1.011, 1.010]) == [0, 0, 1]
}

test "a run doesn't reach back past a spike" {
  expect hours_steady([1.010, 1.010, 1.040, 1.010, 1.010]) == [0, 1, 0, 0, 1]
}

test "the steady time is that of the longest run, as a search of all the readings finds it" (
  seed: u64,
) {
  var rng = random.new(seed), gravities: List<Gravity> = [1.05]
  tolerance: Tolerance = SpecificGravity.units(rng.below(20))
  for i in 0..80 {
    gravities.push(gravities[i] + SpecificGravity.units(rng.below(9) - 4))
  }

  for last, hours in hours_steady(gravities, tolerance) {
    first = List.filled_by(last + 1, i => i).find_where(start => {
      run = gravities[start..last + 1]
      run.all(a => run.all(b => a - b <= tolerance))
    })

    expect first == last - hours
  }
}
