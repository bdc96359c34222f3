// Measures how long gravity has been steady, without keeping the readings.
//
// A *band* is a range of gravities that's as wide as the tolerance. Readings lie within the
// tolerance of one another exactly when some band holds them all. So it's enough to know, for each
// band that holds the latest reading, how long the readings have stayed in it. A tolerance of 0.001
// has 11 such bands and the widest has 7,001, however long the step is.
must not panic

import bytes { Bytes }
import ./history { Accepted, is_in_order }
import ./units { Gravity, SpecificGravity, Tolerance, Uptime }

pub type Steady {
  pub readonly time: Duration = 0s,

  // When the readings came into each of those bands to stay. The bands are 0.0001 apart, and the
  // first is the one that goes up from `lowest`.
  entered_at: List<Uptime> = [],
  lowest: Floor = 0,
}

// The bottom of a band that holds some gravity.
type Floor = SpecificGravity where 0 <= it <= 1.5

pub Steady is Bytes

pub fn Steady.new() -> Steady { Steady {} }

pub fn Steady.after(self, gravity: Gravity, tolerance: Tolerance, now: Uptime) -> Steady {
  lowest = gravity - tolerance
  shift = lowest.units - @lowest.units

  // A band that didn't hold the reading before is entered now.
  entered_at = List.filled_by(tolerance.units + 1, i => @entered_at.get(i + shift) else now)
  earliest = entered_at.min() else panic("some band holds the reading")
  Steady { time: now - earliest, entered_at, lowest }
}

// ## The rule, for proofs

// Whether the gravities from `first` to the latest are all within the tolerance of one another.
pub spec fn is_run(history: [Accepted], first: Int, tolerance: Tolerance) -> Bool {
  first >= 0 and every i in first..history.size {
    every j in first..history.size {
      history[i].gravity.units - history[j].gravity.units <= tolerance.units
    }
  }
}

// Where the longest run starts, of those that start before `end`. It's `end` if none does.
spec fn longest_run(history: [Accepted], tolerance: Tolerance, end: Int) -> Int {
  claim if end >= 0 { 0 <= result <= end }
  claim if result < end { is_run(history, result, tolerance) }
  claim every first in 0..result { not is_run(history, first, tolerance) }

  if end <= 0 { return 0 }
  start = longest_run(history, tolerance, end - 1)
  if is_run(history, start, tolerance) { start } else { end }
}

pub spec fn steady_time(history: [Accepted], tolerance: Tolerance) -> Duration {
  latest = history.last() else return 0s
  latest.at - history[longest_run(history, tolerance, history.size - 1)].at
}

// ## Why the bands give that time

spec fn is_in_band(accepted: Accepted, floor: Int, tolerance: Tolerance) -> Bool {
  floor <= accepted.gravity.units <= floor + tolerance.units
}

// The position from which every reading has been in the band.
spec fn band_entry(history: [Accepted], floor: Int, tolerance: Tolerance) -> Int {
  claim 0 <= result <= history.size
  claim every i in result..history.size { is_in_band(history[i], floor, tolerance) }
  claim result == 0 or not is_in_band(history[result - 1], floor, tolerance)

  latest = history.last() else return 0
  if not is_in_band(latest, floor, tolerance) { return history.size }
  band_entry(history[..history.size - 1], floor, tolerance)
}

spec fn has_bands_of(steady: Steady, history: [Accepted], tolerance: Tolerance) -> Bool {
  latest = history.last() else return steady.entered_at.size == 0
  steady.lowest.units == latest.gravity.units - tolerance.units
    and steady.entered_at.size == tolerance.units + 1
    and every i, at in steady.entered_at {
      at == history[band_entry(history, steady.lowest.units + i, tolerance)].at
    }
}

pub spec fn sums_up(steady: Steady, history: [Accepted], tolerance: Tolerance) -> Bool {
  steady.time == steady_time(history, tolerance) and has_bands_of(steady, history, tolerance)
}

pub proof fn keeps_up(steady: Steady, earlier: [Accepted], latest: Accepted, tolerance: Tolerance) {
  require sums_up(steady, earlier, tolerance), is_in_order(earlier + [latest])

  spec history = earlier + [latest]
  spec next = steady.after(latest.gravity, tolerance, latest.at)
  claim sums_up(next, history, tolerance)

  earliest_entry_starts_the_run(next, history, tolerance)
}

proof fn earliest_entry_starts_the_run(steady: Steady, history: [Accepted], tolerance: Tolerance) {
  require history.size >= 1, is_in_order(history), has_bands_of(steady, history, tolerance)

  spec first = longest_run(history, tolerance, history.size - 1)
  claim steady.entered_at.min() == history[first].at

  // The readings that have stayed in one band are a run, so they're no more than the longest.
  prove every i in 0..steady.entered_at.size { steady.entered_at[i] >= history[first].at } by {
    prove is_run(history, band_entry(history, steady.lowest.units + i, tolerance), tolerance)
  }

  // The longest run is all in the band that goes up from its lowest gravity.
  spec floor = history[lowest_from(history, first)].gravity.units
  prove band_entry(history, floor, tolerance) <= first
}

// The position of the lowest gravity from `first` on.
spec fn lowest_from(history: [Accepted], first: Int) -> Int {
  require 0 <= first < history.size
  claim first <= result < history.size
  claim every i in first..history.size { history[result].gravity <= history[i].gravity }
  decreases history.size - first

  if first == history.size - 1 { return first }
  later = lowest_from(history, first + 1)
  if history[first].gravity <= history[later].gravity { first } else { later }
}
