// Measures how long gravity has been steady, without keeping the readings.
//
// A *band* is a range of gravities that's as wide as the tolerance. Readings lie within the
// tolerance of one another exactly when some band holds them all. So it's enough to know, for each
// band that holds the latest reading, how long the readings have stayed in it. A tolerance of 0.001
// has 11 such bands and the widest has 7,001, however long the step is.
must not panic

import bytes { Bytes }
import ./units { Gravity, SpecificGravity, Tolerance, Uptime }

pub type Steady {
  pub readonly time: Duration = 0s,

  // When the readings came into each of those bands to stay. The bands are 0.0001 apart, and the
  // first is the one that goes up from `lowest`.
  entered_at: List<Uptime> = [],
  lowest: Floor = 0,
}

// The bottom of a band that holds some gravity.
type Floor = SpecificGravity where 0 <= it <= 1.5

pub Steady is Bytes

pub fn Steady.new() -> Steady { Steady {} }

pub fn Steady.after(self, gravity: Gravity, tolerance: Tolerance, now: Uptime) -> Steady {
  lowest = gravity - tolerance
  shift = lowest.units - @lowest.units

  // A band that didn't hold the reading before is entered now.
  entered_at = List.filled_by(tolerance.units + 1, i => @entered_at.get(i + shift) else now)
  earliest = entered_at.min() else panic("some band holds the reading")
  Steady { time: now - earliest, entered_at, lowest }
}
