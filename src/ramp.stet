// Moves a controller's target toward a step's, no faster than the step allows.
must not panic

import bytes { Bytes }
import ./units { Celsius, RampRate, Temperature, Uptime }

// A controller holds its old target while it's out of touch. Giving it all the ramp that it missed
// in one reply would shock the yeast.
const longest_catch_up = 1h

pub type Ramp {
  pub readonly target: Temperature,
  pub readonly since: Uptime,  // Only the time after this counts toward the next move.
}

pub Ramp is Bytes

pub fn Ramp.new(target: Temperature, now: Uptime) -> Ramp { Ramp { target, since: now } }

spec fn distance(a: Ramp, b: Ramp) -> Int {
  max(a.target.units - b.target.units, b.target.units - a.target.units)
}

// A move is within the rate for the time that it took, that time is never used for another move,
// and no one move is more than an hour's worth.
pub spec fn keeps_pace(before: Ramp, after: Ramp, rate: RampRate, now: Uptime) -> Bool {
  before.since <= after.since <= now
    and distance(before, after) * 1h.micros()
      <= rate.units * (after.since.micros() - before.since.micros())
    and distance(before, after) <= rate.units
}

pub spec fn heads_for(
  before: Ramp,
  after: Ramp,
  goal: Temperature,
  rate: RampRate,
  now: Uptime,
) -> Bool {
  // It never overshoots the goal or moves away from it.
  is_on_the_way = min(before.target, goal) <= after.target <= max(before.target, goal)

  // It isn't slow either: another ten-thousandth of a degree would have been too fast.
  time = min(now - before.since, 1h)
  is_prompt = (distance(before, after) + 1) * 1h.micros() > rate.units * time.micros()
  is_on_the_way and (after.target == goal or is_prompt)
}

pub fn Ramp.toward(self, goal: Temperature, rate: RampRate, now: Uptime) -> Ramp {
  require now >= @since
  claim keeps_pace(self, result, rate, now)
  claim heads_for(self, result, goal, rate, now)

  limit = allowed_change(rate, min(now - @since, longest_catch_up))

  // Let the time add up, or frequent readings would stop a slow ramp altogether.
  if limit == 0 and @target != goal { return self }

  Ramp(if goal > @target { min(goal, @target + limit) } else { max(goal, @target - limit) }, now)
}

// Rounds down, so that the ramp is never too fast.
fn allowed_change(rate: RampRate, time: Duration) -> Celsius {
  require 0s <= time <= longest_catch_up

  Celsius.units(rate.units * time.micros() / 1h.micros())
}
