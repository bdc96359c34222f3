// Moves a controller's target toward a step's, no faster than the step allows.
import bytes { Bytes }
import ./units { Celsius, RampRate, Temperature, Uptime }

// A controller holds its old target while it's out of touch. Giving it all the ramp that it missed
// in one reply would shock the yeast.
const longest_catch_up = 1h

pub type Ramp {
  pub readonly target: Temperature,
  pub readonly since: Uptime,  // Only the time after this counts toward the next move.
}

pub Ramp is Bytes

pub fn Ramp.new(target: Temperature, now: Uptime) -> Ramp { Ramp { target, since: now } }

pub fn Ramp.toward(self, goal: Temperature, rate: RampRate, now: Uptime) -> Ramp {
  require now >= @since

  limit = allowed_change(rate, min(now - @since, longest_catch_up))

  // Let the time add up, or frequent readings would stop a slow ramp altogether.
  if limit == 0 and @target != goal { return self }

  Ramp(if goal > @target { min(goal, @target + limit) } else { max(goal, @target - limit) }, now)
}

// Rounds down, so that the ramp is never too fast.
fn allowed_change(rate: RampRate, time: Duration) -> Celsius {
  require 0s <= time <= longest_catch_up

  Celsius.units(rate.units * time.micros() / 1h.micros())
}
