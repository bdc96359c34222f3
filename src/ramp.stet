// Moves a controller's target toward a step's, no faster than the step allows.
must not panic

import bytes { Bytes }
import ./units { Celsius, RampRate, Temperature, Uptime }

// A controller holds its old target while it's out of touch. Giving it all the ramp that it missed
// in one reply would shock the yeast.
const longest_catch_up = 1h

pub type Ramp {
  pub readonly target: Temperature,
  pub readonly since: Uptime,  // Only the time after this counts toward the next move.
}

pub Ramp is Bytes

pub fn Ramp.new(target: Temperature, now: Uptime) -> Ramp { Ramp { target, since: now } }

spec fn distance(a: Ramp, b: Ramp) -> Int {
  max(a.target.units - b.target.units, b.target.units - a.target.units)
}

// The time that's left over for a later move is worth less than a ten-thousandth of a degree.
spec fn has_no_time_saved(ramp: Ramp, rate: RampRate, now: Uptime) -> Bool {
  rate.units * (now.micros() - ramp.since.micros()) < 1h.micros()
}

// A move is within the rate for the time that it took, that time is never used for another move,
// and no one move is more than an hour's worth.
pub spec fn keeps_pace(before: Ramp, after: Ramp, rate: RampRate, now: Uptime) -> Bool {
  before.since <= after.since <= now
    and distance(before, after) * 1h.micros()
      <= rate.units * (after.since.micros() - before.since.micros())
    and distance(before, after) <= rate.units
    and has_no_time_saved(after, rate, now)
}

// A ramp as it was when a reading was accepted.
pub data Sent { ramp: Ramp, at: Uptime }

spec fn is_one_step(history: [Sent], rate: RampRate) -> Bool {
  history.size >= 1
    and history[0].ramp.since <= history[0].at
    and has_no_time_saved(history[0].ramp, rate, history[0].at)
    and every i in 1..history.size {
      keeps_pace(history[i - 1].ramp, history[i].ramp, rate, history[i].at)
    }
}

// Take the targets of any two accepted readings in one step, however many others come between.
// They differ by no more than the rate allows for the time between them, rounded up to a
// ten-thousandth of a degree. So within any one hour, they differ by no more than the rate.
pub proof fn is_never_too_fast(history: [Sent], first: Sent, last: Sent, rate: RampRate) {
  require is_one_step(history, rate), history.first() == first, history.last() == last
  claim (distance(first.ramp, last.ramp) - 1) * 1h.micros()
    < rate.units * (last.at.micros() - first.at.micros())
  claim if last.at - first.at <= 1h { distance(first.ramp, last.ramp) <= rate.units }

  // Each move pays with time of its own, and the first ramp had less than one unit's worth in hand.
  moves_add_up(history, rate, history.size - 1)
}

proof fn moves_add_up(history: [Sent], rate: RampRate, count: Int) {
  require is_one_step(history, rate), 0 <= count < history.size
  claim distance(history[0].ramp, history[count].ramp) * 1h.micros()
    <= rate.units * (history[count].ramp.since.micros() - history[0].ramp.since.micros())

  if count > 0 { moves_add_up(history, rate, count - 1) }
}

pub spec fn heads_for(
  before: Ramp,
  after: Ramp,
  goal: Temperature,
  rate: RampRate,
  now: Uptime,
) -> Bool {
  // It never overshoots the goal or moves away from it.
  is_on_the_way = min(before.target, goal) <= after.target <= max(before.target, goal)

  // It isn't slow either: another ten-thousandth of a degree would have been too fast.
  time = min(now - before.since, 1h)
  is_prompt = (distance(before, after) + 1) * 1h.micros() > rate.units * time.micros()
  is_on_the_way and (after.target == goal or is_prompt)
}

// On the way to the goal, a move only uses up the time that it's worth, to the microsecond. The
// exception is a move that would have been more than an hour's worth.
pub spec fn wastes_no_time(
  before: Ramp,
  after: Ramp,
  goal: Temperature,
  rate: RampRate,
  now: Uptime,
) -> Bool {
  was_cut_short =
    rate.units * (now.micros() - before.since.micros()) >= (rate.units + 1) * 1h.micros()
  used = after.since.micros() - before.since.micros()
  after.target == goal
    or was_cut_short
    or distance(before, after) * 1h.micros() > rate.units * (used - 1)
}

spec fn is_hourly_ramp(history: [Sent], goal: Temperature, rate: RampRate) -> Bool {
  is_one_step(history, rate) and every i in 1..history.size {
    history[i].at.micros() - history[i - 1].at.micros() <= 1h.micros()
      and heads_for(history[i - 1].ramp, history[i].ramp, goal, rate, history[i].at)
      and wastes_no_time(history[i - 1].ramp, history[i].ramp, goal, rate, history[i].at)
  }
}

// With a reading at least every hour, a target that hasn't reached its goal has kept up with the
// rate, to within a ten-thousandth of a degree in all and a microsecond for each reading.
pub proof fn is_never_behind(
  history: [Sent],
  first: Sent,
  last: Sent,
  goal: Temperature,
  rate: RampRate,
) {
  require is_hourly_ramp(history, goal, rate), history.first() == first, history.last() == last
  require last.ramp.target != goal
  claim (distance(first.ramp, last.ramp) + 1) * 1h.micros()
    > rate.units * (last.at.micros() - first.at.micros() - history.size)

  time_is_all_spent(history, goal, rate, history.size - 1)
}

proof fn time_is_all_spent(history: [Sent], goal: Temperature, rate: RampRate, count: Int) {
  require is_hourly_ramp(history, goal, rate), 0 <= count < history.size
  require history[count].ramp.target != goal

  spec first = history[0].ramp
  spec last = history[count].ramp
  claim min(first.target, goal) <= last.target <= max(first.target, goal)
  claim distance(first, last) * 1h.micros()
    >= rate.units * (last.since.micros() - first.since.micros() - count)

  if count > 0 { time_is_all_spent(history, goal, rate, count - 1) }
}

pub fn Ramp.toward(self, goal: Temperature, rate: RampRate, now: Uptime) -> Ramp {
  require now >= @since
  claim keeps_pace(self, result, rate, now)
  claim heads_for(self, result, goal, rate, now)
  claim wastes_no_time(self, result, goal, rate, now)

  time = now - @since
  limit = allowed_change(rate, min(time, longest_catch_up))
  target = if goal > @target { min(goal, @target + limit) } else { max(goal, @target - limit) }

  // What was rounded off counts toward the next move, or frequent readings would slow the ramp.
  Ramp(target, if target == goal { now } else { now - time_left_over(rate, time) })
}

// Rounds down, so that the ramp is never too fast.
fn allowed_change(rate: RampRate, time: Duration) -> Celsius {
  require 0s <= time <= longest_catch_up

  Celsius.units(rate.units * time.micros() / 1h.micros())
}

// The end of `time`, in which the ramp has gone less than a ten-thousandth of a degree further.
fn time_left_over(rate: RampRate, time: Duration) -> Duration {
  require time >= 0s

  // Whole hours leave nothing over, and without them the product can't overflow.
  hour = 1h.micros()
  1us * (rate.units * (time.micros() % hour) % hour / rate.units)
}
