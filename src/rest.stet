// Measures how long the beer has rested at a step's goal.
must not panic

import bytes { Bytes }
import ./history { Accepted }
import ./units { Celsius, Temperature, Uptime }

// How far from the goal the beer may be.
const margin: Celsius = 1

// Nobody knows how warm the beer was during a longer silence.
const longest_gap = 1h

pub type Rest {
  pub readonly time: Duration = 0s,
  near_goal_at: Uptime? = none,  // When the latest reading came, if it was within the margin.
}

pub Rest is Bytes

pub fn Rest.new() -> Rest { Rest {} }

pub fn Rest.after(self, temperature: Temperature, goal: Temperature, now: Uptime) -> Rest {
  if (temperature - goal).abs() > margin { return Rest { time: @time, near_goal_at: none } }
  gap = if @near_goal_at is some(then) { min(now - then, longest_gap) } else { 0s }
  Rest { time: @time + gap, near_goal_at: now }
}

// ## The rule, for proofs

spec fn is_near(accepted: Accepted, goal: Temperature) -> Bool {
  goal - 1 <= accepted.temperature <= goal + 1
}

pub spec fn rested_time(history: [Accepted], goal: Temperature) -> Duration {
  if history.size < 2 { return 0s }
  (earlier, later) = (history[history.size - 2], history[history.size - 1])
  counts = is_near(earlier, goal) and is_near(later, goal)
  rested_time(history[..history.size - 1], goal)
    + if counts { min(later.at - earlier.at, 1h) } else { 0s }
}

pub spec fn sums_up(rest: Rest, history: [Accepted], goal: Temperature) -> Bool {
  rest.time == rested_time(history, goal)
    and if history.last() is some(latest) and is_near(latest, goal) {
      rest.near_goal_at == latest.at
    } else {
      rest.near_goal_at is none
    }
}

pub proof fn keeps_up(rest: Rest, earlier: [Accepted], latest: Accepted, goal: Temperature) {
  require sums_up(rest, earlier, goal)
  claim sums_up(rest.after(latest.temperature, goal, latest.at), earlier + [latest], goal)
}
