// Measures how long the beer has rested at a step's goal.
must not panic

import bytes { Bytes }
import ./units { Celsius, Temperature, Uptime }

// How far from the goal the beer may be.
const margin: Celsius = 1

// Nobody knows how warm the beer was during a longer silence.
const longest_gap = 1h

pub type Rest {
  pub readonly time: Duration = 0s,
  near_goal_at: Uptime? = none,  // When the latest reading came, if it was within the margin.
}

pub Rest is Bytes

pub fn Rest.new() -> Rest { Rest {} }

pub fn Rest.after(self, temperature: Temperature, goal: Temperature, now: Uptime) -> Rest {
  if (temperature - goal).abs() > margin { return Rest { time: @time, near_goal_at: none } }
  gap = if @near_goal_at is some(then) { min(now - then, longest_gap) } else { 0s }
  Rest { time: @time + gap, near_goal_at: now }
}
