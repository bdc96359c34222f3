// What the brewer asks for a batch.
import bytes { Bytes }
import ./units { MinimumTime, Name, RampRate, Temperature, Tolerance }

pub data Step { name: Name, target: Temperature, minimum_time: MinimumTime, ramp_rate: RampRate }

pub data Schedule {
  tolerance: Tolerance,
  start: Temperature,  // Where the first step's ramp begins.
  steps: List<Step>,
} where steps.size >= 1

pub Schedule is Bytes
