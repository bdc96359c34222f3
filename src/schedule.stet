// What the brewer asks for a batch.
import bytes { Bytes }
import ./units { Gravity, MinimumTime, Name, RampRate, Temperature, Tolerance }

pub data Step {
  name: Name,
  target: Temperature,
  minimum_time: MinimumTime,
  ramp_rate: RampRate,

  // The conditions. A step doesn't end until all that it has are met.
  below: Gravity? = none,       // Its last three readings are at or under this.
  steady: MinimumTime? = none,  // Gravity has stayed within the tolerance for this long.
  rest: MinimumTime? = none,    // The beer has been near the target for this long in all.
}

pub data Schedule {
  tolerance: Tolerance,
  start: Temperature,  // Where the first step's ramp begins.
  steps: List<Step>,
} where steps.size >= 1

pub Schedule is Bytes
