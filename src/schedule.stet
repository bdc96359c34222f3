// What the brewer asks for a batch.
import bytes { Bytes }
import ./units { Gravity, Name, RampRate, RequiredTime, Temperature, Tolerance }

pub data Step {
  name: Name,
  target: Temperature,
  minimum_time: RequiredTime,
  ramp_rate: RampRate,

  // The conditions. A step doesn't end until all that it has are met.
  below: Gravity? = none,        // Its last three readings are at or under this.
  steady: RequiredTime? = none,  // Gravity has stayed within the tolerance for this long.
  rest: RequiredTime? = none,    // The beer has been near the target for this long in all.
}

pub data Schedule {
  tolerance: Tolerance,
  start: Temperature,  // Where the first step's ramp begins.
  steps: List<Step>,
} where steps.size >= 1

pub Schedule is Bytes
