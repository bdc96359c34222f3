// Parses the lines that the brewer sends.
must not panic

import time
import ./schedule { Schedule, Step }
import ./units {
  Name, RampRate, RequiredTime, SpecificGravity, StepNumber, Tolerance, parse_gravity,
  parse_temperature,
}

pub type Request =
  | load(batch: Name, controller: Name, schedule: Schedule)
  | remove(batch: Name)
  | next(batch: Name, step: StepNumber?)
  | status
  | readings(batch: Name)

pub type Mistake =
  | unknown_command
  | bad_arguments
  | bad_name
  | bad_tolerance
  | bad_temperature
  | bad_step
  | bad_minimum_time
  | bad_ramp_rate
  | bad_below
  | bad_steady
  | bad_rest

type Condition = below | steady | rest

pub fn parse(line: [u8]) -> Request fails Mistake {
  text = line.utf8() else fail :unknown_command
  words = text.words().list()
  match words {
    ["LOAD", batch, controller, tolerance, start, _, ..] =>
      :load(parse_name(batch), parse_name(controller), parse_schedule(tolerance, start, words[5..]))
    ["REMOVE", batch] => :remove(parse_name(batch))
    ["NEXT", batch] => :next(parse_name(batch), none)
    ["NEXT", batch, step] => {
      number = parse_step_number(step) else fail :bad_arguments  // That comes ahead of bad_name.
      :next(parse_name(batch), number)
    }
    ["STATUS"] => :status
    ["READINGS", batch] => :readings(parse_name(batch))
    ["LOAD" | "REMOVE" | "NEXT" | "STATUS" | "READINGS", ..] => fail :bad_arguments
    else => fail :unknown_command
  }
}

fn parse_name(word: Str) -> Name fails Mistake { Name.of(word) else fail :bad_name }

fn parse_step_number(word: Str) -> StepNumber? {
  if not word.bytes.all(c => c.is_digit()) { return none }

  // A number that's too large for an Int is past every schedule's end, as the largest Int is.
  StepNumber.of(word.to_int() else Int.max_value())
}

fn parse_schedule(tolerance: Str, start: Str, steps: [Str]) -> Schedule fails Mistake {
  require steps.size >= 1

  Schedule {
    tolerance: parse_tolerance(tolerance) else fail :bad_tolerance,
    start: parse_temperature(start) else fail :bad_temperature,
    steps: steps.map(word => parse_step(word)),
  }
}

// A step is written as in "primary,19,72h,0.5", and then its conditions, as in ",below=1.015".
fn parse_step(word: Str) -> Step fails Mistake {
  fields = word.split(',').list()
  [name, target, minimum_time, ramp_rate, ..] = fields[..] else fail :bad_step
  conditions = split_conditions(fields[4..])  // Its bad_step comes ahead of any bad value.
  var step = Step {
    name: parse_name(name),
    target: parse_temperature(target) else fail :bad_temperature,
    minimum_time: parse_required_time(minimum_time) else fail :bad_minimum_time,
    ramp_rate: parse_ramp_rate(ramp_rate) else fail :bad_ramp_rate,
  }

  for condition, value in conditions {
    match condition {
      :below => step.below = parse_gravity(value) else fail :bad_below
      :steady => step.steady = parse_required_time(value) else fail :bad_steady
      :rest => step.rest = parse_required_time(value) else fail :bad_rest
    }
  }

  step
}

// Returns the text of each condition's value, in the order that they were written.
fn split_conditions(fields: [Str]) -> Map<Condition, Text> fails Mistake {
  var conditions = Map<Condition, Text>()
  for field in fields {
    (name, some(value)) = field.cut('=') else fail :bad_step
    condition = Condition.from_name(name) else fail :bad_step
    if conditions.has(condition) { fail :bad_step }
    conditions[condition] = value
  }

  conditions
}

fn parse_tolerance(word: Str) -> Tolerance? { Tolerance.of(try SpecificGravity.read(word)) }

fn parse_required_time(word: Str) -> RequiredTime? {
  RequiredTime.of(try time.parse_duration(word))
}

fn parse_ramp_rate(word: Str) -> RampRate? { RampRate.of(try units.Celsius.read(word)) }
