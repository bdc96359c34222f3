// One batch, and the rules that take it through its schedule.
must not panic

import bytes { Bytes }
import ./ramp { Ramp }
import ./rest { Rest }
import ./schedule { Schedule, Step }
import ./steady { Steady }
import ./units { Gravity, Name, Sequence, StepNumber, Temperature, Uptime }

// That's 69 days at a reading a minute. After that the oldest go, since refusing new ones would
// stall the schedule.
const max_readings = 100_000

const readings_to_compare = 3

pub data Reading { sequence: Sequence, temperature: Temperature, gravity: Gravity }

// A reading that was accepted, and how long the batch had been running by then.
pub data Entry { reading: Reading, age: Duration }

// What a reading, or the brewer, did to a batch's place in its schedule.
pub type Progress = stayed | advanced(from: Name, to: Name) | finished(last: Name)

pub type Batch {
  pub readonly name: Name,
  pub readonly schedule: Schedule,
  pub readonly loaded_at: Uptime,
  pub readonly step_index: Size = 0,
  pub readonly is_finished: Bool = false,  // If so, it stays at its last step.
  pub readonly step_began_at: Uptime,
  pub readonly step_gravities: List<Gravity> = [],  // The latest of this step, oldest first.
  pub readonly steady: Steady = Steady(),           // Only measured in a step with that condition.
  pub readonly rest: Rest = Rest(),                 // Likewise.
  pub readonly ramp: Ramp,
  pub readonly readings: Deque<Entry> = Deque(),  // Oldest first.
} where step_index < schedule.steps.size
  // Only the last step finishes a batch.
  claim if @is_finished { @step_index == @schedule.steps.size - 1 }

  // The target is never colder or warmer than everything in the schedule.
  claim @schedule.start <= @ramp.target or @schedule.steps.any(step => step.target <= @ramp.target)
  claim @schedule.start >= @ramp.target or @schedule.steps.any(step => step.target >= @ramp.target)

  // The gravities that are compared are those of the latest readings.
  claim @step_gravities.size <= min(readings_to_compare, @readings.size)
  claim every i, gravity in @step_gravities {
    gravity == @readings[@readings.size - @step_gravities.size + i].reading.gravity
  }

pub Batch is Bytes

pub fn Batch.new(name: Name, schedule: Schedule, now: Uptime) -> Batch {
  Batch { name, schedule, loaded_at: now, step_began_at: now, ramp: Ramp(schedule.start, now) }
}

pub fn Batch.step(self) -> read Step { @schedule.steps[@step_index] }

pub fn Batch.step_number(self) -> StepNumber { @step_index + 1 }

// What its controller is told to hold.
pub fn Batch.target(self) -> Temperature { @ramp.target }

pub fn Batch.age(self, now: Uptime) -> Duration { now - @loaded_at }

// The time in the current step.
pub fn Batch.elapsed(self, now: Uptime) -> Duration { now - @step_began_at }

// ## The rules, for proofs

pub spec fn steps_done(batch: Batch) -> Int {
  batch.step_index + if batch.is_finished { 1 } else { 0 }
}

pub spec fn last_three_agree(batch: Batch) -> Bool {
  count = batch.readings.size
  count >= 3 and every i in count - 3..count {
    every j in count - 3..count {
      batch.readings[i].reading.gravity.units - batch.readings[j].reading.gravity.units
        <= batch.schedule.tolerance.units
    }
  }
}

spec fn last_three_are_below(batch: Batch, limit: Gravity) -> Bool {
  count = batch.readings.size
  count >= 3 and every i in count - 3..count { batch.readings[i].reading.gravity <= limit }
}

// What it means for a batch to have been loaded at the time `now`, with nothing done since.
pub spec fn is_new(batch: Batch, name: Name, schedule: Schedule, now: Uptime) -> Bool {
  batch.name == name
    and batch.schedule == schedule
    and batch.loaded_at == now
    and steps_done(batch) == 0
    and batch.step_began_at == now
    and batch.ramp.target == schedule.start
    and batch.ramp.since == now
    and batch.readings.size == 0
    and batch.steady == Steady()
    and batch.rest == Rest()
}

// The new reading follows the earlier ones. Only a full batch loses one, and that's its oldest.
spec fn kept_readings(before: Batch, after: Batch, reading: Reading, now: Uptime) -> Bool {
  earlier = before.readings.items()
  kept = if earlier.size < 100_000 { earlier } else { earlier[1..] }
  after.readings.items() == kept + [Entry { reading, age: now - before.loaded_at }]
}

// Whether `progress` tells what happened to the batch.
pub spec fn describes(progress: Progress, before: Batch, after: Batch) -> Bool {
  steps = before.schedule.steps
  match progress {
    :stayed => steps_done(after) == steps_done(before)
    :advanced(from, to) => after.step_index == before.step_index + 1
      and from == steps[before.step_index].name
      and to == steps.get(after.step_index)?.name
    :finished(last) =>
      after.is_finished and not before.is_finished and last == steps[before.step_index].name
  }
}

// A new step starts with no time and no readings.
spec fn is_at_start_of_step(batch: Batch, now: Uptime) -> Bool {
  batch.step_began_at == now
    and batch.ramp.since == now
    and batch.step_gravities.size == 0
    and batch.steady == Steady()
    and batch.rest == Rest()
}

// What it means for a batch to have taken one more reading, at the time `now`.
pub spec fn took_reading(before: Batch, after: Batch, reading: Reading, now: Uptime) -> Bool {
  step = before.schedule.steps[before.step_index]
  steady = before.steady.after(reading.gravity, before.schedule.tolerance, now)
  rest = before.rest.after(reading.temperature, step.target, now)
  is_due = not before.is_finished
    and now - before.step_began_at >= step.minimum_time
    and before.step_gravities.size >= 2
    and last_three_agree(after)
    and (if step.below is some(limit) { last_three_are_below(after, limit) })
    and (if step.steady is some(needed) { steady.time >= needed })
    and (if step.rest is some(needed) { rest.time >= needed })
  after.name == before.name
    and after.schedule == before.schedule
    and after.loaded_at == before.loaded_at
    and kept_readings(before, after, reading, now)
    and steps_done(after) == steps_done(before) + if is_due { 1 } else { 0 }
    and ramp.keeps_pace(before.ramp, after.ramp, step.ramp_rate, now)
    and ramp.heads_for(before.ramp, after.ramp, step.target, step.ramp_rate, now)
    and if after.step_index == before.step_index {
      after.step_began_at == before.step_began_at
        and after.step_gravities.size == min(before.step_gravities.size + 1, 3)
        and ramp.wastes_no_time(before.ramp, after.ramp, step.target, step.ramp_rate, now)
        and (if step.steady is not none { after.steady == steady })
        and (if step.rest is not none { after.rest == rest })
    } else {
      is_at_start_of_step(after, now)
    }
}

// The brewer may end a step that has had its minimum time, and three readings that agree.
pub spec fn may_end_step(batch: Batch, now: Uptime) -> Bool {
  not batch.is_finished
    and now - batch.step_began_at >= batch.schedule.steps[batch.step_index].minimum_time
    and batch.step_gravities.size == 3
    and last_three_agree(batch)
}

// What it means for the brewer to have ended a batch's step, at the time `now`.
pub spec fn ended_step(before: Batch, after: Batch, now: Uptime) -> Bool {
  after.name == before.name
    and after.schedule == before.schedule
    and after.loaded_at == before.loaded_at
    and after.readings.items() == before.readings.items()
    and steps_done(after) == steps_done(before) + 1
    and if after.is_finished {
      after.step_began_at == before.step_began_at
        and after.ramp == before.ramp
        and after.step_gravities == before.step_gravities
        and after.steady == before.steady
        and after.rest == before.rest
    } else {
      after.ramp.target == before.ramp.target and is_at_start_of_step(after, now)
    }
}

// ## Readings

// By itself, a batch only moves on at a reading, so it never does while its controller is silent.
pub fn Batch.accept(edit self, reading: Reading, now: Uptime) -> Progress {
  require now >= @ramp.since
  claim took_reading(old self, self, reading, now)
  claim describes(result, old self, self)

  @remember(reading, now)
  @ramp = @ramp.toward(@step().target, @step().ramp_rate, now)
  if @waiting_for(now) is :nothing { @advance(now) } else { :stayed }
}

fn Batch.remember(edit self, reading: Reading, now: Uptime) {
  if @readings.size >= max_readings { @readings.pop_front() }
  @readings.push_back(Entry { reading, age: @age(now) })
  @step_gravities = @step_gravities.last_items(readings_to_compare - 1) + [reading.gravity]
  if @step().steady is not none {
    @steady = @steady.after(reading.gravity, @schedule.tolerance, now)
  }

  if @step().rest is not none {
    @rest = @rest.after(reading.temperature, @step().target, now)
  }
}

pub type Wait = finished | time | readings | gravity | below | steady | rest | nothing

// The first thing that keeps the batch at its step.
pub fn Batch.waiting_for(self, now: Uptime) -> Wait {
  if @is_finished { return :finished }
  if @elapsed(now) < @step().minimum_time { return :time }
  [a, b, c] = @step_gravities[..] else return :readings
  highest = max(a, max(b, c))
  if highest - min(a, min(b, c)) > @schedule.tolerance { return :gravity }
  if @step().below is some(limit) and highest > limit { return :below }
  if @step().steady is some(needed) and @steady.time < needed { return :steady }
  if @step().rest is some(needed) and @rest.time < needed { return :rest }
  :nothing
}

// The brewer may overrule a step's conditions, but not its minimum time or its three readings.
pub fn Batch.end_step(edit self, now: Uptime) -> Progress {
  require @waiting_for(now) is :below | :steady | :rest | :nothing
  claim ended_step(old self, self, now)
  claim describes(result, old self, self)

  @advance(now)
}

fn Batch.advance(edit self, now: Uptime) -> Progress {
  from = @step().name
  if @step_index == @schedule.steps.size - 1 {
    @is_finished = true
    return :finished(from)
  }

  @step_index += 1
  @step_began_at = now
  @step_gravities = []
  @steady = Steady()
  @rest = Rest()
  @ramp = Ramp(@target(), now)  // The old step's time isn't spent at the new one's rate.
  :advanced(from, @step().name)
}

// ## For snapshot.stet
// Only this module can build or change a Batch, so a snapshot takes one apart and puts it back
// together through these.

pub spec fn same_apart_from_readings(a: Batch, b: Batch) -> Bool {
  a.name == b.name
    and a.schedule == b.schedule
    and a.loaded_at == b.loaded_at
    and a.step_index == b.step_index
    and a.is_finished == b.is_finished
    and a.step_began_at == b.step_began_at
    and a.step_gravities == b.step_gravities
    and a.steady == b.steady
    and a.rest == b.rest
    and a.ramp == b.ramp
}

pub fn Batch.readings_between(self, start: Size, end: Size) -> List<Entry> {
  require start <= end <= @readings.size
  claim result == @readings.items()[start..end]

  List.filled_by(end - start, i => @readings[start + i])
}

pub fn Batch.without_oldest(self, count: Size) -> Batch {
  require count == 0 or count <= @readings.size - readings_to_compare
  claim same_apart_from_readings(result, self)
    and result.readings.items() == @readings.items()[count..]

  Batch { ..self, readings: Deque.of(@readings_between(count, @readings.size)) }
}

pub fn Batch.put_back(edit self, older: [Entry]) {
  claim same_apart_from_readings(self, old self)
    and @readings.items() == older + (old @readings).items()

  for entry in reverse older { @readings.push_front(entry) }
}
