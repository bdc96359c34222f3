// One batch, and the rules that take it through its schedule.
import bytes { Bytes }
import ./ramp { Ramp }
import ./schedule { Schedule, Step }
import ./units { Gravity, Name, Sequence, Temperature, Uptime }

// That's 69 days at a reading a minute. After that the oldest go, since refusing new ones would
// stall the schedule.
const max_readings = 100_000

const readings_to_compare = 3

pub data Reading { sequence: Sequence, temperature: Temperature, gravity: Gravity }

// A reading that was accepted, and how long the batch had been running by then.
pub data Entry { reading: Reading, age: Duration }

// What a reading did to a batch's place in its schedule.
pub type Progress = stayed | advanced(from: Name, to: Name) | finished(last: Name)

pub type Batch {
  pub readonly name: Name,
  pub readonly schedule: Schedule,
  pub readonly loaded_at: Uptime,
  pub readonly step_index: Size = 0,
  pub readonly is_finished: Bool = false,  // If so, it stays at its last step.
  pub readonly step_began_at: Uptime,
  pub readonly step_gravities: List<Gravity> = [],  // The latest of this step, oldest first.
  pub readonly ramp: Ramp,
  pub readonly readings: Deque<Entry> = Deque(),  // Oldest first.
} where step_index < schedule.steps.size

pub Batch is Bytes

pub fn Batch.new(name: Name, schedule: Schedule, now: Uptime) -> Batch {
  Batch { name, schedule, loaded_at: now, step_began_at: now, ramp: Ramp(schedule.start, now) }
}

pub fn Batch.step(self) -> read Step { @schedule.steps[@step_index] }

// What its controller is told to hold.
pub fn Batch.target(self) -> Temperature { @ramp.target }

pub fn Batch.age(self, now: Uptime) -> Duration { now - @loaded_at }

// The time in the current step.
pub fn Batch.elapsed(self, now: Uptime) -> Duration { now - @step_began_at }

// A batch only moves on at a reading, so it never does while its controller is silent.
pub fn Batch.accept(edit self, reading: Reading, now: Uptime) -> Progress {
  @remember(reading, now)
  @ramp = @ramp.toward(@step().target, @step().ramp_rate, now)
  if @waiting_for(now) is :nothing { @advance(now) } else { :stayed }
}

fn Batch.remember(edit self, reading: Reading, now: Uptime) {
  if @readings.size >= max_readings { @readings.pop_front() }
  @readings.push_back(Entry { reading, age: @age(now) })
  @step_gravities = @step_gravities.last_items(readings_to_compare - 1) + [reading.gravity]
}

pub type Wait = brewer | time | readings | gravity | nothing

// What keeps the batch at its step.
pub fn Batch.waiting_for(self, now: Uptime) -> Wait {
  if @is_finished { return :brewer }
  if @elapsed(now) < @step().minimum_time { return :time }
  [a, b, c] = @step_gravities[..] else return :readings
  if max(a, max(b, c)) - min(a, min(b, c)) > @schedule.tolerance { :gravity } else { :nothing }
}

fn Batch.advance(edit self, now: Uptime) -> Progress {
  from = @step().name
  if @step_index == @schedule.steps.size - 1 {
    @is_finished = true
    return :finished(from)
  }

  @step_index += 1
  @step_began_at = now
  @step_gravities = []
  @ramp = Ramp(@target(), now)  // The last step's time isn't spent at the new step's rate.
  :advanced(from, @step().name)
}
