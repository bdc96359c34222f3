// One batch, and the rules that take it through its schedule.
import bytes { Bytes }
import ./schedule { Schedule, Step }
import ./units { Gravity, Name, Sequence, Temperature, Uptime }

// That's 69 days at a reading a minute. After that the oldest go, since refusing new ones would
// stall the schedule.
const max_readings = 100_000

pub data Reading { sequence: Sequence, temperature: Temperature, gravity: Gravity }

pub type Batch {
  pub readonly name: Name,
  pub readonly schedule: Schedule,
  pub readonly step_index: Size = 0,
  pub readonly step_began_at: Uptime,
  pub readonly target: Temperature,                 // What its controller is told to hold.
  pub readonly readings: Deque<Reading> = Deque(),  // Oldest first.
} where step_index < schedule.steps.size

pub Batch is Bytes

pub fn Batch.new(name: Name, schedule: Schedule, now: Uptime) -> Batch {
  Batch { name, schedule, step_began_at: now, target: schedule.start }
}

pub fn Batch.step(self) -> read Step { @schedule.steps[@step_index] }

pub fn Batch.elapsed(self, now: Uptime) -> Duration { now - @step_began_at }

pub fn Batch.accept(edit self, reading: Reading) {
  if @readings.size >= max_readings { @readings.pop_front() }
  @readings.push_back(reading)
}
