// One batch, and the rules that take it through its schedule.
import bytes { Bytes }
import ./schedule { Schedule, Step }
import ./units { Name, Temperature }

pub type Batch {
  pub readonly name: Name,
  pub readonly schedule: Schedule,
  pub readonly step_index: Size = 0,
  pub readonly target: Temperature,  // What its controller is told to hold.
} where step_index < schedule.steps.size

pub Batch is Bytes

pub fn Batch.new(name: Name, schedule: Schedule) -> Batch {
  Batch { name, schedule, target: schedule.start }
}

pub fn Batch.step(self) -> read Step { @schedule.steps[@step_index] }
