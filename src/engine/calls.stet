// How other tasks call the engine. Each command and query has a function, with its own types.
part of engine

// A command is run and saved even if its caller is canceled, as at a shutdown. So the caller stays
// for the answer, which it has to log. The engine gives up by itself on a disk that's failing.
fn execute_to_the_end(command: Command) -> Answer {
  tasks.uncanceled(forever, () => state_machine.execute(Engine, command))
}

fn execute_for_brewer(command: Command) -> Answer {
  execute_to_the_end(command) catch Denial(denial) {
    :refused(refusal) = denial else panic("the brewer is only denied by a refusal")
    fail refusal
  }
}

pub fn load(batch: Name, controller: Name, schedule: Schedule, at: Uptime) {
  _ = execute_for_brewer(:load(batch, controller, schedule, at))
}

// Returns the batch's controller.
pub fn remove(batch: Name) -> Name {
  :removed(controller) = execute_for_brewer(:remove(batch)) else wrong_result()
  controller
}

pub fn end_step(batch: Name, step: StepNumber?, at: Uptime) -> StepEnd {
  :step_ended(ended) = execute_for_brewer(Command.next(batch, step, at)) else wrong_result()
  ended
}

pub fn record(controller: Name, reading: Reading, at: Uptime) -> Receipt {
  answer = execute_to_the_end(:record(controller, reading, at)) catch Denial(denial) {
    :rejected(rejection) = denial else panic("a reading is only denied by a rejection")
    fail rejection
  }

  :recorded(receipt) = answer else wrong_result()
  receipt
}

fn saved_time() -> Uptime {
  :now(now) = state_machine.look_up(Engine, :now) else wrong_result()
  now
}

pub fn status_lines() -> List<Text> {
  :status_lines(lines) = state_machine.look_up(Engine, :status_lines) else wrong_result()
  lines
}

pub fn reading_count(batch: Name) -> Size {
  :reading_count(found) = state_machine.look_up(Engine, :reading_count(batch)) else wrong_result()
  found else fail Refusal.no_such_batch
}

pub fn readings(batch: Name) -> List<Entry> {
  :readings(found) = state_machine.look_up(Engine, :readings(batch)) else wrong_result()
  entries = found else fail Refusal.no_such_batch
  entries.into_list()
}

pub fn batch_on(controller: Name) -> Name? {
  :batch_on(name) = state_machine.look_up(Engine, :batch_on(controller)) else wrong_result()
  name
}

fn wrong_result() -> never { panic("each command and query has its own kind of result") }
