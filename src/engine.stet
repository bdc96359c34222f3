// Keeps the Cellar on disk, as a log of commands that a restart runs again. A command is saved
// before it's answered, and a query sees only what has been saved.
import bytes { Bytes }
import error
import tasks
import server/state_machine
import ./batch { Batch, Entry, Reading, last_three_agree, steps_done }
import ./cellar {
  Cellar, Receipt, Refusal, Rejection, StepEnd, can_end_step, can_load, explains, has_batch,
  is_fresh, was_loaded, was_moved_on, was_recorded, was_removed,
}
import ./report
import ./run_clock { RunClock }
import ./schedule { Schedule }
import ./snapshot { State }
import ./units { Name, StepNumber, Uptime }

// How often the run clock is saved between readings. That's the most that a restart sets it back.
const tick_interval = 10s

// Each command carries its time, so that running it again has the same result.
//
// Careful: data folders hold these, by each case's name and the position of its values. So a case
// can't be renamed, dropped or given another value. That's why NEXT is saved in two shapes:
// `end_step` came first, and has no room for a step. Merging them would break saved folders.
pub type Command =
  | load(batch: Name, controller: Name, schedule: Schedule, at: Uptime)
  | remove(batch: Name)
  | record(controller: Name, reading: Reading, at: Uptime)
  | tick(at: Uptime)
  | end_step(batch: Name, at: Uptime)
  | end_named_step(batch: Name, step: StepNumber, at: Uptime)

pub Command is Bytes

// A NEXT, whichever shape it's saved in.
data Next { batch: Name, step: StepNumber?, at: Uptime }

spec fn as_next(command: Command) -> Next? {
  match command {
    :end_step(batch, at) => Next { batch, step: none, at }
    :end_named_step(batch, step, at) => Next { batch, step, at }
    else => none
  }
}

fn Command.next(batch: Name, step: StepNumber?, at: Uptime) -> Command {
  claim as_next(result) == Next { batch, step, at }

  if step is some(number) { :end_named_step(batch, number, at) } else { :end_step(batch, at) }
}

fn Command.named_step(self) -> StepNumber? {
  if self is :end_named_step(_, step, _) { step } else { none }
}

pub type Answer = done | removed(controller: Name) | recorded(Receipt) | step_ended(StepEnd)
pub type Denial = refused(Refusal) | rejected(Rejection) | nothing_to_time

pub type Query =
  | now
  | status
  | reading_count(batch: Name)
  | readings(batch: Name)
  | batch_on(controller: Name)

pub type Found =
  | now(Uptime)
  | status(List<Text>)
  | reading_count(Size?)
  | readings(Deque<Entry>?)
  | batch_on(Name?)

pub shared port Engine = state_machine.Machine<State, Command, Query, Answer, Denial, Found>

// Loads what's saved in `folder`, and takes commands for as long as `serve` runs.
pub fn run(folder: Path, serve: concurrent fn(RunClock) fails error.Error) {
  state_machine.run(
    Engine,
    folder,
    State.new,
    config: state_machine.Config<Command> { may_grow },
    execute: (state, command) => execute(edit state.cellar, command),
    look_up: (state, query) => look_up(state.cellar, query),
    serve: () => {
      clock = run_clock.resume(saved_time())
      tasks.cancel_when(() => serve(clock), () => keep_time(clock))
    },
    precheck: (state, command) => precheck(state.cellar, command),
  )
}

// When memory is short, time still passes, and the brewer can still make room or end a step.
fn may_grow(command: Command) -> Bool { command is :load(_, _, _, _) | :record(_, _, _) }

fn keep_time(clock: RunClock) {
  while tasks.sleep(tick_interval) is :woke {
    // The engine logs a disk's failures, and the next tick makes up for this one.
    _ = state_machine.execute(Engine, :tick(clock.now())) catch _ { continue }
  }
}

// A command that fails here isn't logged, so stray readings and an idle server leave the disk
// alone.
fn precheck(cellar: Cellar, command: Command) fails Denial {
  claim never panics

  // It only turns away a reading that the Cellar would, or a tick with no batch to time.
  claim succeeds == match command {
    :record(controller, reading, _) => is_fresh(cellar, controller, reading.sequence)
    :tick(_) => cellar.batches.size > 0
    else => true
  }

  claim if command is :record(controller, _, _) and fails denial {
    denial is :rejected(rejection) and explains(rejection, cellar, controller)
  }

  match command {
    :record(controller, reading, _) => cellar.check_reading(controller, reading.sequence) catch e {
      fail :rejected(e)
    }
    :tick(_) => if cellar.batches.is_empty() { fail :nothing_to_time }
    else => {}
  }
}

spec fn is_no_further_back(before: Batch, then: Uptime, after: Batch, now: Uptime) -> Bool {
  after.name == before.name
    and after.schedule == before.schedule
    and after.readings.size >= before.readings.size
    and (after.is_finished or not before.is_finished)
    and after.step_index >= before.step_index
    and if after.step_index == before.step_index { after.elapsed(now) >= before.elapsed(then) }
}

spec fn is_reading_from(command: Command, controller: Name) -> Bool {
  command is :record(sender, _, _) and sender == controller
}

fn execute(edit cellar: Cellar, command: Command) -> Answer fails Denial {
  claim never panics
  claim never uses Cellar.restore
  claim if fails { identical(cellar, old cellar) }

  // Each command is carried out if it's allowed, with its own arguments and time.
  claim if command is :load(name, controller, schedule, at) {
    succeeds == can_load(old cellar, name, controller)
      and if succeeds {
        was_loaded(old cellar, cellar, name, controller, schedule, at)
      }
  }

  claim if command is :remove(name) {
    succeeds == has_batch(old cellar, name)
      and if succeeds {
        result is :removed(controller) and was_removed(old cellar, cellar, name, controller)
      }
  }

  claim if command is :record(controller, reading, at) {
    succeeds == is_fresh(old cellar, controller, reading.sequence)
      and if succeeds {
        result is :recorded(receipt)
          and was_recorded(old cellar, cellar, controller, reading, at, receipt)
      }
  }

  claim if as_next(command) is some(next) {
    succeeds == can_end_step(old cellar, next.batch, next.step, next.at)
      and if succeeds {
        result is :step_ended(ended)
          and was_moved_on(old cellar, cellar, next.batch, next.at, ended)
      }
  }

  claim if command is :tick(at) { succeeds and cellar.now == max((old cellar).now, at) }

  // Whatever the command is, no batch is lost or set back, unless the brewer removes it by name.
  claim every controller, before in (old cellar).batches {
    command == :remove(before.name)
      or (cellar.batches.get(controller) is some(after)
        and is_no_further_back(before, (old cellar).now, after, cellar.now))
  }

  // Nor is any batch hurried. It leaves one step at most, never before its minimum time or while
  // gravity is moving, and only for its own controller's reading or when the brewer names it.
  claim every controller, before in (old cellar).batches {
    if cellar.batches.get(controller) is some(after) and steps_done(after) != steps_done(before) {
      steps_done(after) == steps_done(before) + 1
        and before.elapsed(cellar.now) >= before.step().minimum_time
        and last_three_agree(after)
        and (is_reading_from(command, controller) or as_next(command)?.batch == before.name)
    }
  }

  // A NEXT that names a step ends no other, wherever the batches have got to when it arrives.
  claim if as_next(command) is some(next) and next.step is some(named) {
    every controller, before in (old cellar).batches {
      cellar.batches.get(controller) is some(after)
        and (identical(after, before)
          or (steps_done(before), steps_done(after)) == (named - 1, named))
    }
  }

  // Only an accepted reading from its own controller moves a batch's target, or uses up ramp time,
  // except that a step which the brewer starts has a new ramp, from the same target.
  claim every controller, before in (old cellar).batches {
    if cellar.batches.get(controller) is some(after) and after.ramp != before.ramp {
      succeeds
        and (is_reading_from(command, controller)
          or (as_next(command)?.batch == before.name
            and after.step_index == before.step_index + 1
            and after.target() == before.target()))
    }
  }

  match command {
    :load(batch, controller, schedule, at) => {
      cellar.load(batch, controller, schedule, at) catch e { fail :refused(e) }
      :done
    }
    :remove(batch) => :removed(cellar.remove(batch) catch e { fail :refused(e) })
    :record(controller, reading, at) =>
      :recorded(cellar.record(controller, reading, at) catch e { fail :rejected(e) })
    :tick(at) => {
      cellar.tick(at)
      :done
    }
    :end_step(batch, at) | :end_named_step(batch, _, at) =>
      :step_ended(cellar.end_step(batch, command.named_step(), at) catch e { fail :refused(e) })
  }
}

fn look_up(cellar: Cellar, query: Query) -> Found {
  claim never panics

  match query {
    :now => :now(cellar.now)
    :status => :status(
      cellar.batches.map((controller, batch) => report.status_line(batch, controller, cellar.now))
    )
    :reading_count(batch) => :reading_count(cellar.reading_count(batch))
    :readings(batch) => :readings(cellar.readings(batch))
    :batch_on(controller) => :batch_on(cellar.batches.get(controller)?.name)
  }
}

// ## Restarts
// A restart reads the last snapshot, and gives the commands since then to `execute`, which uses no
// port. So it arrives at the same Cellar, as long as both read back as they were written.
// snapshot.stet proves that of its rows.

// Earlier builds saved a snapshot whole, and those are still read.
pub proof fn snapshot_reads_back(cellar: Cellar) {
  claim bytes.is_copy(bytes.try_decode<Cellar>(bytes.encode(cellar)), cellar)
}

pub proof fn command_reads_back(command: Command) {
  claim bytes.try_decode<Command>(bytes.encode(command)) == command
}

// ## Calls from other tasks

// A command is run and saved even if its caller is canceled, as at a shutdown. So the caller stays
// for the answer, which it has to log. The engine gives up by itself on a disk that's failing.
fn execute_to_the_end(command: Command) -> Answer {
  tasks.uncanceled(forever, () => state_machine.execute(Engine, command))
}

fn execute_for_brewer(command: Command) -> Answer {
  execute_to_the_end(command) catch Denial(denial) {
    :refused(refusal) = denial else panic("the brewer is only denied by a refusal")
    fail refusal
  }
}

pub fn load(batch: Name, controller: Name, schedule: Schedule, at: Uptime) {
  _ = execute_for_brewer(:load(batch, controller, schedule, at))
}

// Returns the batch's controller.
pub fn remove(batch: Name) -> Name {
  :removed(controller) = execute_for_brewer(:remove(batch)) else wrong_result()
  controller
}

pub fn end_step(batch: Name, step: StepNumber?, at: Uptime) -> StepEnd {
  :step_ended(ended) = execute_for_brewer(Command.next(batch, step, at)) else wrong_result()
  ended
}

pub fn record(controller: Name, reading: Reading, at: Uptime) -> Receipt {
  answer = execute_to_the_end(:record(controller, reading, at)) catch Denial(denial) {
    :rejected(rejection) = denial else panic("a reading is only denied by a rejection")
    fail rejection
  }

  :recorded(receipt) = answer else wrong_result()
  receipt
}

fn saved_time() -> Uptime {
  :now(now) = state_machine.look_up(Engine, :now) else wrong_result()
  now
}

// Returns a line for each batch.
pub fn status() -> List<Text> {
  :status(lines) = state_machine.look_up(Engine, :status) else wrong_result()
  lines
}

pub fn reading_count(batch: Name) -> Size {
  :reading_count(found) = state_machine.look_up(Engine, :reading_count(batch)) else wrong_result()
  found else fail Refusal.no_such_batch
}

pub fn readings(batch: Name) -> List<Entry> {
  :readings(found) = state_machine.look_up(Engine, :readings(batch)) else wrong_result()
  entries = found else fail Refusal.no_such_batch
  entries.into_list()
}

pub fn batch_on(controller: Name) -> Name? {
  :batch_on(name) = state_machine.look_up(Engine, :batch_on(controller)) else wrong_result()
  name
}

fn wrong_result() -> never { panic("each command and query has its own kind of result") }
