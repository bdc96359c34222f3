// Runs a command on the Cellar.
import ../batch { Batch, last_three_agree, steps_done }
import ../cellar {
  Cellar, Receipt, Refusal, Rejection, StepEnd, can_end_step, can_load, explains, has_batch,
  is_fresh, was_loaded, was_moved_on, was_recorded, was_removed,
}
import ../units { Name, Uptime }
import ./commands { Command, as_next }

pub type Answer = done | removed(controller: Name) | recorded(Receipt) | step_ended(StepEnd)
pub type Denial = refused(Refusal) | rejected(Rejection) | nothing_to_time

// When memory is short, time still passes, and the brewer can still make room or end a step.
pub fn may_grow(command: Command) -> Bool { command is :load(_, _, _, _) | :record(_, _, _) }

// A command that fails here isn't logged, so stray readings and an idle server leave the disk
// alone.
pub fn precheck(cellar: Cellar, command: Command) fails Denial {
  claim never panics

  // It only turns away a reading that the Cellar would, or a tick with no batch to time.
  claim succeeds == match command {
    :record(controller, reading, _) => is_fresh(cellar, controller, reading.sequence)
    :tick(_) => cellar.batches.size > 0
    else => true
  }

  claim if command is :record(controller, _, _) and fails denial {
    denial is :rejected(rejection) and explains(rejection, cellar, controller)
  }

  match command {
    :record(controller, reading, _) => cellar.check_reading(controller, reading.sequence) catch e {
      fail :rejected(e)
    }
    :tick(_) => if cellar.batches.is_empty() { fail :nothing_to_time }
    else => {}
  }
}

pub fn execute(edit cellar: Cellar, command: Command) -> Answer fails Denial {
  claim never panics
  claim never uses Cellar.restore_last_accepted
  claim never uses Cellar.restore_batch
  claim never uses Cellar.restore_older_readings
  claim if fails { identical(cellar, old cellar) }

  // Each command is carried out if it's allowed, with its own arguments and time.
  claim if command is :load(name, controller, schedule, at) {
    succeeds == can_load(old cellar, name, controller)
      and if succeeds {
        was_loaded(old cellar, cellar, name, controller, schedule, at)
      }
  }

  claim if command is :remove(name) {
    succeeds == has_batch(old cellar, name)
      and if succeeds {
        result is :removed(controller) and was_removed(old cellar, cellar, name, controller)
      }
  }

  claim if command is :record(controller, reading, at) {
    succeeds == is_fresh(old cellar, controller, reading.sequence)
      and if succeeds {
        result is :recorded(receipt)
          and was_recorded(old cellar, cellar, controller, reading, at, receipt)
      }
  }

  claim if as_next(command) is some(next) {
    succeeds == can_end_step(old cellar, next.batch, next.step, next.at)
      and if succeeds {
        result is :step_ended(ended)
          and was_moved_on(old cellar, cellar, next.batch, next.at, ended)
      }
  }

  claim if command is :tick(at) { succeeds and cellar.now == max((old cellar).now, at) }

  // And whatever the command is, it does none of these harms.
  claim sets_no_batch_back(old cellar, cellar, command)
  claim hurries_no_batch(old cellar, cellar, command)
  claim ends_no_step_but_the_named(old cellar, cellar, command)
  claim moves_no_target_unasked(old cellar, cellar, command)

  match command {
    :load(batch, controller, schedule, at) => {
      cellar.load(batch, controller, schedule, at) catch e { fail :refused(e) }
      :done
    }
    :remove(batch) => :removed(cellar.remove(batch) catch e { fail :refused(e) })
    :record(controller, reading, at) =>
      :recorded(cellar.record(controller, reading, at) catch e { fail :rejected(e) })
    :tick(at) => {
      cellar.tick(at)
      :done
    }
    :end_step(batch, at) | :end_named_step(batch, _, at) =>
      :step_ended(cellar.end_step(batch, command.named_step(), at) catch e { fail :refused(e) })
  }
}

// ## The harms that no command may do, for proofs

// No batch is lost or set back, unless the brewer removes it by name.
spec fn sets_no_batch_back(earlier: Cellar, later: Cellar, command: Command) -> Bool {
  every controller, before in earlier.batches {
    command == :remove(before.name)
      or (later.batches.get(controller) is some(after)
        and is_no_further_back(before, earlier.now, after, later.now))
  }
}

spec fn is_no_further_back(before: Batch, then: Uptime, after: Batch, now: Uptime) -> Bool {
  after.name == before.name
    and after.schedule == before.schedule
    and after.readings.size >= before.readings.size
    and (after.is_finished or not before.is_finished)
    and after.step_index >= before.step_index
    and if after.step_index == before.step_index { after.elapsed(now) >= before.elapsed(then) }
}

// A batch leaves one step at most, never before its minimum time or while gravity is moving, and
// only for its own controller's reading or when the brewer names it.
spec fn hurries_no_batch(earlier: Cellar, later: Cellar, command: Command) -> Bool {
  every controller, before in earlier.batches {
    if later.batches.get(controller) is some(after) and steps_done(after) != steps_done(before) {
      steps_done(after) == steps_done(before) + 1
        and before.elapsed(later.now) >= before.step().minimum_time
        and last_three_agree(after)
        and (is_reading_from(command, controller) or as_next(command)?.batch == before.name)
    }
  }
}

// A NEXT that names a step ends no other, wherever the batches have got to when it arrives.
spec fn ends_no_step_but_the_named(earlier: Cellar, later: Cellar, command: Command) -> Bool {
  if as_next(command) is some(next) and next.step is some(named) {
    every controller, before in earlier.batches {
      later.batches.get(controller) is some(after)
        and (identical(after, before)
          or (steps_done(before), steps_done(after)) == (named - 1, named))
    }
  }
}

// Only a reading from its own controller moves a batch's target, or uses up ramp time, except that
// a step which the brewer starts has a new ramp, from the same target.
spec fn moves_no_target_unasked(earlier: Cellar, later: Cellar, command: Command) -> Bool {
  every controller, before in earlier.batches {
    if later.batches.get(controller) is some(after) and after.ramp != before.ramp {
      is_reading_from(command, controller)
        or (as_next(command)?.batch == before.name
          and after.step_index == before.step_index + 1
          and after.target() == before.target())
    }
  }
}

spec fn is_reading_from(command: Command, controller: Name) -> Bool {
  command is :record(sender, _, _) and sender == controller
}
