// All that the server remembers.
// A panic in these rules would end the server, and every batch's control with it.
must not panic

import bytes { Bytes }
import ./batch {
  Batch, Entry, Progress, Reading, Wait, describes, ended_step, is_new, may_end_step, took_reading,
}
import ./schedule { Schedule }
import ./units { Name, Sequence, StepNumber, Temperature, Uptime }

const max_batches = 64

pub type Cellar {
  pub readonly now: Uptime = 0s,  // The latest time that a command has carried.
  pub readonly batches: Map<Name, Batch> = Map(),  // By controller, so each has at most one.
  pub readonly last_accepted: Map<Name, Sequence> = Map(),  // By controller.
}
  claim every _, batch in @batches { batch.ramp.since <= @now }

  // No two batches have the same name.
  // allow(slow-guard): there are at most 64 of them.
  claim every controller, batch in @batches {
    every other_controller, other in @batches {
      if other.name == batch.name { other_controller == controller }
    }
  }

  // Time never goes back, and nor does a controller's last number, even when its batch is removed.
  claim every method { @now >= old @now }
  claim every method {
    every controller, before in old @last_accepted {
      @last_accepted.get(controller) is some(after) and after >= before
    }
  }

  // Only a removal loses a batch.
  claim every method except [remove] {
    every controller, _ in old @batches { @batches.has(controller) }
  }

  // Once a snapshot is restored, only a reading changes a controller's last number.
  claim every method except [record, restore_last_accepted] {
    identical(@last_accepted, old @last_accepted)
  }

  // And only a reading, or the brewer's ending of its step, changes a batch.
  claim every method except [record, end_step, restore_older_readings] {
    every controller, before in old @batches {
      if @batches.get(controller) is some(after) { identical(after, before) }
    }
  }

pub Cellar is Bytes

// Why the brewer can't do something.
pub type Refusal =
  | name_taken
  | controller_in_use
  | too_many_batches
  | no_such_batch
  | finished
  | wrong_step
  | waiting_for_time
  | waiting_for_readings
  | waiting_for_gravity

// Why a reading isn't accepted.
pub type Rejection = no_batch | stale(batch: Name, last_accepted: Sequence, target: Temperature)

// What came of a reading that was accepted.
pub data Receipt { batch: Name, target: Temperature, progress: Progress }

// What came of a step that the brewer ended.
pub data StepEnd { controller: Name, progress: Progress }

// ## The rules, for proofs

pub spec fn has_batch(cellar: Cellar, name: Name) -> Bool {
  any _, batch in cellar.batches { batch.name == name }
}

// Every controller but this one has the same batch and last number as before, or still has none.
spec fn leaves_others_alone(before: Cellar, after: Cellar, controller: Name) -> Bool {
  every other: Name {
    other == controller
      or (identical(after.batches.get(other), before.batches.get(other))
        and after.last_accepted.get(other) == before.last_accepted.get(other))
  }
}

// A batch is loaded exactly when its name and its controller are free, and there's room.
pub spec fn can_load(cellar: Cellar, name: Name, controller: Name) -> Bool {
  not has_batch(cellar, name) and not cellar.batches.has(controller) and cellar.batches.size < 64
}

pub spec fn was_loaded(
  before: Cellar,
  after: Cellar,
  name: Name,
  controller: Name,
  schedule: Schedule,
  at: Uptime,
) -> Bool {
  after.now == max(before.now, at)
    and after.batches.get(controller) is some(batch)
    and is_new(batch, name, schedule, after.now)
    and leaves_others_alone(before, after, controller)
}

// The batch of that name goes, and nothing else does.
pub spec fn was_removed(before: Cellar, after: Cellar, name: Name, controller: Name) -> Bool {
  after.now == before.now
    and before.batches.get(controller)?.name == name
    and not after.batches.has(controller)
    and leaves_others_alone(before, after, controller)
}

pub spec fn can_end_step(cellar: Cellar, name: Name, step: StepNumber?, at: Uptime) -> Bool {
  any _, batch in cellar.batches {
    batch.name == name
      and (step is none or step == batch.step_index + 1)
      and may_end_step(batch, max(cellar.now, at))
  }
}

// The batch of that name moves on by one step, and no other changes.
pub spec fn was_moved_on(
  before: Cellar,
  after: Cellar,
  name: Name,
  at: Uptime,
  ended: StepEnd,
) -> Bool {
  after.now == max(before.now, at)
    and after.last_accepted == before.last_accepted
    and before.batches.get(ended.controller) is some(earlier)
    and after.batches.get(ended.controller) is some(batch)
    and earlier.name == name
    and ended_step(earlier, batch, after.now)
    and describes(ended.progress, earlier, batch)
    and leaves_others_alone(before, after, ended.controller)
}

// A reading is accepted exactly when there's a batch for it and its number is above the last.
pub spec fn is_fresh(cellar: Cellar, controller: Name, sequence: Sequence) -> Bool {
  cellar.batches.has(controller) and (cellar.last_accepted.get(controller) else -1) < sequence
}

pub spec fn was_recorded(
  before: Cellar,
  after: Cellar,
  controller: Name,
  reading: Reading,
  at: Uptime,
  receipt: Receipt,
) -> Bool {
  after.now == max(before.now, at)
    and after.last_accepted.get(controller) == reading.sequence
    and before.batches.get(controller) is some(earlier)
    and after.batches.get(controller) is some(batch)
    and took_reading(earlier, batch, reading, after.now)
    and receipt.batch == batch.name
    and receipt.target == batch.ramp.target
    and describes(receipt.progress, earlier, batch)
    and leaves_others_alone(before, after, controller)
}

// Whether `rejection` tells the controller where it stands.
pub spec fn explains(rejection: Rejection, cellar: Cellar, controller: Name) -> Bool {
  match rejection {
    :no_batch => not cellar.batches.has(controller)
    :stale(name, last, target) => cellar.batches.get(controller) is some(batch)
      and name == batch.name
      and target == batch.ramp.target
      and last == cellar.last_accepted.get(controller)
  }
}

// ## Queries and commands

pub fn Cellar.new() -> Cellar { Cellar {} }

pub fn Cellar.controller_of(self, name: Name) -> Name? {
  for controller, batch in @batches {
    if batch.name == name { return controller }
  }

  none
}

pub fn Cellar.reading_count(self, name: Name) -> Size? {
  @batches[try @controller_of(name)].readings.size
}

pub fn Cellar.readings(self, name: Name) -> Deque<Entry>? {
  @batches[try @controller_of(name)].readings
}

// Commands from different tasks may arrive out of order, but time never goes back.
pub fn Cellar.tick(edit self, at: Uptime) {
  claim identical(self, Cellar { ..old self, now: max(old @now, at) })

  @now = max(@now, at)
}

pub fn Cellar.load(edit self, name: Name, controller: Name, schedule: Schedule, at: Uptime)
    fails Refusal {
  claim succeeds == can_load(old self, name, controller)
  claim if fails { identical(self, old self) }
  claim if succeeds { was_loaded(old self, self, name, controller, schedule, at) }

  if @controller_of(name) is not none { fail :name_taken }
  if @batches.has(controller) { fail :controller_in_use }
  if @batches.size >= max_batches { fail :too_many_batches }
  @tick(at)
  @batches[controller] = Batch(name, schedule, @now)
}

// Returns the controller that's now free. Its last sequence number is kept, so that a copy of one
// of this batch's readings can't get into the next.
pub fn Cellar.remove(edit self, name: Name) -> Name fails Refusal {
  claim succeeds == has_batch(old self, name)
  claim if fails { identical(self, old self) }
  claim if succeeds { was_removed(old self, self, name, result) }

  controller = @controller_of(name) else fail :no_such_batch
  @batches.retain((key, _) => key != controller)
  controller
}

// Ends the batch's current step. If `step` is given, it has to be that one.
pub fn Cellar.end_step(edit self, name: Name, step: StepNumber?, at: Uptime) -> StepEnd
    fails Refusal {
  claim succeeds == can_end_step(old self, name, step, at)
  claim if fails { identical(self, old self) }
  claim if succeeds { was_moved_on(old self, self, name, at, result) }

  controller = @controller_of(name) else fail :no_such_batch
  batch = @batches[controller]
  is_at_step = step is none or step == batch.step_number()
  wait = batch.waiting_for(max(@now, at))  // A refusal mustn't move the clock.
  if refusal_to_end_step(wait, is_at_step) is some(refusal) { fail refusal }
  @tick(at)
  StepEnd { controller, progress: @batches[controller].end_step(@now) }
}

// The first row that matches wins. `finished` comes first because no other step number would help.
// `wrong_step` comes next because the rest are about a step that the brewer didn't mean.
table refusal_to_end_step(wait: Wait, is_at_step: Bool) -> Refusal? {
  :finished                              | _     => :finished
  _                                      | false => :wrong_step
  :time                                  | true  => :waiting_for_time
  :readings                              | true  => :waiting_for_readings
  :gravity                               | true  => :waiting_for_gravity
  :below or :steady or :rest or :nothing | true  => none
}

pub fn Cellar.check_reading(self, controller: Name, sequence: Sequence) fails Rejection {
  batch = @batches.get(controller) else fail :no_batch
  if @last_accepted.get(controller) is some(last) and sequence <= last {
    fail :stale(batch.name, last, batch.target())
  }
}

pub fn Cellar.record(edit self, controller: Name, reading: Reading, at: Uptime) -> Receipt
    fails Rejection {
  claim succeeds == is_fresh(old self, controller, reading.sequence)
  claim if fails rejection {
    identical(self, old self) and explains(rejection, self, controller)
  }

  claim if succeeds {
    was_recorded(old self, self, controller, reading, at, result)
  }

  @check_reading(controller, reading.sequence)
  @tick(at)
  @last_accepted[controller] = reading.sequence
  edit batch = @batches[controller]
  progress = batch.accept(reading, @now)
  Receipt { batch: batch.name, target: batch.target(), progress }
}

// ## For snapshot.stet
// Only this module can write a Cellar's fields, so a snapshot's rows are put back through these.
// Each returns false if what it's given doesn't fit what's there already.

pub fn Cellar.restore_last_accepted(edit self, controller: Name, sequence: Sequence) -> Bool {
  if @last_accepted.has(controller) { return false }
  @last_accepted[controller] = sequence
  true
}

pub fn Cellar.restore_batch(edit self, controller: Name, batch: Batch) -> Bool {
  if @batches.has(controller) or @controller_of(batch.name) is not none { return false }
  if batch.ramp.since > @now { return false }
  @batches[controller] = batch
  true
}

pub fn Cellar.restore_older_readings(edit self, controller: Name, entries: [Entry]) -> Bool {
  edit batch = @batches.get(controller) else return false
  batch.put_back(entries)
  true
}
