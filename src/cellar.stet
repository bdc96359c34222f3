// All that the server remembers.
// A panic in these rules would end the server, and every batch's control with it.
must not panic

import bytes { Bytes }
import ./batch { Batch, Entry, Progress, Reading, describes, is_new, took_reading }
import ./schedule { Schedule }
import ./units { Name, Sequence, Temperature, Uptime }

const max_batches = 64

pub type Cellar {
  pub readonly now: Uptime = 0s,  // The latest time that a command has carried.
  pub readonly batches: Map<Name, Batch> = Map(),  // By controller, so each has at most one.
  pub readonly last_accepted: Map<Name, Sequence> = Map(),  // By controller.
}
  claim every _, batch in @batches { batch.ramp.since <= @now }

  // No two batches have the same name.
  // allow(slow-guard): there are at most 64 of them.
  claim every controller, batch in @batches {
    every other_controller, other in @batches {
      if other.name == batch.name { other_controller == controller }
    }
  }

  // Time never goes back, and nor does a controller's last number, even when its batch is removed.
  claim every method { @now >= old @now }
  claim every method {
    every controller, before in old @last_accepted {
      @last_accepted.get(controller) is some(after) and after >= before
    }
  }

  // Only a removal loses a batch.
  claim every method except [remove] {
    every controller, _ in old @batches { @batches.has(controller) }
  }

  // Only a reading changes a batch, or a controller's last number.
  claim every method except [record] { identical(@last_accepted, old @last_accepted) }
  claim every method except [record] {
    every controller, before in old @batches {
      if @batches.get(controller) is some(after) { identical(after, before) }
    }
  }

pub Cellar is Bytes

// Why the brewer can't do something.
pub type Refusal = name_taken | controller_in_use | too_many_batches | no_such_batch

// Why a reading isn't accepted.
pub type Rejection = no_batch | stale(batch: Name, last_accepted: Sequence, target: Temperature)

// What came of a reading that was accepted.
pub data Receipt { batch: Name, target: Temperature, progress: Progress }

// ## The rules, for proofs

spec fn has_batch(cellar: Cellar, name: Name) -> Bool {
  any _, batch in cellar.batches { batch.name == name }
}

// Every controller but this one has the batch that it had before, or still has none.
spec fn leaves_others_alone(before: Cellar, after: Cellar, controller: Name) -> Bool {
  every other: Name {
    other == controller or identical(after.batches.get(other), before.batches.get(other))
  }
}

// Whether `rejection` tells the controller where it stands.
pub spec fn explains(rejection: Rejection, cellar: Cellar, controller: Name) -> Bool {
  match rejection {
    :no_batch => not cellar.batches.has(controller)
    :stale(name, last, target) => cellar.batches.get(controller) is some(batch)
      and name == batch.name
      and target == batch.ramp.target
      and last == cellar.last_accepted.get(controller)
  }
}

// ## Queries and commands

pub fn Cellar.new() -> Cellar { Cellar {} }

pub fn Cellar.controller_of(self, name: Name) -> Name? {
  for controller, batch in @batches {
    if batch.name == name { return controller }
  }

  none
}

pub fn Cellar.readings(self, name: Name) -> Deque<Entry>? {
  @batches[try @controller_of(name)].readings
}

// Commands from different tasks may arrive out of order, but time never goes back.
pub fn Cellar.tick(edit self, at: Uptime) {
  claim identical(self, Cellar { ..old self, now: max(old @now, at) })

  @now = max(@now, at)
}

pub fn Cellar.load(edit self, name: Name, controller: Name, schedule: Schedule, at: Uptime)
    fails Refusal {
  // A batch is loaded exactly when its name and its controller are free, and there's room.
  claim succeeds
    == (not has_batch(old self, name)
      and not old @batches.has(controller)
      and old @batches.size < 64)
  claim if fails { identical(self, old self) }
  claim if succeeds {
    @now == max(old @now, at)
      and is_new(@batches[controller], name, schedule, @now)
      and leaves_others_alone(old self, self, controller)
  }

  if @controller_of(name) is not none { fail :name_taken }
  if @batches.has(controller) { fail :controller_in_use }
  if @batches.size >= max_batches { fail :too_many_batches }
  @tick(at)
  @batches[controller] = Batch(name, schedule, @now)
}

// Returns the controller that's now free. Its last sequence number is kept, so that a late packet
// about this batch can't get into the next.
pub fn Cellar.remove(edit self, name: Name) -> Name fails Refusal {
  // The batch of that name goes, if there is one, and nothing else does.
  claim succeeds == has_batch(old self, name)
  claim if fails { identical(self, old self) }
  claim if succeeds {
    (old @batches)[result].name == name
      and not @batches.has(result)
      and leaves_others_alone(old self, self, result)
      and @now == old @now
  }

  controller = @controller_of(name) else fail :no_such_batch
  @batches.retain((key, _) => key != controller)
  controller
}

pub fn Cellar.check_reading(self, controller: Name, sequence: Sequence) fails Rejection {
  batch = @batches.get(controller) else fail :no_batch
  if @last_accepted.get(controller) is some(last) and sequence <= last {
    fail :stale(batch.name, last, batch.target())
  }
}

pub fn Cellar.record(edit self, controller: Name, reading: Reading, at: Uptime) -> Receipt
    fails Rejection {
  // A reading is accepted exactly when there's a batch for it and its number is above the last.
  claim succeeds
    == (old @batches.has(controller)
      and (old @last_accepted.get(controller) else -1) < reading.sequence)
  claim if fails rejection {
    identical(self, old self) and explains(rejection, self, controller)
  }

  claim if succeeds {
    @now == max(old @now, at)
      and @last_accepted.get(controller) == reading.sequence
      and took_reading((old @batches)[controller], @batches[controller], reading, @now)
      and result.batch == @batches[controller].name
      and result.target == @batches[controller].ramp.target
      and describes(result.progress, (old @batches)[controller], @batches[controller])
  }

  // No other controller's batch changes, and nor does its last number.
  claim leaves_others_alone(old self, self, controller)
  claim every other: Name {
    other == controller or @last_accepted.get(other) == (old @last_accepted).get(other)
  }

  @check_reading(controller, reading.sequence)
  @tick(at)
  @last_accepted[controller] = reading.sequence
  edit batch = @batches[controller]
  progress = batch.accept(reading, @now)
  Receipt { batch: batch.name, target: batch.target(), progress }
}
