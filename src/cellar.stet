// All that the server remembers.
// A panic in these rules would end the server, and every batch's control with it.
must not panic

import bytes { Bytes }
import ./batch { Batch, Entry, Progress, Reading, took_reading }
import ./schedule { Schedule }
import ./units { Name, Sequence, Temperature, Uptime }

const max_batches = 64

pub type Cellar {
  pub readonly now: Uptime = 0s,  // The latest time that a command has carried.
  pub readonly batches: Map<Name, Batch> = Map(),  // By controller, so each has at most one.
  pub readonly last_accepted: Map<Name, Sequence> = Map(),  // By controller.
}
  claim every _, batch in @batches { batch.ramp.since <= @now }

  // Time never goes back, and nor does a controller's last number, even when its batch is removed.
  claim every method { @now >= old @now }
  claim every method {
    every controller, before in old @last_accepted {
      @last_accepted.get(controller) is some(after) and after >= before
    }
  }

  // Only a reading changes a batch.
  claim every method except [record] {
    every controller, before in old @batches {
      if @batches.get(controller) is some(after) { identical(after, before) }
    }
  }

pub Cellar is Bytes

// Why the brewer can't do something.
pub type Refusal = name_taken | controller_in_use | too_many_batches | no_such_batch

// Why a reading isn't accepted.
pub type Rejection = no_batch | stale(batch: Name, last_accepted: Sequence, target: Temperature)

// What came of a reading that was accepted.
pub data Receipt { batch: Name, target: Temperature, progress: Progress }

pub fn Cellar.new() -> Cellar { Cellar {} }

pub fn Cellar.controller_of(self, name: Name) -> Name? {
  for controller, batch in @batches {
    if batch.name == name { return controller }
  }

  none
}

pub fn Cellar.readings(self, name: Name) -> Deque<Entry>? {
  @batches[try @controller_of(name)].readings
}

// Commands from different tasks may arrive out of order, but time never goes back.
pub fn Cellar.tick(edit self, at: Uptime) { @now = max(@now, at) }

pub fn Cellar.load(edit self, name: Name, controller: Name, schedule: Schedule, at: Uptime)
    fails Refusal {
  if @controller_of(name) is not none { fail :name_taken }
  if @batches.has(controller) { fail :controller_in_use }
  if @batches.size >= max_batches { fail :too_many_batches }
  @tick(at)
  @batches[controller] = Batch(name, schedule, @now)
}

// Returns the controller that's now free. Its last sequence number is kept, so that a late packet
// about this batch can't get into the next.
pub fn Cellar.remove(edit self, name: Name) -> Name fails Refusal {
  controller = @controller_of(name) else fail :no_such_batch
  @batches.retain((key, _) => key != controller)
  controller
}

pub fn Cellar.check_reading(self, controller: Name, sequence: Sequence) fails Rejection {
  batch = @batches.get(controller) else fail :no_batch
  if @last_accepted.get(controller) is some(last) and sequence <= last {
    fail :stale(batch.name, last, batch.target())
  }
}

pub fn Cellar.record(edit self, controller: Name, reading: Reading, at: Uptime) -> Receipt
    fails Rejection {
  // A reading is accepted exactly when there's a batch for it and its number is above the last.
  claim succeeds
    == (old @batches.has(controller)
      and (old @last_accepted.get(controller) else -1) < reading.sequence)
  claim if fails { identical(self, old self) }
  claim if succeeds {
    @now == max(old @now, at)
      and @last_accepted.get(controller) == reading.sequence
      and took_reading((old @batches)[controller], @batches[controller], reading, @now)
      and result.target == @batches[controller].ramp.target
  }

  claim every other: Name {
    other == controller or identical(@batches.get(other), (old @batches).get(other))
  }

  @check_reading(controller, reading.sequence)
  @tick(at)
  @last_accepted[controller] = reading.sequence
  edit batch = @batches[controller]
  progress = batch.accept(reading, @now)
  Receipt { batch: batch.name, target: batch.target(), progress }
}
