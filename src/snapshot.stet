// Saves the Cellar as small rows, so that a snapshot needs little memory beyond the Cellar's own.
import bytes { Bytes }
import server/state_machine
import ./batch { Batch, Entry, same_apart_from_readings }
import ./cellar { Cellar, has_batch }
import ./units { Name, Sequence, Uptime }

// That's some 20 KB.
const readings_per_row = 1_000

// A part of a Cellar. A batch's row has only its latest readings, and the others follow it.
pub type Row =
  | now(Uptime)
  | last_accepted(controller: Name, sequence: Sequence)
  | batch(controller: Name, batch: Batch)
  | older_readings(controller: Name, entries: List<Entry>)

pub Row is Bytes

pub data State { cellar: Cellar }

pub fn State.new() -> State { State { cellar: Cellar.new() } }

pub State is state_machine.InRows {
  Row = Row

  fn each_row(self, save: fn(take Row)) { save_cellar(@cellar, save) }

  fn restore(edit self, row: Row) { take_row(edit @cellar, row) }

  // Earlier builds saved the Cellar whole, and not in rows.
  fn restore_whole(edit self, saved: [u8]) -> Bool {
    @cellar = bytes.try_decode<Cellar>(saved) else return false
    true
  }
}

fn take_row(edit cellar: Cellar, row: Row) {
  if not try_row(edit cellar, row) { panic("a snapshot's row doesn't fit those before it") }
}

// Returns false if the row doesn't fit those before it. It's inline for the proofs below to see
// into.
inline fn try_row(edit cellar: Cellar, row: Row) -> Bool {
  claim never panics

  match row {
    :now(now) => {
      cellar.tick(now)
      true
    }
    :last_accepted(controller, sequence) => cellar.restore_last_accepted(controller, sequence)
    :batch(controller, batch) => cellar.restore_batch(controller, batch)
    :older_readings(controller, entries) => cellar.restore_older_readings(controller, entries)
  }
}

fn save_cellar(cellar: Cellar, save: fn(take Row)) {
  save(:now(cellar.now))
  for controller, sequence in cellar.last_accepted { save(:last_accepted(controller, sequence)) }

  for controller, batch in cellar.batches { save_batch(controller, batch, save) }
}

// The latest readings come first, since a batch isn't valid without those that it compares.
fn save_batch(controller: Name, batch: Batch, save: fn(take Row)) {
  var end = max(batch.readings.size - readings_per_row, 0)
  save(:batch(controller, batch.without_oldest(end)))
  while end > 0 {
    start = max(end - readings_per_row, 0)
    save(:older_readings(controller, batch.readings_between(start, end)))
    end = start
  }
}

// ## Why a snapshot gives back the same Cellar
// The server calls nothing from here on. It's all here to be proved, so don't remove it as unused.

pub proof fn row_reads_back(row: Row) {
  claim bytes.is_copy(bytes.try_decode<Row>(bytes.encode(row)), row)
}

// This is about the snapshots of earlier builds, which `restore_whole` reads.
pub proof fn whole_snapshot_reads_back(cellar: Cellar) {
  claim bytes.is_copy(bytes.try_decode<Cellar>(bytes.encode(cellar)), cellar)
}

// Saves and restores a Cellar with the real code, only so that this can be claimed of it: every row
// is taken, and they give the same entries in the same order, since `rebuilt` does.
pub fn restored_from_rows(saved: Cellar) -> Cellar {
  claim same as rebuilt

  var restored = Cellar.new()
  State { cellar: saved }.each_row(row => take_row(edit restored, row))
  restored
}

spec fn is_same(a: Cellar, b: Cellar) -> Bool {
  a == b
    and a.batches.keys() == b.batches.keys()
    and a.last_accepted.keys() == b.last_accepted.keys()
}

// A closure's invariant can't say where its caller's loops have got to. So these two functions
// repeat the loops of save_cellar and save_batch, and `same as` ties them to the real ones.
fn rebuilt(saved: Cellar) -> Cellar {
  claim never panics
  claim terminates
  claim is_same(result, saved)

  var restored = Cellar.new()
  take_row(edit restored, :now(saved.now))
  for controller, sequence in saved.last_accepted {
    invariant restored.now == saved.now and restored.batches.size == 0
    invariant restored.last_accepted.keys() + _rest.keys() == saved.last_accepted.keys()
    invariant every key: Name {
      restored.last_accepted.get(key)
        == if _rest.has(key) { none } else { saved.last_accepted.get(key) }
    }

    take_row(edit restored, :last_accepted(controller, sequence))
  }

  spec numbers = restored.last_accepted
  for controller, whole in saved.batches {
    invariant restored.now == saved.now and identical(restored.last_accepted, numbers)
    invariant restored.batches.keys() + _rest.keys() == saved.batches.keys()
    invariant every key: Name {
      restored.batches.get(key) == if _rest.has(key) { none } else { saved.batches.get(key) }
    }

    rebuild_batch(edit restored, controller, whole)
  }

  restored
}

spec fn has_one_more(before: Cellar, after: Cellar, controller: Name) -> Bool {
  after.now == before.now
    and identical(after.last_accepted, before.last_accepted)
    and after.batches.keys() == before.batches.keys() + [controller]
    and every other: Name {
      other == controller or identical(after.batches.get(other), before.batches.get(other))
    }
}

fn rebuild_batch(edit restored: Cellar, controller: Name, whole: Batch) {
  proved require not restored.batches.has(controller), not has_batch(restored, whole.name)
  proved require whole.ramp.since <= restored.now
  claim never panics
  claim terminates
  claim has_one_more(old restored, restored, controller)
    and restored.batches.get(controller) == whole

  var end = max(whole.readings.size - readings_per_row, 0)
  take_row(edit restored, :batch(controller, whole.without_oldest(end)))
  while end > 0 {
    invariant 0 <= end <= whole.readings.size and has_one_more(old restored, restored, controller)
    invariant restored.batches.get(controller) is some(part)
      and same_apart_from_readings(part, whole)
      and part.readings.items() == whole.readings.items()[end..]

    start = max(end - readings_per_row, 0)
    take_row(edit restored, :older_readings(controller, whole.readings_between(start, end)))
    end = start
  }
}
