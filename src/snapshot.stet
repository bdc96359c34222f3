// Saves the Cellar as small rows, so that a snapshot needs little memory beyond the Cellar's own.
import bytes
import server/state_machine
import ./batch { Batch }
import ./cellar { Cellar, Row }
import ./units { Name }

// That's some 20 KB.
const readings_per_row = 1_000

pub data State { cellar: Cellar }

pub fn State.new() -> State { State { cellar: Cellar.new() } }

pub State is state_machine.InRows {
  Row = Row

  fn each_row(self, save: fn(take Row)) { save_cellar(@cellar, save) }

  fn restore(edit self, row: Row) {
    if not @cellar.restore(row) { panic("a snapshot's row doesn't fit those before it") }
  }

  // Earlier builds saved the Cellar whole.
  fn restore_whole(edit self, saved: [u8]) -> Bool {
    @cellar = bytes.try_decode<Cellar>(saved) else return false
    true
  }
}

fn save_cellar(cellar: Cellar, save: fn(take Row)) {
  save(:now(cellar.now))
  for controller, sequence in cellar.last_accepted { save(:last_accepted(controller, sequence)) }

  for controller, batch in cellar.batches { save_batch(controller, batch, save) }
}

// The latest readings come first, since a batch isn't valid without those that it compares.
fn save_batch(controller: Name, batch: Batch, save: fn(take Row)) {
  var end = max(batch.readings.size - readings_per_row, 0)
  save(:batch(controller, batch.without_oldest(end)))
  while end > 0 {
    start = max(end - readings_per_row, 0)
    save(:older_readings(controller, batch.readings_between(start, end)))
    end = start
  }
}
