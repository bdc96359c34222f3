// The commands that change the Cellar, as they're saved. execution.stet runs them.
import bytes { Bytes }
import ../batch { Reading }
import ../schedule { Schedule }
import ../units { Name, StepNumber, Uptime }

// Each command carries its time, so that running it again has the same result.
//
// Careful: data folders hold these, by each case's name and the position of its values. So a case
// can't be renamed, dropped or given another value. That's why NEXT is saved in two shapes:
// `end_step` came first, and has no room for a step. Merging them would break saved folders.
pub type Command =
  | load(batch: Name, controller: Name, schedule: Schedule, at: Uptime)
  | remove(batch: Name)
  | record(controller: Name, reading: Reading, at: Uptime)
  | tick(at: Uptime)
  | end_step(batch: Name, at: Uptime)
  | end_named_step(batch: Name, step: StepNumber, at: Uptime)

pub Command is Bytes

// A restart reads the last snapshot, and gives the commands since then to `execute`, which uses no
// port. So it arrives at the same Cellar, as long as both read back as they were written.
// snapshot.stet proves that of snapshots.
pub proof fn command_reads_back(command: Command) {
  claim bytes.try_decode<Command>(bytes.encode(command)) == command
}

// ## NEXT's two shapes

// A NEXT, whichever shape it's saved in.
pub data Next { batch: Name, step: StepNumber?, at: Uptime }

pub spec fn as_next(command: Command) -> Next? {
  match command {
    :end_step(batch, at) => Next { batch, step: none, at }
    :end_named_step(batch, step, at) => Next { batch, step, at }
    else => none
  }
}

pub fn Command.next(batch: Name, step: StepNumber?, at: Uptime) -> Command {
  claim as_next(result) == Next { batch, step, at }

  if step is some(number) { :end_named_step(batch, number, at) } else { :end_step(batch, at) }
}

pub fn Command.named_step(self) -> StepNumber? {
  if self is :end_named_step(_, step, _) { step } else { none }
}
