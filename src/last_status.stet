// Keeps a copy of the last lines that the engine gave for STATUS. The engine answers no query while
// it holds a change that the disk won't sync, which is when the brewer most needs an answer.
import server/state_machine
import ./engine

pub type StatusCopy { kept: List<Text> = [] }

pub shared port LastStatus = StatusCopy { keep, lines }

pub fn StatusCopy.new() -> StatusCopy { StatusCopy {} }

fn StatusCopy.keep(edit self, take lines: List<Text>) { @kept = lines }

pub fn StatusCopy.lines(self) -> List<Text> { @kept }

// Returns the engine's lines, and keeps a copy.
pub fn fetch() -> List<Text> {
  lines = engine.status_lines()
  LastStatus.keep(lines)
  lines
}

// Keeps the lines after each change, until it's canceled.
pub fn follow_changes() {
  loop {
    end = state_machine.on_change().watch(watch => {
      // If this fails, the lines from before the failure are the ones to keep.
      LastStatus.keep(engine.status_lines()) catch _ {}
      watch.wait()
    })

    if end is not :woke { return }
  }
}
