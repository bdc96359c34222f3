// Answers STATUS, and tells the brewer there when readings aren't being saved.
import server/state_machine
import ./engine

// This is only in memory, since it's needed when the disk doesn't work.
pub type Board {
  has_failed: Bool = false,      // Whether a reading has got RETRY, and none has got HOLD since.
  saved_lines: List<Text> = [],  // The latest that the engine has given.
}

pub shared port Saving = Board { note_retry, note_hold, is_failing, keep_lines, kept_lines }

pub fn Board.new() -> Board { Board {} }

pub fn Board.note_retry(edit self) { @has_failed = true }

pub fn Board.note_hold(edit self) { @has_failed = false }

fn Board.is_failing(self) -> Bool { @has_failed }

fn Board.keep_lines(edit self, take lines: List<Text>) { @saved_lines = lines }

fn Board.kept_lines(self) -> List<Text> { @saved_lines }

// Returns a line for each batch.
pub fn lines() -> List<Text> {
  refresh() catch e {
    if not Saving.is_failing() { fail e }
  }

  saved = Saving.kept_lines()
  if Saving.is_failing() { saved.map(line => "{line} saving=failed") } else { saved }
}

// The engine answers no query while it holds a change that the disk won't sync, which is when the
// brewer most needs an answer. So this fetches the lines after each change, until it's canceled.
pub fn follow_changes() {
  loop {
    end = state_machine.on_change().watch(watch => {
      refresh() catch _ {}  // The lines from before the failure are the ones to keep.
      watch.wait()
    })

    if end is not :woke { return }
  }
}

fn refresh() { Saving.keep_lines(engine.status()) }
