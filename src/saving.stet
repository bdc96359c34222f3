// Remembers whether readings are failing to be saved. That's only in memory, since it's needed when
// the disk doesn't work.

// It's set from when a reading gets RETRY, until one gets HOLD.
pub type FailureFlag { is_set: Bool = false }

pub shared port Saving = FailureFlag { note_retry, note_hold, is_failing }

pub fn FailureFlag.new() -> FailureFlag { FailureFlag {} }

pub fn FailureFlag.note_retry(edit self) { @is_set = true }

pub fn FailureFlag.note_hold(edit self) { @is_set = false }

pub fn FailureFlag.is_failing(self) -> Bool { @is_set }
