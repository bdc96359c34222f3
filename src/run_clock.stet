// The clock that schedules run on. It counts how long the server has been running, over all of its
// starts. So it stands still in a power cut, and a wrong date after one doesn't affect it.
import ./units { Uptime }

pub type RunClock { saved: Uptime, started: MonotonicTime }

// Carries on from the last time that was saved.
pub fn resume(saved: Uptime) -> RunClock { RunClock { saved, started: Clock.monotonic() } }

pub fn RunClock.now(self) -> Uptime { @saved + (Clock.monotonic() - @started) }
