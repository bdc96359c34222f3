#!/usr/bin/env python3
"""The largest batches have the same STATUS, times included, after a kill and after a shutdown."""
import signal
import time

from built import ask, running, send
from largest import (
    FULL_BATCHES, check_first_batch, fill_first_batches, fill_with_conditions, load_longest_schedules,
)


def start_ramp(name):
    """Ends the batch's first step, and leaves its target partway to the next one's."""
    for sequence in range(4):
        time.sleep(0.4)
        reply = send(f"READING {name} {sequence} 18 1.01").split()
    assert reply[:2] == ["HOLD", "3"] and 18 < float(reply[2]) < 99, reply


def status_after_tick():
    """The clock is saved every ten seconds, so the status that this returns stands for that long."""
    before = ask("STATUS")
    for _ in range(600):
        time.sleep(0.1)
        if (status := ask("STATUS")) != before:
            return status
    raise AssertionError("the clock stands still")


def check_same(status, readings):
    after = ask("STATUS")
    assert after == status, [pair for pair in zip(status, after) if pair[0] != pair[1]]
    assert ask("READINGS ale-0") == readings


with running(stop=signal.SIGKILL):
    load_longest_schedules()
    if FULL_BATCHES < 64:
        start_ramp("fv63")
    check_first_batch(fill_first_batches())
    assert ask("STATUS")[64].split()[2] == "step=2/406"
    readings = ask("READINGS ale-0")
    fill_with_conditions()
    status = status_after_tick()

# After a kill, the log is run again.
with running():
    check_same(status, readings)
    status = status_after_tick()

# After SIGTERM, everything comes from the snapshot.
with running():
    check_same(status, readings)
