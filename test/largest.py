"""Helpers that give the built server the largest batches that its limits allow."""
import os
import time

from built import KEPT, SENT, ask, fill, saved_sequences

# How many batches get more readings than a batch keeps. All 64 take minutes.
FULL_BATCHES = int(os.environ.get("FULL_BATCHES", "1"))


def load_longest_schedules():
    """Loads 64 batches, each with the longest line allowed. Those that won't be filled can ramp."""
    for n in range(64):
        goal = 18 if n < FULL_BATCHES else 99
        line = f"LOAD ale-{n} fv{n} 0.001 18 s,18,0s,1" + f" s,{goal},1d,9" * 405
        assert ask(line.ljust(4_096)) == ["OK"]


def fill_first_batches():
    """Returns the numbers of the readings that ale-0 should have."""
    began = time.monotonic()
    held, _ = fill("fv0")
    for n in range(1, FULL_BATCHES):
        fill(f"fv{n}")
    print(f"{FULL_BATCHES * SENT} readings took {time.monotonic() - began:.1f} s")
    return held[-KEPT:]


def check_first_batch(sequences):
    status = ask("STATUS")
    assert status[0] == "OK 64" and status[1].split()[2] == "step=2/406", status[:2]
    assert ask("READINGS ale-0")[0] == f"OK {KEPT}" and saved_sequences("ale-0") == sequences


def fill_with_conditions():
    """Replaces ale-1 with a full lager, whose conditions and tolerance cost the most to follow."""
    assert ask("REMOVE ale-1") == ["OK"]
    assert ask("LOAD lager wide 0.7 18 s,18,0s,1,below=1.05,steady=1d,rest=1d") == ["OK"]
    began = time.monotonic()
    fill("wide")
    print(f"{SENT} readings with conditions took {time.monotonic() - began:.1f} s")

    # Every reading is steady and at the goal, so both times run from the first to the last.
    fields = dict(field.split("=") for field in ask("STATUS")[-1].split()[1:])
    assert fields["state"] == "waiting_for_steady" and fields["readings"] == str(KEPT), fields
    assert fields["steady"] == fields["rest"], fields
