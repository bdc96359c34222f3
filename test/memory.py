#!/usr/bin/env python3
"""Gives the server too little memory, and fills it until it refuses readings.

However little it has, it has to go on answering, and a shutdown has to save all that it accepted in
a snapshot, which is what another build needs. MEMORY lists the limits to try.
"""
import concurrent.futures
import os
import re

from built import KEPT, SENT, ask, fill, log, running, saved_sequences, send, without_times


def fill_until_refused():
    """Returns the numbers of the readings that each batch should have."""
    kept = {}
    for n in range(64):
        if (reply := ask(f"LOAD ale-{n} fv{n} 0.001 18 p,18,1d,1")) != ["OK"]:
            assert reply == ["ERR try_later"]
            break
        held, was_refused = fill(f"fv{n}", may_be_refused=True)
        kept[f"ale-{n}"] = held[-KEPT:]
        if was_refused:
            break
    return kept


def check_next_reading(kept):
    """The burst's own memory has been freed, so there may be room for one more."""
    n = len(kept) - 1
    reply = send(f"READING fv{n} {SENT} 18.0625 1.05")
    if reply == f"HOLD {SENT} 18":
        kept[f"ale-{n}"] = (kept[f"ale-{n}"] + [SENT])[-KEPT:]
    else:
        assert reply == f"RETRY {SENT}"
    marked = sum(line.endswith(" saving=failed") for line in ask("STATUS"))
    assert marked == (len(kept) if reply.startswith("RETRY") else 0)


def ask_for_readings(count):
    """It's turned away if there's no memory for the reply, but never cut off."""
    reply = ask("READINGS ale-0")
    assert reply == ["ERR try_later"] or (reply[0], len(reply)) == (f"OK {count}", count + 1), reply[0]


def check_last_snapshot():
    """The engine says so in the log if it couldn't save one, though the exit code is still 0."""
    assert not re.search("^state_machine: .*snapshot", log(), re.MULTILINE), log()[-2000:]


for memory in os.environ.get("MEMORY", "24M 48M").split():
    with running(memory, STET_MEMORY=memory):
        kept = fill_until_refused()
        with concurrent.futures.ThreadPoolExecutor(8) as pool:
            list(pool.map(ask_for_readings, [len(kept["ale-0"])] * 8))
        check_next_reading(kept)
        status = [line.removesuffix(" saving=failed") for line in ask("STATUS")]
    check_last_snapshot()

    with running(memory, STET_MEMORY=memory):
        assert without_times(ask("STATUS")) == without_times(status)
    check_last_snapshot()

    with running(memory):
        for batch, sequences in kept.items():
            assert saved_sequences(batch) == sequences
    print(f"{memory} held {sum(map(len, kept.values()))} readings")
