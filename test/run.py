#!/usr/bin/env python3
"""Runs the built server on real sockets: fills it, floods it, and restarts it both ways.

All 64 batches are loaded, each with the longest line allowed. FULL_BATCHES says how many of them
get more readings than a batch keeps. It's 1 by default, since 64 takes minutes. The last batch is
restarted in the middle of a ramp, unless it's one of those. One batch then gives way to one that
has every condition and the widest tolerance, which costs the most to follow, and that's filled too.
At the end the brewer finishes it with NEXT.
"""
import os
import signal
import time

from built import KEPT, SENT, ask, controller, fill, log, running, saved_sequences, send

FULL_BATCHES = int(os.environ.get("FULL_BATCHES", "1"))


def fill_with_conditions():
    assert ask("REMOVE ale-1") == ["OK"]
    assert ask("LOAD lager wide 0.7 18 s,18,0s,1,below=1.05,steady=1d,rest=1d") == ["OK"]
    began = time.monotonic()
    fill("wide")
    print(f"{SENT} readings with conditions took {time.monotonic() - began:.1f} s")

    # Every reading is steady and at the goal, so both times run from the first to the last.
    fields = dict(field.split("=") for field in ask("STATUS")[-1].split()[1:])
    assert fields["state"] == "waiting_for_steady" and fields["readings"] == str(KEPT), fields
    assert fields["steady"] == fields["rest"], fields


def flood():
    """The flood overflows the socket's buffer, so a controller may have to try again after it."""
    with controller() as udp:
        for n in range(50_000):
            udp.send(f"READING stranger-{n} 1 18 1.05".encode() if n % 2 else b"\xff" * 1_400)
    for _ in range(30):
        try:
            assert send("READING fv0 0 18 1.05", timeout=1) == f"STALE 0 18 {SENT - 1}"
            return
        except TimeoutError:
            pass
    raise AssertionError("no reply after the flood")


def start_ramp(name):
    """Ends the batch's first step, and leaves its target partway to the next one's."""
    for sequence in range(4):
        time.sleep(0.4)
        reply = send(f"READING {name} {sequence} 18 1.01").split()
    assert reply[:2] == ["HOLD", "3"] and 18 < float(reply[2]) < 99, reply


def status_after_tick():
    """The clock is saved every ten seconds, so the status that this returns stands for that long."""
    before = ask("STATUS")
    for _ in range(600):
        time.sleep(0.1)
        if (status := ask("STATUS")) != before:
            return status
    raise AssertionError("the clock stands still")


def check_same(status, readings):
    after = ask("STATUS")
    assert after == status, [pair for pair in zip(status, after) if pair[0] != pair[1]]
    assert ask("READINGS ale-0") == readings


with running(stop=signal.SIGKILL):
    for n in range(64):
        goal = 18 if n < FULL_BATCHES else 99
        line = f"LOAD ale-{n} fv{n} 0.001 18 s,18,0s,1" + f" s,{goal},1d,9" * 405
        assert ask(line.ljust(4_096)) == ["OK"]

    if FULL_BATCHES < 64:
        start_ramp("fv63")

    began = time.monotonic()
    held, _ = fill("fv0")
    for n in range(1, FULL_BATCHES):
        fill(f"fv{n}")
    print(f"{FULL_BATCHES * SENT} readings took {time.monotonic() - began:.1f} s")
    flood()

    status, readings = ask("STATUS"), ask("READINGS ale-0")
    assert status[0] == "OK 64" and readings[0] == f"OK {KEPT}"
    assert saved_sequences("ale-0") == held[-KEPT:]
    assert [line.split()[2] for line in (status[1], status[64])] == ["step=2/406"] * 2

    fill_with_conditions()
    status = status_after_tick()

# After a kill, the log is run again. After SIGTERM, everything comes from the snapshot.
with running():
    check_same(status, readings)
    status = status_after_tick()

# The server is killed as soon as NEXT has been answered.
with running(stop=signal.SIGKILL):
    check_same(status, readings)
    readings = ask("READINGS lager")
    assert ask("NEXT ale-0") == ["ERR waiting_for_time"]
    began = time.monotonic()
    assert ask("NEXT lager".ljust(4_096)) == ["OK"]
    print(f"NEXT took {(time.monotonic() - began) * 1000:.1f} ms")
logged = log()

with running():
    assert " state=finished " in ask("STATUS")[-1] and ask("READINGS lager") == readings
finish = 'schedule finished from="s" batch="lager" controller="wide" by=brewer\n'
assert (logged + log()).count(finish) == 1
