#!/usr/bin/env python3
"""A flood of stray datagrams doesn't stop the server from answering, or harm a full batch."""
import signal

from built import SENT, controller, running, send
from largest import check_first_batch, fill_first_batches, load_longest_schedules


def flood():
    with controller() as udp:
        for n in range(50_000):
            udp.send(f"READING stranger-{n} 1 18 1.05".encode() if n % 2 else b"\xff" * 1_400)


def send_until_answered(datagram):
    """The flood overflows the socket's buffer, so a controller may have to try again after it."""
    for _ in range(30):
        try:
            return send(datagram, timeout=1)
        except TimeoutError:
            pass
    raise AssertionError("no reply after the flood")


with running(stop=signal.SIGKILL):
    load_longest_schedules()
    sequences = fill_first_batches()
    flood()
    assert send_until_answered("READING fv0 0 18 1.05") == f"STALE 0 18 {SENT - 1}"
    check_first_batch(sequences)

with running():
    check_first_batch(sequences)
