#!/usr/bin/env python3
"""NEXT finishes the largest batch, and that stands though the server is killed at once."""
import signal
import time

from built import ask, log, running
from largest import fill_first_batches, fill_with_conditions, load_longest_schedules

with running():
    load_longest_schedules()
    fill_first_batches()
    fill_with_conditions()
logged = log()

with running(stop=signal.SIGKILL):
    readings = ask("READINGS lager")
    assert ask("NEXT ale-0") == ["ERR waiting_for_time"]
    began = time.monotonic()
    assert ask("NEXT lager".ljust(4_096)) == ["OK"]
    print(f"NEXT took {(time.monotonic() - began) * 1000:.1f} ms")
logged += log()

with running():
    assert " state=finished " in ask("STATUS")[-1] and ask("READINGS lager") == readings
logged += log()

assert logged.count('schedule finished from="s" batch="lager" controller="wide" by=brewer\n') == 1
