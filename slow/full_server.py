#!/usr/bin/env python3
"""Fills the server in the memory that README.md asks for, runs it, and upgrades it.

It takes about ten minutes, so the gate doesn't run it. Run `stet build`, and then this.
"""
import os
import pathlib
import shutil
import subprocess
import sys
import tempfile
import time

PROJECT = pathlib.Path(__file__).resolve().parent.parent
os.environ.setdefault("PROGRAM", str(PROJECT / "tmp/main"))
os.environ.setdefault("PORT", "7790")
sys.path.insert(0, str(PROJECT / "test"))
from built import KEPT, SENT, ask, controller, fill, running, without_times


def build_another():
    """It differs by one log message."""
    for folder in ["src", "saved"]:
        shutil.copytree(PROJECT / folder, f"other/{folder}")
    shutil.copy(PROJECT / "package.stet", "other")
    source = pathlib.Path("other/src/brewer.stet")
    assert '"batch loaded"' in source.read_text()
    source.write_text(source.read_text().replace('"batch loaded"', '"batch started"'))
    subprocess.run(["stet", "build"], cwd="other", check=True)
    return os.path.abspath("other/tmp/main")


def print_peak(server, what):
    with open(f"/proc/{server.pid}/status") as status:
        peak = next(int(line.split()[1]) for line in status if line.startswith("VmHWM"))
    print(f"{what}: at most {peak // 1024} MB", flush=True)


def fill_and_upgrade(folder, batches, memory, other_build):
    with running(folder, STET_MEMORY=memory) as server:
        for n in range(batches):
            assert ask(f"LOAD full{n} h{n} 0.001 18 p,18,1d,1") == ["OK"]
            fill(f"h{n}")
        status, readings = ask("STATUS"), ask("READINGS full0")
        print_peak(server, f"filling {batches} batches in {memory}")

    with running(folder, other_build, STET_MEMORY=memory):
        after = ask("STATUS")
        assert without_times(after) == without_times(status) and ask("READINGS full0") == readings
        assert sum(f" readings={KEPT} " in line for line in after) == batches


def run_for_five_minutes(folder, memory):
    with running(folder, STET_MEMORY=memory) as server, controller() as udp:
        for sequence in range(SENT, SENT + 300):
            for n in range(64):
                udp.send(f"READING h{n} {sequence} 18.0625 1.05".encode())
            assert {udp.recv(256) for _ in range(64)} == {f"HOLD {sequence} 18\n".encode()}
            time.sleep(1)
        readings = ask("READINGS full0")
        assert readings[0] == f"OK {KEPT}" and readings[-1].startswith(f"{sequence} ")
        print_peak(server, f"running in {memory}")


with tempfile.TemporaryDirectory() as scratch:
    os.chdir(scratch)
    other_build = build_another()
    fill_and_upgrade("full", 64, "1G", other_build)
    run_for_five_minutes("full", "1200M")
    fill_and_upgrade("half", 32, "512M", other_build)
