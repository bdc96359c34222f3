#!/usr/bin/env python3
"""Starts the built server with its data folder gone, and with its file cut short after a crash."""
import os
import pathlib
import shutil
import subprocess

from built import ask, command, log, running


def exit_code(folder, **settings):
    return subprocess.run(command(folder), env=os.environ | settings, timeout=30).returncode


with running():
    for n in range(64):
        assert ask(f"LOAD b{n} g{n} 0.001 18 p,18,1d,1") == ["OK"]
    shutil.copytree("data", "crashed")  # A kill would leave the same files.

os.rename("data", "away")
assert exit_code("data", DATA_THERE="1") == 2 and not os.path.exists("data")
os.rename("away", "data")
with running(DATA_THERE="1"):
    assert ask("STATUS")[0] == "OK 64"

# The cut is in the middle of the last load.
file = max(pathlib.Path("crashed").iterdir(), key=lambda path: path.stat().st_size)
os.truncate(file, file.read_bytes().rindex(b"b63"))
with running("crashed", DATA_THERE="1"):
    assert ask("STATUS")[0] == "OK 63"
    assert "weren't complete lines, so they're being removed" in log()
