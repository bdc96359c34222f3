#!/usr/bin/env python3
"""The example in README.md prints what README.md says that it does."""
import pathlib
import re
import subprocess
import textwrap

from built import PORT, running, without_times

readme = (pathlib.Path(__file__).parent.parent / "README.md").read_text()
blocks = [textwrap.dedent(block) for block in re.findall(r"(?:^    .*\n)+", readme, re.MULTILINE)]
commands, expected = blocks[1:3]
commands = re.sub(r"/770([01])\b", lambda port: f"/{PORT + int(port[1])}", commands)

with running():
    printed = subprocess.check_output(["bash", "-c", commands], text=True, timeout=30)
assert without_times(printed.splitlines()) == without_times(expected.splitlines()), printed
