#!/usr/bin/env python3
"""Runs the commands that README.md shows after a $, in order, and compares what they print."""
import os
import re
import shlex
import subprocess
from pathlib import Path


def without_times(text):
    return re.sub(r"\d{4}-\d\d-\d\dT[\d:.]+Z", "TIME", text)


readme = (Path(__file__).parent.parent / "README.md").read_text(encoding="utf-8")
examples = re.findall(r"^    \$ returnq (.*)\n((?:    [^$].*\n)*)", readme, re.MULTILINE)
assert examples, "README.md shows no commands"

for arguments, shown in examples:
    command = [os.environ["PROGRAM"], *shlex.split(arguments)]
    printed = subprocess.run(command, check=True, capture_output=True, text=True).stdout
    expected = "".join(re.sub(" {2,}", "\t", line.strip()) + "\n" for line in shown.splitlines())
    assert without_times(printed) == without_times(expected), (arguments, printed)
