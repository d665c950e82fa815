#!/usr/bin/env python3
"""Sixteen inspectors share a million parcels for five minutes, and every ack has to succeed.

The gate doesn't run this. After `stet build`, run `PROGRAM=tmp/main slow/busy.py`.
"""
import os
import statistics
import subprocess
import tempfile
import time
from concurrent.futures import ThreadPoolExecutor

INSPECTORS = [f"inspector{number}" for number in range(16)]
STILL_WAITING = "returnq: still waiting for other commands to finish\n"


def run(*arguments):
    command = [os.environ["PROGRAM"], folder, *arguments]
    return subprocess.run(command, capture_output=True, text=True)


def timed_output_of(*arguments):
    started = time.monotonic()
    outcome = run(*arguments)
    seconds = time.monotonic() - started
    durations.append(seconds)
    if outcome.returncode != 0 or outcome.stderr not in ("", STILL_WAITING):
        faults.append(f"{arguments}: {seconds:.0f} s, exit {outcome.returncode}, {outcome.stderr}")
    return outcome.stdout


def inspect(name):
    while time.monotonic() < closing_time:
        parcel, _, _, delivery, _, _ = timed_output_of("claim", name, "--hold", "1m").split("\t")
        timed_output_of("ack", parcel, delivery)


durations, faults = [], []
with tempfile.TemporaryDirectory() as folder:
    run("init").check_returncode()
    for first in range(0, 1_000_000, 20_000):
        labels = [f"RMA-{number:07}" for number in range(first, first + 20_000)]
        run("add", *labels).check_returncode()

    closing_time = time.monotonic() + 300
    with ThreadPoolExecutor(len(INSPECTORS)) as pool:
        list(pool.map(inspect, INSPECTORS))

median = statistics.median(durations)
print(f"{len(durations)} commands: median {median:.1f} s, longest {max(durations):.1f} s")
assert not faults, "".join(faults)
