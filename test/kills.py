#!/usr/bin/env python3
"""Four inspectors empty a real queue at once, while their commands are killed at random."""
import os
import random
import signal
import subprocess
import time
from concurrent.futures import ThreadPoolExecutor

COMMAND = [os.environ["PROGRAM"], "q"]
PARCELS = [f"RMA-{number}" for number in range(150)]


def output_of(*arguments):
    return subprocess.run([*COMMAND, *arguments], check=True, capture_output=True, text=True).stdout


def run_at_risk(*arguments):
    """Returns the exit code, or None if the command was killed, and what it printed."""
    process = subprocess.Popen(
        [*COMMAND, *arguments], stdout=subprocess.PIPE, stderr=subprocess.PIPE, text=True
    )
    if random.random() < 0.3:
        time.sleep(random.uniform(0, usual_seconds))
        process.kill()
    output, errors = process.communicate()
    if process.returncode == -signal.SIGKILL:
        return None, output
    assert process.returncode in (0, 3), (arguments, process.returncode, errors)
    return process.returncode, output


def inspect(name):
    while True:
        code, line = run_at_risk("claim", name, "--hold", "24h")
        if code == 3:
            return
        if not line:
            continue
        parcel, _, _, delivery, _, _ = line.split("\t")
        claimed.append((parcel, line))
        code, _ = run_at_risk("ack", parcel, delivery)
        (in_doubt if code is None else acknowledged).add(parcel)


output_of("init")
started = time.monotonic()
output_of("add", *PARCELS)
usual_seconds = 2 * (time.monotonic() - started)

claimed, acknowledged, in_doubt = [], set(), set()
with ThreadPoolExecutor(4) as pool:
    list(pool.map(inspect, ["ann", "bob", "cat", "dan"]))

lines = dict(claimed)
assert len(lines) == len(claimed), "a parcel went to two inspectors"

left = {line.split("\t")[0]: line for line in output_of("list").splitlines(keepends=True)}
for parcel in PARCELS:
    if parcel in acknowledged:
        assert parcel not in left, f"{parcel} came back"
    elif parcel in in_doubt:
        assert left.get(parcel) in (None, lines[parcel]), f"{parcel}'s delivery changed"
    else:  # Its claim was killed after saving and before printing.
        assert left[parcel].split("\t")[1:3] == ["held", "1/3"], left[parcel]

print(f"{len(acknowledged)} acknowledged, {len(in_doubt)} in doubt, {len(left)} left")
