#!/usr/bin/env python3
"""Four inspectors empty a real queue at once, while the refund desk polls its records.

Their commands are killed at random.
"""
import os
import random
import signal
import subprocess
import time
from concurrent.futures import ThreadPoolExecutor

COMMAND = [os.environ["PROGRAM"], "q"]
PARCELS = [f"RMA-{number}" for number in range(150)]


def output_of(*arguments):
    return subprocess.run([*COMMAND, *arguments], check=True, capture_output=True, text=True).stdout


def run_at_risk(*arguments):
    """Returns the exit code, or None if the command was killed, and what it printed."""
    process = subprocess.Popen(
        [*COMMAND, *arguments], stdout=subprocess.PIPE, stderr=subprocess.PIPE, text=True
    )
    if random.random() < 0.3:
        time.sleep(random.uniform(0, usual_seconds))
        process.kill()
    output, errors = process.communicate()
    if process.returncode == -signal.SIGKILL:
        return None, output
    assert process.returncode in (0, 3), (arguments, process.returncode, errors)
    return process.returncode, output


def inspect(name):
    while True:
        code, line = run_at_risk("claim", name, "--hold", "24h")
        if code == 3:
            return
        if not line:
            continue
        parcel, _, _, delivery, _, _ = line.split("\t")
        claimed.append((parcel, line))
        code, _ = run_at_risk("ack", parcel, delivery, "--note", f"seen by {name}")
        (in_doubt if code is None else acknowledged).add(parcel)


def poll():
    last = polled[-1].split("\t")[0] if polled else "0"
    polled.extend(output_of("records", "--after", last).splitlines())


output_of("init")
started = time.monotonic()
output_of("add", *PARCELS)
usual_seconds = 2 * (time.monotonic() - started)

claimed, polled, acknowledged, in_doubt = [], [], set(), set()
with ThreadPoolExecutor(4) as pool:
    inspectors = [pool.submit(inspect, name) for name in ["ann", "bob", "cat", "dan"]]
    while not all(inspector.done() for inspector in inspectors):
        poll()
    for inspector in inspectors:
        inspector.result()
poll()

lines = dict(claimed)
assert len(lines) == len(claimed), "a parcel went to two inspectors"

left = {line.split("\t")[0]: line for line in output_of("list").splitlines(keepends=True)}
for parcel in PARCELS:
    if parcel in acknowledged:
        assert parcel not in left, f"{parcel} came back"
    elif parcel in in_doubt:
        assert left.get(parcel) in (None, lines[parcel]), f"{parcel}'s delivery changed"
    else:  # Its claim was killed after saving and before printing.
        assert left[parcel].split("\t")[1:3] == ["held", "1/3"], left[parcel]

assert polled == output_of("records").splitlines(), "the desk didn't see each record once"
recorded = [record.split("\t")[1] for record in polled]
assert sorted([*recorded, *left]) == sorted(PARCELS), "a parcel has no record, or one too many"
for number, (parcel, record) in enumerate(zip(recorded, polled), 1):
    _, _, _, delivery, name, _ = lines[parcel].split("\t")
    assert record == f"{number}\t{parcel}\tinspected\t-\t1/3\t{delivery}\t{name}\tseen by {name}"

print(f"{len(acknowledged)} acknowledged, {len(in_doubt)} in doubt, {len(left)} left")
