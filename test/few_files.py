#!/usr/bin/env python3
"""Runs the built program where it may open too few files. It has to leave its folder empty."""
import os
import resource
import subprocess


def run(channels, limit):
    """Returns the exit code, and what's left in the folder."""
    folder = f"out-{channels}-{limit}"
    os.mkdir(folder)
    arguments = f"in {folder} --line-samples 16 --lines 2 --width 4 --delay 0 --channels {channels}"
    finished = subprocess.run(
        [os.environ["PROGRAM"], *arguments.split()],
        capture_output=True,
        env={**os.environ, "STET_CORES": "1"},  # A thread that can't start ends it like a kill.
        preexec_fn=lambda: resource.setrlimit(resource.RLIMIT_NOFILE, (limit, limit)),
    )
    return finished.returncode, sorted(os.listdir(folder))


with open("in", "wb") as stream:
    stream.write(bytes(2 * 16 * 2 * 100))

outcome = run(100, 64)
assert outcome == (1, []), outcome

# Whichever step runs out of files, the results are all there, or else none is.
complete = (0, [f"channel-{n}.tif" for n in range(1, 9)] + ["delays.csv", "drift.svg"])
outcomes = [run(8, limit) for limit in [*range(12, 48), 256]]
assert all(outcome in (complete, (1, [])) for outcome in outcomes), outcomes
assert outcomes[0] == (1, []) and outcomes[-1] == complete
