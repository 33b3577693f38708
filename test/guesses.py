#!/usr/bin/env python3
"""Runs the built program on real threads, so that its guesses differ from one run to the next.

Whatever they were, every file has to be the same, and each page the one that --delay gives.
"""
import array
import os
import pathlib
import random
import sys

sys.dont_write_bytecode = True
import stacks

FRAMES, LINE, ROWS, FLYBACK, START = 90, 600, 24, 3, 17
rng = random.Random(1)


def record(channels, lags):
    """Lines are LINE + 1/2 samples apart, and the first goes leftward. One channel has stripes."""
    ticks = START + FRAMES * (ROWS + FLYBACK) * (2 * LINE + 1) // 2
    samples = array.array("H", rng.randbytes(2 * channels * ticks).translate(bytes(range(4)) * 64))
    for frame, lag in enumerate(lags):
        if lag is None:
            continue
        stripes = [level for level in rng.choices(range(30000), k=LINE // 6) for _ in range(6)]
        for row in range(ROWS):
            line = frame * (ROWS + FLYBACK) + row
            first = (START + line * (2 * LINE + 1) // 2 + lag) * channels + channels - 1
            light = stripes if line % 2 else stripes[::-1]
            samples[first:first + LINE * channels:channels] = array.array("H", light)
    pathlib.Path("in").write_bytes(samples.tobytes())


for channels in [1, 2, 3, 5]:
    lags = [None if rng.random() < 0.3 else frame // 30 * 3 + rng.randint(0, 1) for frame in range(FRAMES)]
    record(channels, lags)
    settings = (f"--line-samples {LINE}.5 --lines {ROWS} --flyback {FLYBACK} --start {START}"
                f" --first-line leftward --width 90 --channels {channels}")
    for cores in [1, 2, 4, 7]:
        os.environ["STET_CORES"] = str(cores)
        stacks.straighten(f"in {channels}-on-{cores} {settings}")
        assert stacks.files(f"{channels}-on-{cores}") == stacks.files(f"{channels}-on-1"), (channels, cores)

    table = stacks.delays(f"{channels}-on-7")
    assert [row["status"] for row in table] == ["borrowed" if lag is None else "measured" for lag in lags]
    assert all(lag is None or abs(int(row["delay"]) - 2 * lag) <= 1 for row, lag in zip(table, lags))
    for delay in {row["delay"] for row in table}:
        stacks.straighten(f"in {channels}-at-{delay} {settings} --delay {delay}")
        for channel in range(1, channels + 1):
            found = stacks.pages(f"{channels}-on-7/channel-{channel}.tif")
            given = stacks.pages(f"{channels}-at-{delay}/channel-{channel}.tif")
            for row, page, expected in zip(table, found, given, strict=True):
                assert row["delay"] != delay or page == expected, (channels, channel, row)
