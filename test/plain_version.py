#!/usr/bin/env python3
"""Compares the built program, with its real vector instructions, to a plain version.

The plain version works out where the beam is at each sample, and adds the sample to that pixel.
"""
import itertools
import math
import random
import struct
import sys
from fractions import Fraction

sys.dont_write_bytecode = True
import stacks

FRAMES, FILL = 2, 0.87


def plain(samples, length, rows, flyback, start, width, delay):
    """Yields each pixel's samples."""
    size = int(length)
    for frame, row in itertools.product(range(FRAMES), range(rows)):
        line = frame * (rows + flyback) + row
        first = start + int(line * length)
        lag = (delay + line % 2) // 2
        gathered = [[] for _ in range(width)]
        for i in range(size):
            position = -math.cos(math.pi * (line % 2 + (i - lag + 0.5) / size))
            if abs(position) < FILL:
                gathered[int((position / FILL + 1) / 2 * width)].append(samples[first + i])
        yield from gathered


rng = random.Random(1)
cases = itertools.product([1, 2, 3, 4, 5], ["H", "h"], ["total", "mean"], range(3))
for case, (channels, code, value, _) in enumerate(cases):
    # With an even count of samples, none is exactly on the border of the two middle pixels.
    size = 2 * rng.randint(20, 1300)
    length = f"{size}.{rng.randint(0, 99)}"
    rows, flyback, start = rng.randint(1, 5), rng.randint(0, 2), rng.randint(0, 50)
    width, delay = rng.randint(1, size // 2), rng.randint(-size // 4, size // 4)
    ticks = start + int((FRAMES * (rows + flyback) - flyback) * Fraction(length))
    stream = rng.randbytes(2 * channels * ticks)
    with open("in", "wb") as file:
        file.write(stream)

    stacks.straighten(
        f"in out{case} --line-samples {length} --lines {rows} --flyback {flyback} --start {start}"
        f" --width {width} --fill {FILL} --delay {delay} --channels {channels} --pixel {value}"
        + (" --signed" if code == "h" else ""))
    samples = struct.unpack(f"<{channels * ticks}{code}", stream)
    for channel in range(channels):
        gathered = plain(samples[channel::channels], Fraction(length), rows, flyback, start, width, delay)
        expected = [sum(p) if value == "total" else (2 * sum(p) + len(p)) // (2 * len(p)) for p in gathered]
        found = [p for page in stacks.pages(f"out{case}/channel-{channel + 1}.tif") for p in stacks.pixels(page)]
        assert found == expected, f"case {case}, channel {channel + 1}"
