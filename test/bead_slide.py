#!/usr/bin/env python3
"""Measures a drifting slide at full size: 24 frames of 512 lines, at 5,051.3 samples a line.

It has three beads, 13 samples wide, with 6 to 20 photons a sample at their peaks, and a few stray
photons on each line.
"""
import array
import math
import random
import sys

sys.dont_write_bytecode = True
import stacks

LINE, ROWS, FRAMES, WIDTH, PHOTON = 5051.3, 512, 24, 13, 100
rng = random.Random(1)


def photons(mean):
    count, waited = 0, rng.expovariate(1)
    while waited < mean:
        count, waited = count + 1, waited + rng.expovariate(1)
    return count


noise = array.array("H", (round(rng.gauss(1000, 5)) for _ in range(100_003)))
delays = [42 + 12 * frame / (FRAMES - 1) for frame in range(FRAMES)]
size = math.ceil(FRAMES * ROWS * LINE)
samples = noise * (size // len(noise) + 1)
del samples[size:]
for _ in range(3 * FRAMES * ROWS):
    samples[rng.randrange(size)] += PHOTON

for frame, delay in enumerate(delays):
    for _ in range(3):
        time, middle = rng.uniform(0.15, 0.85) * LINE, rng.uniform(4, ROWS - 5)
        peak = rng.uniform(6, 20)
        for row in range(int(middle) - 3, int(middle) + 5):
            center = (frame * ROWS + row) * LINE + (LINE - time if row % 2 else time) + delay / 2
            for i in range(int(center) - 2 * WIDTH, int(center) + 2 * WIDTH):
                distance = math.hypot(2 * (i + 0.5 - center) / WIDTH, row - middle)
                samples[i] += PHOTON * photons(peak * 0.5 ** distance ** 2)

with open("in", "wb") as stream:
    samples.tofile(stream)

stacks.straighten(f"in out --line-samples {LINE} --lines {ROWS} --width 512")
for row, delay in zip(stacks.delays("out"), delays, strict=True):
    assert row["status"] == "measured" and abs(int(row["delay"]) - delay) <= WIDTH / 4, (row, delay)
