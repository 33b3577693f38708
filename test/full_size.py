#!/usr/bin/env python3
"""Straightens frames of a resonant scanner's real size: 512 lines of 2,520 samples, two channels."""
import array
import random
import sys

sys.dont_write_bytecode = True
import stacks

LINE, ROWS = 2520, 512
rng = random.Random(1)


def frame(lag):
    """Random blocks in the first channel, and one fixed level in the second."""
    samples = array.array("H", [777]) * (2 * LINE * ROWS)
    noise = rng.choices(range(1000), k=2 * LINE)
    first = []
    for row in range(ROWS):
        if row % 32 == 0:
            blocks = [level for level in rng.choices(range(4000), k=LINE // 12) for _ in range(12)]
        line = blocks[::-1] if row % 2 else blocks
        first += [a + b for a, b in zip(line, noise[rng.randrange(LINE):])]
    samples[::2] = array.array("H", first[-lag:] + first[:-lag])
    return samples.tobytes()


kinds = [frame(100), bytes(4 * LINE * ROWS), frame(-33)]
with open("in", "wb") as stream:
    for _ in range(8):
        stream.writelines(kinds)

stacks.straighten(f"in out --line-samples {LINE} --lines {ROWS} --width 512 --channels 2")
found = [(row["delay"], row["status"]) for row in stacks.delays("out")]
assert found == [("200", "measured"), ("200", "borrowed"), ("-66", "measured")] * 8, found
second = [data for _, _, data in stacks.pages("out/channel-2.tif")]
assert second == [level.to_bytes(2, "little") * (512 * ROWS) for level in [777, 0, 777] * 8]
