#!/usr/bin/env python3
"""Pools dim frames of a real size on real threads, and more tiny ones than a 32-bit total can take."""
import array
import os
import random
import subprocess
import sys

sys.dont_write_bytecode = True
import stacks

FRAMES, TENTHS, ROWS, LAG = 32, 25_203, 511, 20
LINE = TENTHS // 10
SETTINGS = f"--line-samples {TENTHS / 10} --lines {ROWS} --width 512 --pixel total"
rng = random.Random(1)

# Each photon is a single count on a high offset, and every line starts with a marker pulse.
blocks = [[rng.randrange(500, 2000) for _ in range(5)] for _ in range(16)]
with open("in", "wb") as stream:
    for line in range(FRAMES * ROWS):
        samples = array.array("H", [40_000]) * ((line + 1) * TENTHS // 10 - line * TENTHS // 10)
        samples[0] = 65_535
        places = rng.choices(range(50, LINE - 50), k=8)
        places += [left + rng.randrange(3) for left in blocks[line % ROWS // 32] if rng.random() < 0.07]
        for place in places:
            samples[(LINE - 1 - place if line % 2 else place) + LAG] += 1
        stream.write(samples.tobytes())

assert subprocess.run([os.environ["PROGRAM"], "in", "alone", *SETTINGS.split()]).returncode == 3

# With three cores or more, they share each pool's adding up.
for cores in [1, 2, 7]:
    os.environ["STET_CORES"] = str(cores)
    stacks.straighten(f"in on-{cores} {SETTINGS} --pool 16")
    assert stacks.files(f"on-{cores}") == stacks.files("on-1"), cores

found = [(row["delay"], row["status"]) for row in stacks.delays("on-7")]
assert found == [(str(2 * LAG), "pooled")] * FRAMES, found
stacks.straighten(f"in given {SETTINGS} --delay {2 * LAG}")
assert stacks.files("given")["channel-1.tif"] == stacks.files("on-7")["channel-1.tif"]

# Faint stripes in heavy noise. Over all these frames, their totals lie on both sides of 2^32.
MANY = 70_000
stripes = [level for level in rng.choices(range(-40, 40), k=32) for _ in range(2)]
rows = [[array.array("H", [2**32 // MANY + level + rng.randint(-900, 900) for level in line]).tobytes()
         for _ in range(10_000)] for line in [stripes, stripes[::-1]]]
with open("many", "wb") as stream:
    stream.write(bytes(2))
    stream.writelines(rng.choice(rows[line % 2]) for line in range(MANY * 8))

stacks.straighten(f"many all --line-samples 64 --lines 8 --width 4 --pool {MANY}")
pooled = [row["delay"] for row in stacks.delays("all") if row["status"] == "pooled"]
assert len(pooled) > 2**16 and set(pooled) == {"2"}, (len(pooled), set(pooled))
