#!/usr/bin/env python3
"""Projects frames of a real size on real threads, and compares that with the finished stacks."""
import array
import os
import pathlib
import random
import sys

sys.dont_write_bytecode = True
import stacks

LINE, ROWS, WIDTH = 2520, 511, 600
LAGS = [20, 21, None, -9, -9, None, 30]
SETTINGS = f"--line-samples {LINE} --lines {ROWS} --width {WIDTH} --channels 2 --signed"
rng = random.Random(1)


def pixels(path):
    return [stacks.pixels(page) for page in stacks.pages(path)]


# The first channel has blocks at a delay that jumps, so guesses go wrong. The second is noise.
with open("in", "wb") as stream:
    for frame, lag in enumerate(LAGS):
        for row in range(ROWS):
            if row % 32 == 0:
                blocks = [level for level in rng.choices(range(-9000, 9000), k=LINE // 12) for _ in range(12)]
            samples = array.array("h", rng.randbytes(4 * LINE))
            if lag is not None:
                line = blocks[::-1] if (frame * ROWS + row) % 2 else blocks
                samples[::2] = array.array("h", line[-lag:] + line[:-lag])
            stream.write(samples.tobytes())

for value in ["total", "mean"]:
    stacks.straighten(f"in {value} {SETTINGS} --pixel {value}")
    without = stacks.files(value)
    for cores in [1, 2, 7, 64]:  # With 64, they divide the frames and not the rows.
        os.environ["STET_CORES"] = str(cores)
        stacks.straighten(f"in {value}-on-{cores} {SETTINGS} --pixel {value} --projection")
        found = stacks.files(f"{value}-on-{cores}")
        assert found == stacks.files(f"{value}-on-1"), (value, cores)
        del found["projection-1.tif"], found["projection-2.tif"]
        assert found == without, (value, cores)

assert [row["status"] for row in stacks.delays("mean")] == [
    "borrowed" if lag is None else "measured" for lag in LAGS]

# The totals of a stream of ones are the pixels' counts of samples.
pathlib.Path("ones").write_bytes(b"\1\0" * 2 * LINE * ROWS)
stacks.straighten(f"ones counts {SETTINGS} --pixel total --delay 0")
counts = [len(LAGS) * count for count in pixels("counts/channel-1.tif")[0]]
for channel in [1, 2]:
    totals = [sum(each) for each in zip(*pixels(f"total/channel-{channel}.tif"))]
    means = [(2 * total + count) // (2 * count) for total, count in zip(totals, counts, strict=True)]
    for value, expected in [("total", totals), ("mean", means)]:
        (page,) = stacks.pages(f"{value}-on-7/projection-{channel}.tif")
        assert page[:2] == next(stacks.pages(f"{value}/channel-{channel}.tif"))[:2]
        assert stacks.pixels(page) == expected, (value, channel)
