"""Writes a made-up recording to try the command on: python3 examples/demo.py demo.raw

It has 30 frames of 200 lines, 900 samples a line, and two channels: cell walls and nuclei. The
delay drifts from 14 to 25 samples as the mirror warms up, and the shutter is closed for frames 12
to 15.
"""
import math
import random
import struct
import sys

LINE, ROWS, FRAMES = 900, 200, 30
DARK_FRAMES = range(12, 16)
COLUMNS = 2000  # The specimen is drawn this finely across the beam's travel.


def specimen(rng):
    cells = [(x + rng.uniform(-14, 14), y + rng.uniform(-14, 14))
             for x in range(0, 240, 40) for y in range(0, 220, 40)]
    walls, nuclei = [], []
    for y in range(ROWS):
        near = [cell for cell in cells if abs(cell[1] - y) < 60]
        distances = [sorted(math.dist((column * 222 / COLUMNS, y), cell) for cell in near)
                     for column in range(COLUMNS + 1)]
        walls.append([int(3000 * math.exp(-((d[1] - d[0]) / 2.5) ** 2)) for d in distances])
        nuclei.append([int(2000 * math.exp(-(d[0] / 7) ** 4)) for d in distances])
    return walls, nuclei


def true_delay(frame):
    return 26 - 12 * math.exp(-(frame - 1) / 12)


def main(path):
    rng = random.Random(1)
    channels = specimen(rng)
    noise = [round(rng.gauss(1000, 150)) for _ in range(100_000)]
    with open(path, "wb") as stream:
        for frame in range(1, FRAMES + 1):
            times = [(i + 0.5 - true_delay(frame) / 2) / LINE for i in range(2 * LINE)]
            columns = [round(COLUMNS * (1 - math.cos(math.pi * time)) / 2) for time in times]
            for row in range(ROWS):
                line = rng.choices(noise, k=2 * LINE)
                if frame not in DARK_FRAMES:
                    sweep = columns[row % 2 * LINE:][:LINE]
                    light = (channel[row][column] for column in sweep for channel in channels)
                    line = [a + b for a, b in zip(line, light)]
                stream.write(struct.pack(f"<{2 * LINE}H", *line))


if __name__ == "__main__":
    if len(sys.argv) != 2:
        sys.exit(__doc__)
    main(sys.argv[1])
