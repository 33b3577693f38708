#!/usr/bin/env python3
"""Runs the README's demo, and checks its delays against the true ones."""
import pathlib
import runpy
import sys
import xml.dom.minidom

sys.dont_write_bytecode = True
import stacks

demo = runpy.run_path(pathlib.Path(__file__).resolve().parent.parent / "examples/demo.py")
demo["main"]("demo.raw")
settings = "--line-samples 900 --lines 200 --width 200 --channels 2"
stacks.straighten(f"demo.raw straight {settings}")
stacks.straighten(f"demo.raw jagged {settings} --delay 0")

rows = stacks.delays("straight")
assert len(rows) == 30
borrowed = {row["frame"]: row["borrowed_from"] for row in rows if row["status"] == "borrowed"}
assert borrowed == {"12": "11", "13": "11", "14": "16", "15": "16"}
for frame, row in enumerate(rows, 1):
    if row["status"] == "measured":
        assert abs(float(row["measured_delay"]) - demo["true_delay"](frame)) < 0.15, row


def jaggedness(folder):
    """How far the last frame's rows are from the average of their neighbors."""
    p = stacks.pixels(list(stacks.pages(f"{folder}/channel-2.tif"))[-1])
    return sum((2 * b - a - c) ** 2 for a, b, c in zip(p, p[200:], p[400:]))


assert jaggedness("straight") < jaggedness("jagged") / 10
xml.dom.minidom.parse("straight/drift.svg")
