#!/usr/bin/env python3
"""Writes a stack of over 4 GiB, and reads it back. It needs 5 GB of disk, so it's run by hand:

    PROGRAM="$PWD/tmp/main" slow/big_tiff.py
"""
import os
import pathlib
import struct
import sys
import tempfile

sys.dont_write_bytecode = True
sys.path.insert(0, str(pathlib.Path(__file__).resolve().parent.parent / "test"))
import stacks

SIDE, FRAMES = 1024, 1100
with tempfile.TemporaryDirectory() as folder:
    os.chdir(folder)
    pathlib.Path("steady").write_text("0\n1\n")
    with open("in", "wb") as stream:  # Each frame is dark, but for its number in its first sample.
        stream.truncate(FRAMES * 2 * SIDE * SIDE)
        for frame in range(FRAMES):
            stream.seek(frame * 2 * SIDE * SIDE)
            stream.write(struct.pack("<H", frame))

    stacks.straighten(f"in out --line-samples {SIDE} --lines {SIDE} --width {SIDE}"
                      " --sweep steady --fill 1 --delay 0 --pixel total")
    assert os.path.getsize("out/channel-1.tif") > 1 << 32
    pages = stacks.pages("out/channel-1.tif")
    for frame, (_, _, data) in zip(range(FRAMES), pages, strict=True):
        assert data == struct.pack("<I", frame) + bytes(4 * (SIDE * SIDE - 1))
