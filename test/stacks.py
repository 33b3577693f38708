"""Helpers for the scripts: running the built program, and reading what it writes."""
import csv
import os
import pathlib
import struct
import subprocess


def straighten(arguments):
    subprocess.run([os.environ["PROGRAM"], *arguments.split()], check=True)


def files(folder):
    return {path.name: path.read_bytes() for path in pathlib.Path(folder).iterdir()}


def delays(folder):
    with open(f"{folder}/delays.csv") as table:
        return list(csv.DictReader(table))


def pages(path):
    """Yields each page of a TIFF or a BigTIFF, as its width, its pixels' type and its bytes."""
    with open(path, "rb") as file:
        def read(layout):
            return struct.unpack("<" + layout, file.read(struct.calcsize("<" + layout)))

        order, version = read("2sH")
        assert order == b"II" and version in (42, 43)
        count, offset = ("H", "I") if version == 42 else ("Q", "Q")
        assert version == 42 or read("HH") == (8, 0)
        (at,) = read(offset)
        while at:
            file.seek(at)
            entries = [read("HH" + 2 * offset) for _ in range(read(count)[0])]
            fields = {tag: value for tag, _, _, value in entries}
            (at,) = read(offset)
            assert fields[279] == fields[256] * fields[257] * fields[258] // 8
            file.seek(fields[273])
            code = {(16, 1): "H", (16, 2): "h", (32, 1): "I", (32, 2): "i"}[fields[258], fields[339]]
            yield fields[256], code, file.read(fields[279])


def pixels(page):
    _, code, data = page
    return [value for (value,) in struct.iter_unpack("<" + code, data)]
