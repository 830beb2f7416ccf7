#!/usr/bin/env python3
"""Runs full-size searches with the built program, and checks the saved pixels for itself."""
import os
import re
import subprocess
from pathlib import Path

PIGMENT, GROUND = bytes.fromhex("64301c"), bytes.fromhex("f6ead2")


def run(arguments):
    command = [os.environ["PROGRAM"], *arguments.split()]
    return subprocess.run(command, check=True, stdout=subprocess.PIPE).stdout


def read_columns(contents, width, height):
    header = f"P6\n{width} {height}\n255\n".encode()
    assert contents.startswith(header) and len(contents) == len(header) + 3 * width * height
    pixels = [contents[at : at + 3] for at in range(len(header), len(contents), 3)]
    assert set(pixels) == {PIGMENT, GROUND}
    return [pixels[x::width] for x in range(width)]


def check_search(texture, options, keep=3, width=600, height=160):
    """Checks each border that a search saves, and returns their sizes and darknesses."""
    listing = run(f"find {texture} -o out --keep {keep} --width {width} --height {height} {options}")
    line = rf"(\S+)\.ppm: \d+ \w+ {texture}, (\d+) px across.* (\d+)% dark"
    borders = re.findall(line, listing.decode())
    assert len(borders) == keep, listing
    for name, _, darkness in borders:
        contents = Path(f"out/{name}.ppm").read_bytes()
        assert run(f"grow out/{name}.json -o -") == contents, f"{name} doesn't match its recipe"

        columns = read_columns(contents, width, height)
        inked = sum(column.count(PIGMENT) for column in columns)
        assert abs(100 * inked / (width * height) - int(darkness)) <= 0.5, name

        changes = [sum(a != b for a, b in zip(columns[x - 1], columns[x])) for x in range(width)]
        assert changes[0] <= max(changes[1:]), f"{name} has a seam"

    return [(int(size), int(darkness)) for _, size, darkness in borders]


for texture, size, darkness in [("tents", 32, 70), ("stripes", 24, 35), ("dots", 16, 20)]:
    for found in check_search(texture, f"--size {size} --darkness {darkness}"):
        assert abs(found[0] - size) <= 2 and abs(found[1] - darkness) <= 3, (texture, found)

# The widest strip, and the tallest.
brief = "--size 8 --attempts 4 --runs 10"
check_search("dots", brief, keep=1, width=65535, height=32)
check_search("dots", brief, keep=1, width=64, height=65535)
