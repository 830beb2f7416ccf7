#!/usr/bin/env python3
"""Runs full-size searches with the built program, and checks the saved pixels for itself."""
import os
import re
import subprocess
from collections import namedtuple
from pathlib import Path

DEFAULT_COLORS = ("64301c", "f6ead2")
Border = namedtuple("Border", "size darkness teeth")


def run(arguments):
    command = [os.environ["PROGRAM"], *arguments.split()]
    return subprocess.run(command, check=True, stdout=subprocess.PIPE).stdout


def read_columns(contents, width, height, colors):
    """Returns whether each pixel has pigment."""
    pigment, ground = map(bytes.fromhex, colors)
    header = f"P6\n{width} {height}\n255\n".encode()
    assert contents.startswith(header) and len(contents) == len(header) + 3 * width * height
    pixels = [contents[at : at + 3] for at in range(len(header), len(contents), 3)]
    assert set(pixels) == {pigment, ground}
    return [[pixel == pigment for pixel in pixels[x::width]] for x in range(width)]


def count_teeth(columns):
    """Counts level edges of five pixels or more. A straight stripe is too steep for one."""
    rows = list(zip(*columns))
    changes = [bytes(a != b for a, b in zip(*pair)) for pair in zip(rows, rows[1:])]
    return sum(len(re.findall(rb"\x01{5,}", row)) for row in changes)


def check_search(texture, options, keep=3, width=600, height=160, colors=DEFAULT_COLORS):
    """Checks each border that a search saves, and returns what they measure."""
    listing = run(f"find {texture} -o out --keep {keep} --width {width} --height {height} {options}")
    line = rf"(\S+)\.ppm: \d+ \w+ {texture}, (\d+) px across.* (\d+)% dark"
    borders = re.findall(line, listing.decode())
    assert len(borders) == keep, listing
    measured = []
    for name, size, darkness in borders:
        contents = Path(f"out/{name}.ppm").read_bytes()
        assert run(f"grow out/{name}.json -o -") == contents, f"{name} doesn't match its recipe"

        columns = read_columns(contents, width, height, colors)
        inked = sum(map(sum, columns))
        assert abs(100 * inked / (width * height) - int(darkness)) <= 0.5, name

        changes = [sum(a != b for a, b in zip(columns[x - 1], columns[x])) for x in range(width)]
        assert changes[0] <= max(changes[1:]), f"{name} has a seam"
        measured.append(Border(int(size), int(darkness), count_teeth(columns)))

    return measured


for texture, size, darkness in [("tents", 32, 70), ("stripes", 24, 35), ("dots", 16, 20)]:
    for found in check_search(texture, f"--size {size} --darkness {darkness}"):
        assert abs(found.size - size) <= 2 and abs(found.darkness - darkness) <= 3, (texture, found)
        assert texture != "stripes" or found.teeth >= 10, found

straight_blue = "--straight --size 12 --pigment #1f3a5f --ground #fafaf0"
for found in check_search("stripes", straight_blue, colors=("1f3a5f", "fafaf0")):
    assert abs(found.size - 12) <= 2 and found.teeth == 0, found

# The widest strip, and the tallest.
brief = "--size 8 --attempts 4 --runs 10"
check_search("dots", brief, keep=1, width=65535, height=32)
check_search("dots", brief, keep=1, width=64, height=65535)
