#!/usr/bin/env python3
"""Small tents come without blots, which are squares of one tone that are far larger than a tent."""
import json
import os
import re
import subprocess
from collections import namedtuple
from pathlib import Path

PIGMENT_RED = 0x64
Border = namedtuple("Border", "name size darkness square")


def run(arguments):
    command = [os.environ["PROGRAM"], *arguments.split()]
    return subprocess.run(command, check=True, capture_output=True).stdout


def largest_square(picture):
    """Returns the side of the largest square of one tone, which may cross the join."""
    _, sides, _, pixels = picture.split(b"\n", 3)
    width = int(sides.split()[0])
    bits = "".join("1" if red == PIGMENT_RED else "0" for red in pixels[::3])
    dark = [int(2 * bits[at : at + width], 2) for at in range(0, len(bits), width)]
    pale = [row ^ ((1 << 2 * width) - 1) for row in dark]

    # A bit stays set for as long as it's the corner of a larger square.
    side, tones = 0, [dark, pale]
    while any(map(any, tones)):
        side += 1
        tones = [[a & b & (a & b) >> 1 for a, b in zip(rows, rows[1:])] for rows in tones]

    return side


def find_tents(options):
    listing = run(f"find tents -o out {options}").decode()
    return [
        Border(name, int(size), int(darkness), largest_square(Path(f"out/{name}.ppm").read_bytes()))
        for name, size, darkness in re.findall(r"(\S+)\.ppm: .* (\d+) px .* (\d+)% dark", listing)
    ]


def settled_square(name):
    """Returns the largest square that the same recipe grows a thousand rows later."""
    recipe = json.loads(Path(f"out/{name}.json").read_text())
    recipe["plan"]["warm_up"] += 1000
    Path("later.json").write_text(json.dumps(recipe))
    return largest_square(run("grow later.json -o -"))


# Each size has a seed of its own, and a search that's too brief to weed blots out. Sparse tents
# have wide gaps all the way up, and those aren't blots.
blotted = []
for size in range(3, 24):
    darkness = [20, 35, 50, 65, 80][size % 5]
    brief = f"--seed {size} --attempts 8 --runs 20 --keep 8"
    borders = find_tents(f"--size {size} --darkness {darkness} {brief}")
    assert len(borders) >= 3, (size, borders)
    for found in borders:
        if found.square >= 2 * size and found.square >= 2 * settled_square(found.name):
            blotted.append((size, found))

assert not blotted, f"{len(blotted)} borders have blots: {blotted}"

for size, darkness in [(5, 50), (5, 35), (10, 50)]:
    borders = find_tents(f"--size {size} --darkness {darkness}")
    assert len(borders) == 3, borders
    for found in borders:
        assert abs(found.size - size) <= 1 and abs(found.darkness - darkness) <= 5, borders
        assert found.square < 2 * size, borders
