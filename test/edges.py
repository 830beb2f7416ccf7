#!/usr/bin/env python3
"""Runs full-size searches for finished borders, and checks the saved pixels for itself."""
import json
import os
import re
import subprocess
import zlib
from pathlib import Path

RED = {"dark": 0x64, "pale": 0xF6}


def run(arguments):
    command = [os.environ["PROGRAM"], *arguments.split()]
    return subprocess.run(command, check=True, stdout=subprocess.PIPE).stdout


def tallest_dropped_mark(name):
    """Grows a recipe with and without dropping, and measures each patch of pixels that differ."""
    recipe = json.loads(Path(f"out/{name}.json").read_text())
    width = recipe["plan"]["width"]
    reds = []
    for edges in [{}, {"drop": recipe["edges"]["drop"]}]:
        Path("field.json").write_text(json.dumps({**recipe, "edges": edges}))
        reds.append(run("grow field.json -o -").split(b"\n", 3)[3][::3])

    lost = {divmod(at, width) for at, (before, after) in enumerate(zip(*reds)) if before != after}
    tallest = 0
    while lost:
        mark = [lost.pop()]
        for y, x in mark:
            beside = lost & {(y - 1, x), (y + 1, x), (y, (x - 1) % width), (y, (x + 1) % width)}
            lost -= beside
            mark += beside

        tallest = max(tallest, len({y for y, _ in mark}))

    return tallest


def check_search(options, bands, keep=3, width=600, height=160):
    """Checks each border that a search for whole marks saves, and returns what's listed for them."""
    if bands:
        options += " --bands " + ",".join(f"{tone}:{rows}" for tone, rows in bands)

    listing = run(f"find {options} --whole -o out --keep {keep} --width {width} --height {height}")
    borders = re.findall(r"(\S+)\.ppm: \d+ (\w+) \w+, (\d+) px .* (\d+)% dark", listing.decode())
    assert len(borders) == keep, listing
    outward = [bytes([RED[tone]]) * width for tone, rows in bands for _ in range(rows)]
    for name, tone, size, darkness in borders:
        contents = Path(f"out/{name}.ppm").read_bytes()
        assert run(f"grow out/{name}.json -o -") == contents, f"{name} doesn't match its recipe"

        _, sides, _, pixels = contents.split(b"\n", 3)
        assert sides.decode() == f"{width} {height}", name
        rows = [pixels[at : at + 3 * width : 3] for at in range(0, len(pixels), 3 * width)]
        field = rows[len(outward) : height - len(outward)]
        assert rows == outward[::-1] + field + outward, f"{name} has the wrong bands"
        assert RED[tone] not in field[0] + field[-1], f"{name} has a cut mark"

        tallest = tallest_dropped_mark(name)
        assert tallest <= 2 * int(size), f"{name} is listed as {size} px, and lost {tallest} rows"

        inked = sum(row.count(RED["dark"]) for row in field)
        assert abs(100 * inked / (width * len(field)) - int(darkness)) <= 0.5, name

    return [(tone, int(size), int(darkness)) for _, tone, size, darkness in borders]


hem = [("pale", 5), ("dark", 2)]
for texture, wanted_darkness, wanted_tone, bands in [
    ("dots", 35, "dark", hem),
    ("dots", 70, "pale", []),
    ("tents", 35, "dark", [("dark", 4)]),
    ("dots", 35, "dark", []),
    ("tents", 70, "pale", []),
]:
    for tone, size, darkness in check_search(f"{texture} --darkness {wanted_darkness}", bands):
        assert tone == wanted_tone, (texture, tone)
        assert abs(size - 24) <= 2 and abs(darkness - wanted_darkness) <= 3, (texture, size, darkness)

for _, size, darkness in check_search("dots --size 4", []):
    assert abs(size - 4) <= 2 and abs(darkness - 35) <= 3, (size, darkness)

# The widest strip, and the tallest.
brief = "dots --size 8 --attempts 4 --runs 10"
check_search(brief, hem, keep=1, width=65535, height=62)
check_search(brief, hem, keep=1, width=64, height=65535)

# Without --whole or --bands, a search saves the files that it did before there were edges.
run("find dots -o unfinished")
files = sorted(Path("unfinished").iterdir())
assert {file.stem for file in files} == {"dots-33c42616", "dots-34cd2b29", "dots-5de0ae49"}, files
assert zlib.crc32(b"".join(file.read_bytes() for file in files)) == 2699641629
