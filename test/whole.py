"""Checks a search for whole marks, for the scripts in this folder."""
import json
import os
import re
import subprocess
from pathlib import Path

RED = {"dark": 0x64, "pale": 0xF6}


def run(arguments):
    command = [os.environ["PROGRAM"], *arguments.split()]
    return subprocess.run(command, check=True, stdout=subprocess.PIPE).stdout


def tallest_dropped_mark(name):
    """Grows a recipe with and without dropping, and measures each patch of pixels that differ."""
    recipe = json.loads(Path(f"out/{name}.json").read_text())
    width = recipe["plan"]["width"]
    reds = []
    for edges in [{}, {"drop": recipe["edges"]["drop"]}]:
        Path("field.json").write_text(json.dumps({**recipe, "edges": edges}))
        reds.append(run("grow field.json -o -").split(b"\n", 3)[3][::3])

    lost = {divmod(at, width) for at, (before, after) in enumerate(zip(*reds)) if before != after}
    tallest = 0
    while lost:
        mark = [lost.pop()]
        for y, x in mark:
            beside = lost & {(y - 1, x), (y + 1, x), (y, (x - 1) % width), (y, (x + 1) % width)}
            lost -= beside
            mark += beside

        tallest = max(tallest, len({y for y, _ in mark}))

    return tallest


def check_search(options, bands, keep=3, width=600, height=160):
    """Checks each border that a search for whole marks saves, and returns what's listed for them."""
    if bands:
        options += " --bands " + ",".join(f"{tone}:{rows}" for tone, rows in bands)

    listing = run(f"find {options} --whole -o out --keep {keep} --width {width} --height {height}")
    borders = re.findall(r"(\S+)\.ppm: \d+ (\w+) \w+, (\d+) px .* (\d+)% dark", listing.decode())
    assert len(borders) == keep, listing
    outward = [bytes([RED[tone]]) * width for tone, rows in bands for _ in range(rows)]
    for name, tone, size, darkness in borders:
        contents = Path(f"out/{name}.ppm").read_bytes()
        assert run(f"grow out/{name}.json -o -") == contents, f"{name} doesn't match its recipe"

        _, sides, _, pixels = contents.split(b"\n", 3)
        assert sides.decode() == f"{width} {height}", name
        rows = [pixels[at : at + 3 * width : 3] for at in range(0, len(pixels), 3 * width)]
        field = rows[len(outward) : height - len(outward)]
        assert rows == outward[::-1] + field + outward, f"{name} has the wrong bands"
        assert RED[tone] not in field[0] + field[-1], f"{name} has a cut mark"

        tallest = tallest_dropped_mark(name)
        assert tallest <= 2 * int(size), f"{name} is listed as {size} px, and lost {tallest} rows"

        inked = sum(row.count(RED["dark"]) for row in field)
        assert abs(100 * inked / (width * len(field)) - int(darkness)) <= 0.5, name

    return [(tone, int(size), int(darkness)) for _, tone, size, darkness in borders]
