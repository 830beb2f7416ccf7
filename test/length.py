#!/usr/bin/env python3
"""Grows full-size lengths of trim, and compares each with its own pasting of the recipe's picture."""
import json
import os
import subprocess
from pathlib import Path

SAMPLES = Path(__file__).resolve().parent.parent / "recipes"
HEM = {"drop": "dark", "bands": [{"tone": "pale", "rows": 5}, {"tone": "dark", "rows": 2}]}


def grow(options):
    command = [os.environ["PROGRAM"], "grow", "recipe.json", *options.split()]
    return subprocess.run(command, check=True, stdout=subprocess.PIPE).stdout


def check_trim(sample, length, edges=None, **plan_changes):
    recipe = json.loads((SAMPLES / f"{sample}.json").read_text())
    recipe["plan"].update(plan_changes)
    Path("recipe.json").write_text(json.dumps({**recipe, "edges": edges}))

    _, sides, _, pixels = grow("-o -").split(b"\n", 3)
    width, height = map(int, sides.split())
    rows = [pixels[at : at + 3 * width] for at in range(0, len(pixels), 3 * width)]
    header = f"P6\n{length} {height}\n255\n".encode()
    pasted = header + b"".join(row * (length // width) for row in rows)

    assert grow(f"--length {length} -o -") == pasted, (sample, length)
    assert grow(f"--length {length} -o trim.ppm") == b""
    assert Path("trim.ppm").read_bytes() == pasted, (sample, length)


for sample in ["tents", "stripes", "dots"]:
    check_trim(sample, 3600)

# The longest strip, and the tallest.
check_trim("dots", 65535, HEM, width=771)
check_trim("dots", 300, HEM, width=100, height=65521)
