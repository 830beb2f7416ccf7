#!/usr/bin/env python3
"""Grows full-size lengths of trim, and compares each with its own pasting of the recipe's picture."""
import json
from pathlib import Path

from helpers import color_rows, grow, ppm_header

SAMPLES = Path(__file__).resolve().parent.parent / "recipes"
HEM = {"drop": "dark", "bands": [{"tone": "pale", "rows": 5}, {"tone": "dark", "rows": 2}]}


def check_trim(sample, length, edges=None, **plan_changes):
    recipe = json.loads((SAMPLES / f"{sample}.json").read_text())
    recipe["plan"].update(plan_changes)
    recipe["edges"] = edges

    rows = color_rows(grow(recipe))
    repeats = length // recipe["plan"]["width"]
    pasted = ppm_header(length, len(rows)) + b"".join(row * repeats for row in rows)

    assert grow(recipe, f"--length {length} -o -") == pasted, (sample, length)
    assert grow(recipe, f"--length {length} -o trim.ppm") == b""
    assert Path("trim.ppm").read_bytes() == pasted, (sample, length)


for sample in ["tents", "stripes", "dots"]:
    check_trim(sample, 3600)

# The longest strip, and the tallest.
check_trim("dots", 65535, HEM, width=771)
check_trim("dots", 300, HEM, width=100, height=65521)
