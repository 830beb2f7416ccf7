#!/usr/bin/env python3
"""Runs full-size searches with the built program, and checks the saved pixels for itself."""
import re

from helpers import DEFAULT_COLORS, check_search, saved_picture, tone_rows


def count_teeth(border, colors=DEFAULT_COLORS):
    """Counts level edges of five pixels or more. A straight stripe is too steep for one."""
    rows = tone_rows(saved_picture(border), colors)
    changes = [bytes(a != b for a, b in zip(*pair)) for pair in zip(rows, rows[1:])]
    return sum(len(re.findall(rb"\x01{5,}", row)) for row in changes)


for texture, size, darkness in [("tents", 32, 70), ("stripes", 24, 35), ("dots", 16, 20)]:
    for found in check_search(texture, f"--size {size} --darkness {darkness}"):
        assert abs(found.size - size) <= 2 and abs(found.darkness - darkness) <= 3, found
        assert texture != "stripes" or count_teeth(found) >= 10, found

blue = ("1f3a5f", "fafaf0")
for found in check_search("stripes", "--straight --size 12", colors=blue):
    assert abs(found.size - 12) <= 2 and count_teeth(found, blue) == 0, found

# The widest strip, and the tallest.
brief = "--size 8 --attempts 4 --runs 10"
check_search("dots", brief, keep=1, width=65535, height=32)
check_search("dots", brief, keep=1, width=64, height=65535)
