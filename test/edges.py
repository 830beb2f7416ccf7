#!/usr/bin/env python3
"""Runs full-size searches for finished borders, and checks the saved pixels for itself."""
import zlib
from pathlib import Path

from helpers import check_search, run

hem = [("pale", 5), ("dark", 2)]
for texture, darkness, tone, bands in [
    ("dots", 35, "dark", hem),
    ("dots", 70, "pale", []),
    ("tents", 35, "dark", [("dark", 4)]),
]:
    for found in check_search(texture, f"--darkness {darkness}", whole=True, bands=bands):
        assert found.tone == tone, found
        assert abs(found.size - 24) <= 2 and abs(found.darkness - darkness) <= 3, found

# The widest strip, and the tallest.
brief = "--size 8 --attempts 4 --runs 10"
check_search("dots", brief, whole=True, bands=hem, keep=1, width=65535, height=62)
check_search("dots", brief, whole=True, bands=hem, keep=1, width=64, height=65535)

# Without --whole or --bands, a search saves the files that it did before there were edges.
run("find dots -o unfinished")
files = sorted(Path("unfinished").iterdir())
assert {file.stem for file in files} == {"dots-33c42616", "dots-34cd2b29", "dots-5de0ae49"}, files
assert zlib.crc32(b"".join(file.read_bytes() for file in files)) == 2699641629
