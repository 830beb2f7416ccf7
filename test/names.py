#!/usr/bin/env python3
"""A search goes on past a name that can't be read as a file, and leaves what's there alone."""
import os
from pathlib import Path

from helpers import run

SEARCH = "find stripes --straight --size 6 --width 120 --height 32"
NOTE = "5 dark stripes, 6 px across, sloping 45 degrees, 35% dark"
ODD_NAMES = ["stripes-0298045e.ppm", "stripes-fcd17ee3.json"]
SAVED = ["stripes-4f85850a", "stripes-0298045e-2", "stripes-fcd17ee3-2"]


def search(folder):
    return run(f"{SEARCH} -o {folder}").decode()


def make_folder(path):
    path.mkdir()
    (path / "mine.txt").write_text("mine\n")


def last_changes(paths):
    return [(path.lstat().st_ino, path.lstat().st_ctime_ns) for path in paths]


# These files have the right contents, so a search that followed a link to one would keep its name.
search("outside")

for folder, make in [
    ("folders", make_folder),
    ("dangling", lambda path: path.symlink_to("nowhere")),
    ("leaving", lambda path: path.symlink_to(f"../outside/{path.name}")),
]:
    os.mkdir(folder)
    odd = [Path(folder, name) for name in ODD_NAMES]
    for path in odd:
        make(path)

    before = last_changes(odd)
    assert search(folder) == "".join(f"{name}.ppm: {NOTE}\n" for name in SAVED), folder
    assert last_changes(odd) == before, folder

    added = [name + ending for name in SAVED for ending in [".json", ".ppm"]]
    assert sorted(os.listdir(folder)) == sorted(ODD_NAMES + added), folder
