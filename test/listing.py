#!/usr/bin/env python3
"""A search saves all of its borders, whatever becomes of the listing."""
import os
import signal
import subprocess
from pathlib import Path

from helpers import attempt

SEARCH = "find stripes --size 6 --width 120 --height 24 --attempts 4 --runs 50 --keep 3"


def search(folder, stdout):
    """Returns the exit code, what was printed as an error, and the files that were saved."""
    code, _, errors = attempt(f"{SEARCH} -o {folder}", stdout)
    files = {path.name: path.read_bytes() for path in Path(folder).iterdir()}
    return code, errors, files


code, errors, all_files = search("usual", subprocess.DEVNULL)
assert (code, errors, len(all_files)) == (0, "", 6), (code, errors, list(all_files))

# The reader has gone, as after `| head -1`. That ends the program quietly.
reader, writer = os.pipe()
os.close(reader)
code, errors, files = search("unread", writer)
assert files == all_files, f"saved only {sorted(files)}"
assert (code, errors) == (-signal.SIGPIPE, ""), (code, errors)

if os.path.exists("/dev/full"):
    with open("/dev/full", "w") as full:
        code, errors, files = search("full", full)

    assert files == all_files, f"saved only {sorted(files)}"
    assert code == 3, (code, errors)
    assert errors == """seashell: can't write: "standard output": the disk is full\n""", errors
