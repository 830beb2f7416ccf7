#!/usr/bin/env python3
"""One search never gives the same border twice, however it's slid."""
import itertools

from helpers import attempt, read_listing, saved_picture, tone_rows


def columns(border):
    return list(zip(*tone_rows(saved_picture(border))))


def search(options):
    """Returns the checksums in the listed names, and what was printed as an error."""
    code, listing, errors = attempt(f"find {options} -o out")
    assert code == 0, (code, errors)

    borders = read_listing(listing)
    for pair in itertools.combinations(borders, 2):
        a, b = map(columns, pair)
        assert all(a[turn:] + a[:turn] != b for turn in range(len(a))), f"{pair} are copies"

    return " ".join(border.name.split("-", 1)[1] for border in borders), errors


# The files of the first search don't count against the second.
narrow = "stripes --straight --size 4 --width 48 --height 32"
for _ in range(2):
    assert search(f"{narrow} --seed 13") == ("457ba5bb 872a68c9 1618c69b", "")

assert search(f"{narrow} --seed 14 --keep 16") == (
    "a3f6f711 12721f84 715c75b6 4599bad8 b9ea8cb4 5fae68bb 50455862 "
    "73d22a77 d79e0e90 e6a444d3 cae67788 b8c02fa4 d615b239 d9812bc6",
    "seashell: found only 14 of 16. Try more --attempts.\n",
)

wider = "stripes --straight --size 8 --width 100 --seed 3"
assert search(wider) == ("14917957 045cb2a8 df8af352", "")

tents, errors = search("tents --size 5 --darkness 50")
assert tents.startswith("fb1c2649 9161272a ") and errors == "", (tents, errors)
