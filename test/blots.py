#!/usr/bin/env python3
"""Small tents come without blots, which are squares of one tone that are far larger than a tent."""
from helpers import grow, read_listing, run, saved_picture, saved_recipe, tone_rows


def largest_square(picture):
    """Returns the side of the largest square of one tone, which may cross the join."""
    rows = tone_rows(picture)
    width = len(rows[0])
    dark = [int(2 * "".join(map(str, row)), 2) for row in rows]
    pale = [row ^ ((1 << 2 * width) - 1) for row in dark]

    # A bit stays set for as long as it's the corner of a larger square.
    side, tones = 0, [dark, pale]
    while any(map(any, tones)):
        side += 1
        tones = [[a & b & (a & b) >> 1 for a, b in zip(rows, rows[1:])] for rows in tones]

    return side


def find_tents(options):
    return read_listing(run(f"find tents -o out {options}"))


def settled_square(border):
    """Returns the largest square that the same recipe grows a thousand rows later."""
    recipe = saved_recipe(border)
    recipe["plan"]["warm_up"] += 1000
    return largest_square(grow(recipe))


# Each size has a seed of its own, and a search that's too brief to weed blots out. Sparse tents
# have wide gaps all the way up, and those aren't blots.
blotted = []
for size in range(3, 24):
    darkness = [20, 35, 50, 65, 80][size % 5]
    brief = f"--seed {size} --attempts 8 --runs 20 --keep 8"
    borders = find_tents(f"--size {size} --darkness {darkness} {brief}")
    assert len(borders) >= 3, (size, borders)
    for found in borders:
        square = largest_square(saved_picture(found))
        if square >= 2 * size and square >= 2 * settled_square(found):
            blotted.append((size, square, found))

assert not blotted, f"{len(blotted)} borders have blots: {blotted}"

for size, darkness in [(5, 50), (5, 35), (10, 50)]:
    borders = find_tents(f"--size {size} --darkness {darkness}")
    assert len(borders) == 3, borders
    for found in borders:
        assert abs(found.size - size) <= 1 and abs(found.darkness - darkness) <= 5, borders
        assert largest_square(saved_picture(found)) < 2 * size, found
