"""What the scripts in this folder share. This file has no #! line, so it isn't run as a test."""
import json
import os
import re
import subprocess
from collections import namedtuple
from pathlib import Path

DEFAULT_COLORS = ("64301c", "f6ead2")  # Pigment, and then ground.
PIXEL = {"dark": 1, "pale": 0}
LISTING_LINE = re.compile(
    r"(\S+)\.ppm: \d+ (dark|pale) (\w+), (\d+) px across(?:, sloping \d+ degrees)?, (\d+)% dark"
)

# A line of a search's listing.
Border = namedtuple("Border", "name tone texture size darkness")


def attempt(arguments, stdout=subprocess.PIPE):
    """Runs the built program, and returns its exit code, its output and its errors."""
    command = [os.environ["PROGRAM"], *arguments.split()]
    ended = subprocess.run(command, stdout=stdout, stderr=subprocess.PIPE)
    return ended.returncode, ended.stdout, ended.stderr.decode()


def run(arguments):
    """Returns the output of a command that has to succeed."""
    code, output, errors = attempt(arguments)
    assert code == 0, (arguments, code, errors)
    return output


def grow(recipe, options="-o -"):
    Path("recipe.json").write_text(json.dumps(recipe))
    return run(f"grow recipe.json {options}")


def read_listing(output):
    borders = []
    for line in output.decode().splitlines():
        match = LISTING_LINE.fullmatch(line)
        assert match, line
        name, tone, texture, size, darkness = match.groups()
        borders.append(Border(name, tone, texture, int(size), int(darkness)))

    return borders


def saved_recipe(border):
    return json.loads(Path(f"out/{border.name}.json").read_text())


def saved_picture(border):
    return Path(f"out/{border.name}.ppm").read_bytes()


def ppm_header(width, height):
    return f"P6\n{width} {height}\n255\n".encode()


def color_rows(picture):
    """Takes a PPM file apart. The top row is first, and each pixel is three bytes."""
    _, sides, _, pixels = picture.split(b"\n", 3)
    width, height = map(int, sides.split())
    assert picture.startswith(ppm_header(width, height)) and len(pixels) == 3 * width * height
    return [pixels[at : at + 3 * width] for at in range(0, len(pixels), 3 * width)]


def tone_rows(picture, colors=DEFAULT_COLORS):
    """Like `color_rows`, but each pixel is one byte, from PIXEL. Any third color is an error."""
    pigment, ground = (tuple(bytes.fromhex(color)) for color in colors)
    tones = {pigment: PIXEL["dark"], ground: PIXEL["pale"]}
    return [
        bytes(tones[color] for color in zip(row[0::3], row[1::3], row[2::3]))
        for row in color_rows(picture)
    ]


def tallest_dropped_mark(recipe, colors):
    """Grows a recipe with and without dropping, and measures each patch of pixels that differ."""
    width = recipe["plan"]["width"]
    grown, field = (
        b"".join(tone_rows(grow({**recipe, "edges": edges}), colors))
        for edges in [{}, {"drop": recipe["edges"]["drop"]}]
    )

    lost = {divmod(at, width) for at, pair in enumerate(zip(grown, field)) if pair[0] != pair[1]}
    tallest = 0
    while lost:
        mark = [lost.pop()]
        for y, x in mark:
            beside = lost & {(y - 1, x), (y + 1, x), (y, (x - 1) % width), (y, (x + 1) % width)}
            lost -= beside
            mark += beside

        tallest = max(tallest, len({y for y, _ in mark}))

    return tallest


def check_hem(border, field, colors):
    """Checks that a field of whole marks has no cut mark, and has lost no tall one."""
    assert PIXEL[border.tone] not in field[0] + field[-1], f"{border} has a cut mark"

    tallest = tallest_dropped_mark(saved_recipe(border), colors)
    assert tallest <= 2 * border.size, f"{border} lost a mark of {tallest} rows"


def check_search(
    texture, options, whole=False, bands=(), keep=3, width=600, height=160, colors=DEFAULT_COLORS
):
    """Runs a search, checks the pixels of each border that it saves, and returns the borders."""
    if whole:
        options += " --whole"
    if bands:
        options += " --bands " + ",".join(f"{tone}:{rows}" for tone, rows in bands)
    if colors != DEFAULT_COLORS:
        options += f" --pigment #{colors[0]} --ground #{colors[1]}"

    sides = f"--width {width} --height {height}"
    borders = read_listing(run(f"find {texture} -o out --keep {keep} {sides} {options}"))
    assert [border.texture for border in borders] == [texture] * keep, borders

    outward = [bytes([PIXEL[tone]]) * width for tone, rows in bands for _ in range(rows)]
    for border in borders:
        picture = saved_picture(border)
        assert run(f"grow out/{border.name}.json -o -") == picture, f"{border} isn't its recipe's"
        assert picture.startswith(ppm_header(width, height)), border

        rows = tone_rows(picture, colors)
        field = rows[len(outward) : height - len(outward)]
        assert rows == outward[::-1] + field + outward, f"{border} has the wrong bands"

        inked, area = sum(map(sum, field)), width * len(field)
        assert 0 < inked < area and abs(100 * inked / area - border.darkness) <= 0.5, border

        changes = [sum(row[x - 1] != row[x] for row in field) for x in range(width)]
        assert changes[0] <= max(changes[1:]), f"{border} has a seam"

        if whole:
            check_hem(border, field, colors)

    return borders
