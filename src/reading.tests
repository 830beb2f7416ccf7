import ./samples { draw, waves }

fn description(picture: Strip) -> Text { measure(picture)?.describe() else "nothing" }

fn label_of(is_dark: fn(Int, Int) -> Bool) -> Texture? {
  (try measure(draw(120, 60, is_dark))).label()
}

// The distance from the middle of a tile that's 30 pixels square.
fn tiled(at: Int) -> Int { at % 30 - 15 }

fn in_dot(x: Int, y: Int) -> Bool { tiled(x).pow(2) + tiled(y).pow(2) <= 72 }
fn in_tent(x: Int, y: Int) -> Bool { tiled(y) >= 0 and tiled(x).abs() + tiled(y) <= 12 }

test "drawn textures are labeled and measured the same, wherever the join falls" {
  shift = each(0, 7, 15)
  expect description(draw(120, 60, (x, y) => in_dot(x + shift, y)))
    == "8 dark dots, 17 px across, 25% dark"
  expect description(draw(120, 60, (x, y) => not in_tent(x + shift, y)))
    == "8 pale tents, 25 px across, sloping 45 degrees, 81% dark"
  expect description(draw(120, 60, (x, y) => (x + shift + y) % 20 < 7))
    == "6 dark stripes, 5 px across, sloping 45 degrees, 35% dark"
}

test "tents and dots count in either tone" {
  expect description(draw(120, 60, (x, y) => not in_dot(x, y)))
    == "8 pale dots, 17 px across, 75% dark"
  expect description(draw(120, 60, in_tent))
    == "8 dark tents, 25 px across, sloping 45 degrees, 19% dark"
}

test "size and slope are means by area" {
  // Tents of 169 pixels, 25 across at 45 degrees, lie below tents of 72, 11 across at 64 degrees.
  picture = draw(120, 60, (x, y) => if y < 30 {
    in_tent(x, y)
  } else {
    y >= 40 and 2 * tiled(x).abs() + y <= 51
  })

  expect description(picture) == "8 dark tents, 21 px across, sloping 51 degrees, 13% dark"
}

test "other patterns get no label" {
  expect label_of((_, _) => true) is none
  expect label_of((x, _) => x % 20 < 7) is none
  expect label_of((_, y) => y % 12 < 5) is none
  expect label_of((x, y) => (x / 10 + y / 10) % 2 == 0) is none
  expect label_of((x, y) => tiled(x).abs() + tiled(y).abs() <= 10) is none
}

test "an even mix of textures gets no label" {
  expect label_of((x, y) => if x < 60 { in_dot(x, y) } else { in_tent(x, y) }) is none
}

test "a few dots don't label a strip that's mostly a blot" {
  expect label_of((x, y) => x >= 60 or in_dot(x, y)) is none
}

test "a label needs three marks of one shape and tone" {
  expect label_of((x, y) => x < 60 and y < 30 and in_dot(x, y)) is none
  expect label_of((x, y) => x < 90 and y < 30 and in_dot(x, y)) == :dots

  // Two dark dots aren't helped by a dark tent, or by a pale dot inside each of them.
  expect label_of((x, y) => x < 90 and y < 30 and if x < 60 { in_dot(x, y) } else { in_tent(x, y) })
    is none
  expect label_of((x, y) => x < 60 and y < 30 and 2 < tiled(x).pow(2) + tiled(y).pow(2) <= 182)
    is none
}

// Three dots of 225 pixels each, and a level bar of up to 120 pixels a row that starts at `bottom`.
fn dots_and_bar(area: Int, bottom: Int) -> Reading? {
  measure(draw(120, 60, (x, y) => {
    (x < 90 and y >= 30 and in_dot(x, y)) or 0 <= 120 * (y - bottom) + x < area
  }))
}

test "a label's marks make up 60% of their tone's area" {
  expect dots_and_bar(450, bottom: 1)?.label() == :dots
  expect dots_and_bar(451, bottom: each(0, 1))?.label() is none
}

test "cut marks are left out of that area, if they're small and don't outweigh the whole ones" {
  expect dots_and_bar(450, bottom: 0)?.share == 1.0
  expect dots_and_bar(451, bottom: 0)?.share == 675.0 / (675.0 + 451.0)

  // The same dots, with three blocks on the bottom row. 675 of the blocks' pixels are left out.
  rows = each(15, 16)
  found =
    label_of((x, y) => x < 90 and if y < rows { x % 30 < 25 } else { y >= 30 and in_dot(x, y) })
  expect found == if 3 * 25 * rows - 675 <= 450 { :dots } else { none }
}

test "a label's marks overlap their ideal shapes by 86%" {
  // Squares overlap a dot by 84% with three pixels off each corner, and by 88% with six off.
  reach = each(14, 13)
  found = label_of(
    (x, y) => max(tiled(x).abs(), tiled(y).abs()) <= 8 and tiled(x).abs() + tiled(y).abs() <= reach
  )
  expect found == if reach == 13 { :dots } else { none }
}

test "specks neither decide the label nor count for much in the size" {
  // These specks are tents on the left, and dots on the right.
  picture = draw(120, 60, (x, y) => {
    if y < 30 { return in_dot(x, y) }
    (across, up) = (x % 15 - 7, y - 45)
    if x < 60 { 0 <= up <= 2 - across.abs() } else { across * across + up * up <= 6 }
  })

  expect description(picture) == "8 dark dots, 16 px across, 14% dark"
}

test "patchiness is 0 for an even pattern, and 1 if half of it is bare" {
  expect patchiness(draw(120, 60, in_dot)) == 0.0
  expect patchiness(draw(120, 60, (x, y) => x < 60 and in_dot(x, y))) == 1.0
  expect patchiness(draw(120, 60, (x, y) => y < 30 and in_dot(x, y))) == 1.0
  expect patchiness(draw(120, 60, (x, y) => y < 30 or not in_dot(x, y))) == 1.0
}

test "traveling waves leave stripes" { expect measure(waves.grow())?.label() == :stripes }
