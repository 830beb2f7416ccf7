import ./samples { draw, waves }

fn description(picture: Strip) -> Text { measure(picture)?.describe() else "nothing" }

fn label_of(is_dark: fn(Int, Int) -> Bool) -> Texture? {
  (try measure(draw(120, 60, is_dark))).label()
}

// The distance from the middle of a tile that's 30 pixels square.
fn tiled(at: Int) -> Int { at % 30 - 15 }

fn in_dot(x: Int, y: Int) -> Bool { tiled(x).pow(2) + tiled(y).pow(2) <= 72 }
fn in_tent(x: Int, y: Int) -> Bool { tiled(y) >= 0 and tiled(x).abs() + tiled(y) <= 12 }

test "drawn textures are labeled and measured the same, wherever the join falls" {
  shift = each(0, 7, 15)
  expect description(draw(120, 60, (x, y) => in_dot(x + shift, y)))
    == "8 dark dots, 17 px across, 25% dark"
  expect description(draw(120, 60, (x, y) => not in_tent(x + shift, y)))
    == "8 pale tents, 25 px across, sloping 45 degrees, 81% dark"
  expect description(draw(120, 60, (x, y) => (x + shift + y) % 20 < 7))
    == "6 dark stripes, 5 px across, sloping 45 degrees, 35% dark"
}

test "other patterns get no label" {
  expect label_of((_, _) => true) is none
  expect label_of((x, _) => x % 20 < 7) is none
  expect label_of((_, y) => y % 12 < 5) is none
  expect label_of((x, y) => (x / 10 + y / 10) % 2 == 0) is none
  expect label_of((x, y) => tiled(x).abs() + tiled(y).abs() <= 10) is none
}

test "an even mix of textures gets no label" {
  expect label_of((x, y) => if x < 60 { in_dot(x, y) } else { in_tent(x, y) }) is none
}

test "a few dots don't label a strip that's mostly a blot" {
  expect label_of((x, y) => x >= 60 or in_dot(x, y)) is none
}

test "patchiness is 0 for an even pattern, and 1 if half of it is bare" {
  expect patchiness(draw(120, 60, in_dot)) == 0.0
  expect patchiness(draw(120, 60, (x, y) => x < 60 and in_dot(x, y))) == 1.0
}

test "traveling waves leave stripes" { expect measure(waves.grow())?.label() == :stripes }
