import ./samples { draw }

// Recognizes one figure, drawn around the origin.
fn shape_of(covers: fn(Int, Int) -> Bool) -> Shape? {
  picture = draw(200, 61, (x, y) => covers(x - 100, y - 30))
  [mark] = marks.find(picture).filter(found => found.tone == :dark) else panic("draw one mark")
  recognize(mark, picture.height())
}

fn summary(shape: Shape?) -> Text {
  found = shape else return "nothing"
  "{found.texture.name} {found.size.round()} at {found.angle.round()}"
}

test "a triangle is a tent, whichever way up it is" {
  up = each(1, -1)
  expect summary(shape_of((x, y) => y * up >= 0 and x.abs() + y * up <= 10)) == "tents 21 at 45"
}

test "a diagonal band is a stripe, measured straight across" {
  direction = each(1, -1)
  expect summary(shape_of((x, y) => 0 <= x - y * direction < 14)) == "stripes 10 at 45"
  expect summary(shape_of((x, y) => 0 <= x - 2 * y * direction < 18)) == "stripes 8 at 27"
}

test "a disk is a dot" {
  radius = each(3, 8, 20)
  expect summary(shape_of((x, y) => x * x + y * y <= radius * (radius + 1)))
    == "dots {2 * radius + 1} at 90"
}

test "upright, level, bent and short bands aren't stripes" {
  expect shape_of((x, _) => x.abs() < 5) is none
  expect shape_of((_, y) => y.abs() < 5) is none
  expect shape_of((x, y) => 0 <= x - (y - 15).abs() < 8) is none
  expect shape_of((x, y) => 0 <= x - y < 14 and y.abs() < 8) is none
}

test "hoops, dashes and figures cut by the strip's edge aren't dots or tents" {
  expect shape_of((x, y) => 64 <= x * x + y * y <= 150) is none
  expect shape_of((x, y) => x * x + 4 * y * y <= 400) is none
  expect shape_of((x, y) => x * x + (y + 30) * (y + 30) <= 150) is none
}

fn texture_of(covers: fn(F64, F64) -> Bool) -> Texture? {
  shape_of((x, y) => covers(F64(x), F64(y)))?.texture
}

fn columns_per_row(degrees: Int) -> F64 { 1.0 / F64(degrees).to_radians().tan() }

test "a stripe slopes at 25 to 65 degrees" {
  degrees = each(24, 26, 64, 66)
  slope = each(1.0, -1.0) * columns_per_row(degrees)
  found = shape_of((x, y) => 0.0 <= F64(x) - F64(y) * slope < 10.0)
  expect summary(found) == match degrees {
    26 => "stripes 4 at 26"
    64 => "stripes 9 at 64"
    else => "nothing"
  }
}

test "a stripe is at least four times as long as it's wide" {
  // At 45 degrees, 20 rows of 10 pixels would be exactly four times.
  expect texture_of((x, y) => 0.0 <= x - y < 10.0 and 0.0 <= y < 19.0) is none
  expect texture_of((x, y) => 0.0 <= x - y < 10.0 and 0.0 <= y < 21.0) == :stripes
}

test "each side of a tent slopes at 33 to 75 degrees" {
  degrees = each(32, 34, 74, 76)
  side = each(1.0, -1.0)
  found = texture_of(
    (x, y) => y.abs() <= 25.0 and y - 25.0 <= x * side <= (25.0 - y) * columns_per_row(degrees)
  )
  expect found == if 33 <= degrees <= 75 { :tents } else { none }
}

test "a dot is nearly as tall as it's wide, and nearly upright" {
  width = each(29.0, 31.0, 55.0, 57.0)
  oval = texture_of((x, y) => (x / width).powi(2) + (y / 41.0).powi(2) <= 0.25)
  expect oval == if 41.0 / 1.35 <= width <= 41.0 * 1.35 { :dots } else { none }
  expect texture_of((x, y) => (x - y * columns_per_row(74)).powi(2) + y * y <= 420.0) is none
  expect texture_of((x, y) => (x - y * columns_per_row(76)).powi(2) + y * y <= 420.0) == :dots
}

test "a tent or a dot isn't counted once it touches the top or the bottom row" {
  center = each(-20.0, -19.0, 19.0, 20.0)  // Each figure reaches 10 rows from here, of the 30.
  is_whole = center.abs() < 20.0
  dot = texture_of((x, y) => x * x + (y - center).powi(2) <= 110.0)
  tent = texture_of((x, y) => -10.0 <= y - center <= 10.0 - x.abs())
  expect dot == if is_whole { :dots } else { none }
  expect tent == if is_whole { :tents } else { none }
}

test "a speck under three rows high has no shape" {
  expect texture_of((x, y) => 0.0 <= y <= 1.0 - x.abs()) is none
  expect texture_of((x, y) => 0.0 <= y <= 2.0 - x.abs()) == :tents
}

test "a tent's size is its base, and its slope is the mean of its two sides'" {
  // The sides slope at 45 and 63 degrees.
  expect summary(shape_of((x, y) => y >= 0 and y - 20 <= x and 2 * x <= 20 - y)) == "tents 31 at 54"
}

test "a triangle whose sides lean the same way isn't a tent" {
  expect texture_of(
    (x, y) => y >= 0.0 and 0.4 * (25.0 - y) - 2.0 <= x <= 1.4 * (25.0 - y) and y <= 25.0
  ) is none
}

test "an oval dot's size is the mean of its width and height" {
  oval = shape_of((x, y) => (F64(x) / 31.0).powi(2) + (F64(y) / 41.0).powi(2) <= 0.25)
  expect summary(oval) == "dots 36 at 90"
}

test "each mark has to overlap its ideal shape by 75%" {
  // With these holes, a disk overlaps a dot by 80% and by 74.7%.
  expect texture_of((x, y) => 49.0 <= x * x + y * y <= 420.0) == :dots
  expect texture_of((x, y) => 64.0 <= x * x + y * y <= 420.0) is none
}

// A triangle 20 rows high, with its tip cut level and its two bottom corners cut off.
fn blunt_tent(half_base: Int, half_tip: Int) -> Shape? {
  shape_of(
    (x, y) => 0 <= y < 20
      and 20 * x.abs() <= 20 * half_base - (half_base - half_tip) * y
      and x.abs() <= half_base - 2 * (4 - y)
  )
}

test "a mark that could be a tent or a dot is the one that it overlaps more" {
  expect blunt_tent(12, 2)?.texture == :dots   // 76.3% a dot, and 75.8% a tent.
  expect blunt_tent(14, 3)?.texture == :tents  // 76.5% a tent, and 75.8% a dot.
}
