import ./samples { draw }

// Recognizes one figure, drawn around the origin.
fn shape_of(covers: fn(Int, Int) -> Bool) -> Shape? {
  picture = draw(200, 61, (x, y) => covers(x - 100, y - 30))
  [mark] = marks.find(picture).filter(found => found.is_dark) else panic("draw one mark")
  recognize(mark, picture.height())
}

fn summary(shape: Shape?) -> Text {
  found = shape else return "nothing"
  "{found.texture.name} {found.size.round()} at {found.angle.round()}"
}

test "a triangle is a tent, whichever way up it is" {
  up = each(1, -1)
  expect summary(shape_of((x, y) => y * up >= 0 and x.abs() + y * up <= 10)) == "tents 21 at 45"
}

test "a diagonal band is a stripe, measured straight across" {
  direction = each(1, -1)
  expect summary(shape_of((x, y) => 0 <= x - y * direction < 14)) == "stripes 10 at 45"
  expect summary(shape_of((x, y) => 0 <= x - 2 * y * direction < 18)) == "stripes 8 at 27"
}

test "a disk is a dot" {
  radius = each(3, 8, 20)
  expect summary(shape_of((x, y) => x * x + y * y <= radius * (radius + 1)))
    == "dots {2 * radius + 1} at 90"
}

test "upright, level, bent and short bands aren't stripes" {
  expect shape_of((x, _) => x.abs() < 5) is none
  expect shape_of((_, y) => y.abs() < 5) is none
  expect shape_of((x, y) => 0 <= x - (y - 15).abs() < 8) is none
  expect shape_of((x, y) => 0 <= x - y < 14 and y.abs() < 8) is none
}

test "hoops, dashes and figures cut by the strip's edge aren't dots or tents" {
  expect shape_of((x, y) => 64 <= x * x + y * y <= 150) is none
  expect shape_of((x, y) => x * x + 4 * y * y <= 400) is none
  expect shape_of((x, y) => x * x + (y + 30) * (y + 30) <= 150) is none
}
