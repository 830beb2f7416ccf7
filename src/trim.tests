import ./samples { draw, sketch }

test "a picture is laid again and again from the left edge" {
  expect lay(sketch(["#..", "##."]), 3) == sketch(["#..", "##."])
  expect lay(sketch(["#..", "##."]), 9) == sketch(["#..#..#..", "##.##.##."])
}

test "trim can't stop partway through the pattern, even where its end columns match" {
  expect lay(sketch(["..#..", "...#."]), each(1, 2, 4, 6, 7, 11)) is none
}

test "trim can stop inside a picture, where every row starts over" {
  expect lay(sketch(["#.#.", ".#.#"]), 2) == sketch(["#.", ".#"])
  expect lay(sketch(["#.#.", ".#.#"]), 6) == sketch(["#.#.#.", ".#.#.#"])
  expect lay(sketch(["#.#.", ".#..", "#.#."]), 6) is none
  expect lay(sketch(["#.#.#"]), each(2, 3, 7)) is none
}

// A slow model, which cuts the last copy short wherever it falls.
fn pasted(picture: Strip, length: Side) -> Strip {
  draw(length, picture.height(), (x, y) => picture.rows[y][x % picture.width])
}

test "a length is given just if copies of it show the same as copies of the picture" {
  width = each(1..=6)
  for pixels in 0..1 << (2 * width) {
    picture = draw(width, 2, (x, y) => (pixels >> (y * width + x)) % 2 == 1)
    for length in 1..=2 * width + 1 {
      laid = pasted(picture, length)
      joins = pasted(laid, width * length) == pasted(picture, width * length)
      expect lay(picture, length) == if joins { laid } else { none }
    }
  }
}
