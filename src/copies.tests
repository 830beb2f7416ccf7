import ./samples { draw, sketch }

test "a slid picture is a copy, but a mirror image or a change of one pixel isn't" {
  picture = sketch(["##...", "#.#.."])
  expect is_copy(picture, picture) and is_copy(picture, sketch(["#...#", ".#..#"]))
  for lines in [["...##", "..#.#"], ["#.#..", "##..."], ["##...", "#.#.#"], [".##..", "#.#.."]] {
    expect not is_copy(picture, sketch(lines))
  }
}

test "among all small pictures, just the copies share a fingerprint" {
  (width, height) = each((1, 4), (2, 4), (3, 3), (5, 2), (8, 1), (11, 1))
  var firsts = Map<u64, Strip>()
  for bits in 0..1 << (width * height) {
    picture = draw(width, height, (x, y) => ((bits >> (y * width + x)) & 1) == 1)
    slid = draw(width, height, (x, y) => picture.rows[y][(x + 1) % width])
    expect fingerprints.of(slid) == fingerprints.of(picture)
    expect is_copy(firsts.get_or_insert(fingerprints.of(picture), picture), picture)
  }
}
