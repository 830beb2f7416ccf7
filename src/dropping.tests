import graph
import random
import ./marks
import ./samples { draw, sketch }

fn without_dark(lines: [Str]) -> Strip { without_cut_marks(sketch(lines), :dark) }

test "marks on the top and bottom rows go, and a whole one stays" {
  expect without_dark(["##.....", "#..#...", "...#.#.", ".....#."])
    == sketch([".......", "...#...", "...#...", "......."])
}

test "a cut mark is followed across the join, and back toward the edge" {
  expect without_dark(["......", "#..###", "#..#..", "#....."]).inked_area() == 0
  expect without_dark(["......", "###..#", "..#..#", ".....#"]).inked_area() == 0
}

test "a mark that only touches a cut one at a corner stays, even across the join" {
  expect without_dark(["....", ".#.#", "#..."]) == sketch(["....", ".#.#", "...."])
}

test "a whole mark inside a cut one stays" {
  expect without_dark(["#####.", "#...#.", "#.#.#.", "#...#.", "#####."])
    == sketch(["......", "......", "..#...", "......", "......"])
}

test "a pale mark is filled with pigment" {
  expect without_cut_marks(sketch([".###", ".#.#", "####"]), :pale)
    == sketch(["####", "##.#", "####"])
}

// Any size from one pixel up, and anything from scattered specks to one winding mark.
fn noise(seed: u32) -> Strip {
  var rng = random.new(seed)
  (width, height, darkness) = (rng.between(1, 20), rng.between(1, 20), rng.between(20, 80))
  draw(width, height, (_, _) => rng.below(100) < darkness)
}

// Finds each mark by joining every pair of neighbors.
fn plainly_dropped(picture: Strip, tone: Tone) -> Strip {
  width = picture.width
  pixels = picture.rows.flat_map(row => row)
  var sets = graph.UnionFind.new()
  for at, pixel in pixels {
    for other in [at / width * width + (at + 1) % width, at + width] {
      if pixels.get(other) == pixel { _ = sets.union(at, other) }
    }
  }

  var cut = Set<Int>()
  for x in 0..width { cut.extend([sets.find(x), sets.find(pixels.size - 1 - x)]) }
  draw(width, picture.height(), (x, y) => {
    if cut.has(sets.find(y * width + x)) { tone == :pale } else { picture.rows[y][x] }
  })
}

test "matches a plain model" (seed: u32, tone: Tone) {
  expect without_cut_marks(noise(seed), tone) == plainly_dropped(noise(seed), tone)
}

test "the marks that stay are just those that measuring takes for whole" (seed: u32, tone: Tone) {
  picture = noise(seed)
  in_tone = marks.find(picture).filter(mark => mark.tone == tone)
  expect marks.find(without_cut_marks(picture, tone)).filter(mark => mark.tone == tone)
    == in_tone.filter(mark => not mark.is_cut(picture.height()))
}
