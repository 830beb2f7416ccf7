import graph
import ./samples { sketch }

fn dark_marks(lines: [Str]) -> List<Mark> { find(sketch(lines)).filter(mark => mark.tone == :dark) }

test "a mark that crosses the join is one mark, and keeps its shape" {
  spans: List<Span> = [
    Span { left: -1, right: 2, pixels: 3 },
    Span { left: 0, right: 1, pixels: 1 },
  ]
  expect dark_marks(["#....", "##..#", "....."]) == [Mark { tone: :dark, bottom: 1, spans }]
}

test "marks that only touch at a corner are apart" { expect dark_marks(["#..", ".#."]).size == 2 }

test "a span covers the gaps in its row" {
  expect dark_marks([".#.#.", ".###."])[0].spans[1] == Span { left: 1, right: 4, pixels: 2 }
}

test "marks on the top and bottom rows are cut" {
  expect dark_marks(["#...", "..#.", "#..."]).map(mark => mark.is_cut(3)) == [true, false, true]
}

// Each mark's tone, lowest row and pixels in each row, found by joining every pair of neighbors.
fn plain_marks(pixels: [Bool], width: Int) -> List<(Bool, Int, List<Int>)> {
  var sets = graph.UnionFind.new()
  for at, pixel in pixels {
    for other in [at / width * width + (at + 1) % width, at + width] {
      if pixels.get(other) == pixel { _ = sets.union(at, other) }
    }
  }

  var members = Map<Int, List<Int>>()
  for at in 0..pixels.size { members.get_or_insert(sets.find(at), []).push(at) }
  members.values().map(group => {
    var by_row = Map<Int, Int>()
    for at in group { by_row.increment(at / width) }
    (pixels[group[0]], group[0] / width, by_row.values())
  })
}

type SmallSide = Int where 1 <= it <= 8

test "matches a plain model" (noise: [Bool; 64], width: SmallSide, height: SmallSide) {
  pixels = noise[..width * height]
  rows = List.filled_by(height, y => copy pixels[y * width..(y + 1) * width])
  found = find(Strip { width, rows })
  expect found.map(mark => (mark.tone.is_dark, mark.bottom, mark.spans.map(span => span.pixels)))
    == plain_marks(pixels, width)
}

fn dark_spans(rows: List<List<Bool>>, ends: fn(Span) -> (Int, Int)) -> List<List<(Int, Int)>> {
  find(Strip { width: 7, rows })
    .filter(mark => mark.tone == :dark)
    .map(mark => mark.spans.map(ends))
    .sorted()
}

test "a mark's spans are the same seen in a mirror" (noise: [Bool; 36]) {
  // The pale first column keeps dark marks from going all the way round.
  rows = List.filled_by(6, y => List.filled_by(7, x => x > 0 and noise[6 * y + x - 1]))
  expect dark_spans(rows, span => (span.left, span.right))
    == dark_spans(rows.map(row => row.reversed()), span => (7 - span.right, 7 - span.left))
}
