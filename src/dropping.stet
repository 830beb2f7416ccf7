// Removes the marks of one tone that a strip's top or bottom has cut.
import ./strip { Strip, Tone }

part flooding

data Pixel { x: Int, y: Int }

spec fn is_inside(picture: Strip, pixel: Pixel) -> Bool {
  0 <= pixel.x < picture.width and 0 <= pixel.y < picture.rows.size
}

spec fn has_tone(picture: Strip, tone: Tone, pixel: Pixel) -> Bool {
  is_inside(picture, pixel) and picture.rows[pixel.y][pixel.x] == tone.is_dark
}

spec fn is_on_edge(picture: Strip, pixel: Pixel) -> Bool {
  pixel.y == 0 or pixel.y == picture.rows.size - 1
}

// That may be across the join. A corner isn't enough.
spec fn share_a_side(a: Pixel, b: Pixel, width: Int) -> Bool {
  (across, up) = (max(a.x - b.x, b.x - a.x), max(a.y - b.y, b.y - a.y))
  (across == 0 and up == 1) or (up == 0 and (across == 1 or across == width - 1))
}

// A path of up to this many steps leads from the pixel to the top or bottom row, all in this tone.
spec fn reaches_edge(picture: Strip, tone: Tone, pixel: Pixel, steps: Int) -> Bool {
  decreases max(steps, 0)

  if steps < 0 or not has_tone(picture, tone, pixel) { return false }
  if is_on_edge(picture, pixel) { return true }
  steps > 0 and any next: Pixel {
    share_a_side(pixel, next, picture.width) and reaches_edge(picture, tone, next, steps - 1)
  }
}

spec data Steps { count: Int }  // Unlike an Int, this has no limit.

// The pixel is part of a cut mark of this tone.
spec fn is_in_cut_mark(picture: Strip, tone: Tone, pixel: Pixel) -> Bool {
  any steps: Steps { reaches_edge(picture, tone, pixel, steps.count) }
}

// The last column is beside the first. A pixel on the top or bottom row has a neighbor that's
// outside the strip.
fn Pixel.neighbors(self, width: Int) -> [Pixel; 4] {
  [
    Pixel { x: if @x == 0 { width - 1 } else { @x - 1 }, y: @y },
    Pixel { x: if @x == width - 1 { 0 } else { @x + 1 }, y: @y },
    Pixel { x: @x, y: @y - 1 },
    Pixel { x: @x, y: @y + 1 },
  ]
}

pub fn without_cut_marks(picture: Strip, tone: Tone) -> Strip {
  claim never panics
  claim terminates
  claim result.width == picture.width and result.rows.size == picture.rows.size

  // Every pixel of a cut mark changes tone, and no other pixel does.
  claim every pixel: Pixel {
    if is_inside(picture, pixel) {
      (result.rows[pixel.y][pixel.x] != picture.rows[pixel.y][pixel.x])
        == is_in_cut_mark(picture, tone, pixel)
    }
  }

  // So no mark is partly rubbed out, and none is left on an edge.
  claim every kept: Pixel, next: Pixel {
    if has_tone(result, tone, kept) and share_a_side(kept, next, picture.width) {
      has_tone(result, tone, next) == has_tone(picture, tone, next)
    }
  }

  claim not result.rows[0].has(tone.is_dark)
  claim not result.rows[result.rows.size - 1].has(tone.is_dark)

  (width, height) = (picture.width, picture.height())

  // A queue only holds the front of the flood, where a stack could hold most of a large mark.
  var rows = picture.rows, to_visit = Deque<Pixel>()
  for x in 0..width {
    invariant every pixel: Pixel {
      to_visit.has(pixel) == (0 <= pixel.x < x and is_on_edge(picture, pixel))
    }

    to_visit.push_back(Pixel { x, y: 0 })
    to_visit.push_back(Pixel { x, y: height - 1 })
  }

  while to_visit.pop_front() is some(pixel) {
    invariant stays_in_cut_marks(picture, tone, rows, to_visit)
    invariant misses_nothing(picture, tone, rows, to_visit)

    // Each pixel is dropped once at most, so the loop ends.
    decreases (area_of(rows, tone), to_visit.size)

    if not (0 <= pixel.y < height) or rows[pixel.y][pixel.x] != tone.is_dark { continue }

    proof cut_spreads(picture, tone, pixel)
    rows[pixel.y][pixel.x] = not tone.is_dark
    for neighbor in pixel.neighbors(width) { to_visit.push_back(neighbor) }
  }

  proof flood_is_complete(picture, tone, rows)
  proof edges_are_clear(picture, tone, rows)
  Strip { width, rows }
}

// The same marks are dropped, wherever the join falls.
pub proof fn makes_no_seam(picture: Strip, turned: Strip, turn: Int, tone: Tone) {
  require strip.is_turned(picture, turned, turn)
  claim strip.is_turned(without_cut_marks(picture, tone), without_cut_marks(turned, tone), turn)

  prove every y in 0..picture.rows.size, x in 0..picture.width {
    without_cut_marks(turned, tone).rows[y][x]
      == without_cut_marks(picture, tone).rows[y][picture.column_after(x, turn)]
  } by {
    spec pixel = Pixel { x, y }
    spec home = moved(picture, pixel, turn)

    // A path to the edge in either picture is also one in the other.
    stays_cut(picture, turned, turn, tone, pixel)
    stays_cut(turned, picture, picture.width - turn, tone, home)
  }
}
