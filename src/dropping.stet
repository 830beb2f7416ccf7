// Removes the marks of one tone that a strip's top or bottom has cut.
import ./strip { Strip, Tone }

data Pixel { x: Int, y: Int }

// The last column is beside the first. A pixel on the top or bottom row has a neighbor that's
// outside the strip.
fn Pixel.neighbors(self, width: Int) -> [Pixel; 4] {
  [
    Pixel { x: if @x == 0 { width - 1 } else { @x - 1 }, y: @y },
    Pixel { x: if @x == width - 1 { 0 } else { @x + 1 }, y: @y },
    Pixel { x: @x, y: @y - 1 },
    Pixel { x: @x, y: @y + 1 },
  ]
}

pub fn without_cut_marks(take picture: Strip, tone: Tone) -> Strip {
  (width, height) = (picture.width, picture.height())

  // A queue only holds the front of the flood, where a stack could hold most of a large mark.
  var rows = picture.rows, to_visit = Deque<Pixel>()
  for x in 0..width {
    to_visit.push_back(Pixel { x, y: 0 })
    to_visit.push_back(Pixel { x, y: height - 1 })
  }

  while to_visit.pop_front() is some(pixel) {
    if not (0 <= pixel.y < height) or rows[pixel.y][pixel.x] != tone.is_dark { continue }

    rows[pixel.y][pixel.x] = not tone.is_dark
    for neighbor in pixel.neighbors(width) { to_visit.push_back(neighbor) }
  }

  Strip { width, rows }
}
