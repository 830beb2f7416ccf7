// Finds the connected marks in a strip, both dark and pale. Pixels are connected if they share an
// edge, and the last column shares one with the first.
import ./strip { Strip, Tone }

// A mark's part of one row. It lies in `left..right`, and has fewer pixels than that if it has
// gaps. Columns aren't wrapped, so a mark that crosses the join keeps its shape.
pub data Span { left: Int, right: Int, pixels: Int }

// There's a span for each row, from `bottom` up.
pub data Mark { tone: Tone, bottom: Int, spans: List<Span> }

pub fn Mark.area(self) -> Int { @spans.sum(span => span.pixels) }
pub fn Mark.height(self) -> Int { @spans.size }

// A mark is cut if it reaches the strip's top or bottom row, since there may have been more of it.
pub fn Mark.is_cut(self, strip_height: Int) -> Bool {
  @bottom == 0 or @bottom + @height() == strip_height
}

fn Mark.add_run(edit self, y: Int, left: Int, right: Int) {
  if y == @bottom + @height() { @spans.push(Span { left, right, pixels: 0 }) }

  edit span = @spans[y - @bottom]
  span.left = min(span.left, left)
  span.right = max(span.right, right)
  span.pixels += right - left
}

// The tone of each pixel that isn't in a mark yet.
type Unclaimed { width: strip.Side, tones: List<Tone?> }

fn Unclaimed.index(self, x: Int, y: Int) -> Int {
  y * @width + if 0 <= x < @width { x } else { x.floor_mod(@width) }
}

fn Unclaimed.take_pixel(edit self, x: Int, y: Int, tone: Tone) -> Bool {
  edit unclaimed = @tones[@index(x, y)]
  if unclaimed != tone { return false }
  unclaimed = none
  true
}

// Takes the whole mark whose lowest row has the pixel at (x, bottom).
fn Unclaimed.take_mark(edit self, x: Int, bottom: Int, tone: Tone) -> Mark {
  height = @tones.size / @width
  var mark = Mark { tone, bottom, spans: [] }
  var to_search: List<(Int, Int, Int)> = [(bottom, x, x + 1)]
  while to_search.pop() is some((y, start, end)) {
    for column in start..end {
      if not @take_pixel(column, y, tone) { continue }

      var left = column, right = column + 1
      while @take_pixel(left - 1, y, tone) { left -= 1 }
      while @take_pixel(right, y, tone) { right += 1 }
      mark.add_run(y, left, right)
      if y > bottom { to_search.push((y - 1, left, right)) }
      if y + 1 < height { to_search.push((y + 1, left, right)) }
    }
  }

  mark
}

pub fn find(picture: Strip) -> List<Mark> {
  var unclaimed = Unclaimed { width: picture.width, tones: [] }
  for row in picture.rows {
    for pixel in row { unclaimed.tones.push(strip.tone_of(pixel)) }
  }

  var found = List<Mark>()
  for y in 0..picture.height() {
    for x in 0..picture.width {
      tone = unclaimed.tones[unclaimed.index(x, y)] else continue
      found.push(unclaimed.take_mark(x, y, tone))
    }
  }

  found
}

// The most rows that a cut mark of this tone spans, or 0 if there's none.
pub fn tallest_cut(picture: Strip, tone: Tone) -> Int {
  claim every mark in find(picture) {
    if mark.tone == tone and mark.is_cut(picture.height()) { mark.height() <= result }
  }

  claim result == 0 or any mark in find(picture) {
    mark.tone == tone and mark.is_cut(picture.height()) and mark.height() == result
  }

  cut = find(picture).filter(mark => mark.tone == tone and mark.is_cut(picture.height()))
  cut.map(mark => mark.height()).max() else 0
}
