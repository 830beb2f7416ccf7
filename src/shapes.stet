// Names the shape of one mark. The slopes of its two edges say what it could be, and its overlap
// with an ideal triangle, band or ellipse says which of those it's most like.
import math { pi }
import ./marks { Mark }

pub type Texture = tents | stripes | dots

pub data Shape {
  texture: Texture,
  fit: F64,    // The area shared with the ideal shape, over the area that either covers.
  size: F64,   // Pixels across a tent's base, a stripe or a dot.
  angle: F64,  // How steep its edges are on average, in degrees from level.
}

const min_rows = 3
const min_fit = 0.75

// A straight line through a mark's rows. Its slope is in columns for each row, so 0 is upright.
data Line { start: F64, slope: F64 }

fn Line.at(self, row: Int) -> F64 { @start + @slope * F64(row) }
fn Line.angle(self) -> F64 { 90.0 - @slope.abs().atan().to_degrees() }

// The least-squares line through one column for each row.
fn fit_line(columns: [Int]) -> Line {
  require columns.size >= 2

  middle = F64(columns.size - 1) / 2.0
  var covariance = 0.0, variance = 0.0
  for row, column in columns {
    covariance += F64(column - columns[0]) * (F64(row) - middle)
    variance += (F64(row) - middle).powi(2)
  }

  slope = covariance / variance
  Line { start: F64(columns.sum()) / F64(columns.size) - slope * middle, slope }
}

data Outline { left: Line, right: Line, height: F64, mean_width: F64, widest: F64 }

fn outline_of(mark: Mark) -> Outline {
  require mark.spans.size >= min_rows

  Outline {
    left: fit_line(mark.spans.map(span => span.left)),
    right: fit_line(mark.spans.map(span => span.right)),
    height: F64(mark.height()),
    mean_width: F64(mark.area()) / F64(mark.height()),
    widest: F64(mark.spans.map(span => span.right - span.left).max() else panic("it has rows")),
  }
}

fn Outline.spine(self) -> Line {
  Line { start: (@left.start + @right.start) / 2.0, slope: (@left.slope + @right.slope) / 2.0 }
}

fn Outline.length(self) -> F64 { @height * (1.0 + @spine().slope.powi(2)).sqrt() }

fn Outline.size_as(self, texture: Texture) -> F64 {
  match texture {
    :tents => @widest
    :stripes => @mean_width * @height / @length()
    :dots => (@widest + @height) / 2.0
  }
}

// A tent or a dot has to be seen whole, since half a dot looks much like a tent.
fn Outline.could_be(self, texture: Texture, is_cut: Bool) -> Bool {
  match texture {
    :tents => not is_cut
      and @left.slope * @right.slope < 0.0
      and 33.0 <= @left.angle() <= 75.0
      and 33.0 <= @right.angle() <= 75.0
    :stripes => 25.0 <= @spine().angle() <= 65.0 and @length() >= 4.0 * @size_as(:stripes)
    :dots => not is_cut
      and @spine().angle() >= 75.0
      and max(@widest, @height) <= 1.35 * min(@widest, @height)
  }
}

// The width of the ideal shape with this height and area, `level` of the way up.
fn Outline.ideal_width(self, texture: Texture, level: F64) -> F64 {
  @mean_width * match texture {
    :tents => if @left.slope > @right.slope { 2.0 * (1.0 - level) } else { 2.0 * level }
    :stripes => 1.0
    :dots => 8.0 / pi * (level * (1.0 - level)).sqrt()
  }
}

fn fit_to(texture: Texture, mark: Mark, outline: Outline) -> F64 {
  var shared_area = 0.0, ideal_area = 0.0
  for row, span in mark.spans {
    center = outline.spine().at(row)
    width = outline.ideal_width(texture, (F64(row) + 0.5) / outline.height)
    overlap = min(F64(span.right), center + width / 2.0) - max(F64(span.left), center - width / 2.0)
    shared_area += max(overlap, 0.0) * F64(span.pixels) / F64(span.right - span.left)
    ideal_area += width
  }

  shared_area / (F64(mark.area()) + ideal_area - shared_area)
}

pub fn recognize(mark: Mark, strip_height: Int) -> Shape? {
  // A mark that touches the top or the bottom row is never taken for a tent or a dot.
  claim if result is some(shape) and shape.texture != :stripes {
    mark.bottom != 0 and mark.bottom + mark.spans.size != strip_height
  }

  claim if result is some(shape) and shape.texture == :stripes {
    25.0 <= outline_of(mark).spine().angle() <= 65.0
      and outline_of(mark).length() >= 4.0 * shape.size
  }

  if mark.height() < min_rows { return none }

  outline = outline_of(mark)
  Texture.all
    .filter(texture => outline.could_be(texture, mark.is_cut(strip_height)))
    .map(texture => Shape {
      texture,
      fit: fit_to(texture, mark, outline),
      size: outline.size_as(texture),
      angle: (outline.left.angle() + outline.right.angle()) / 2.0,
    })
    .filter(shape => shape.fit >= min_fit)
    .max_by(shape => shape.fit)
}
