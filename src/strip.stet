// A picture, in two tones. A pixel is true where it has pigment. Row 0 grew first, and is
// drawn at the bottom.

pub const max_side = 65_535

pub type Side = Int where 1 <= it <= max_side

pub table Tone | is_dark: Bool {
  dark         | true
  pale         | false
}

pub fn tone_of(pixel: Bool) -> Tone {
  if pixel { :dark } else { :pale }
}

pub data Strip { width: Side, rows: List<List<Bool>> }
  where 1 <= rows.size <= max_side and rows.all(row => row.size == width)

// Why a run is discarded.
pub type Dud = blank | solid

pub fn Strip.height(self) -> Side { @rows.size }
pub fn Strip.area(self) -> Int { @width * @height() }
pub fn Strip.inked_area(self) -> Int { @rows.sum(row => row.count(pixel => pixel)) }

pub fn is_plain(row: [Bool]) -> Bool { not (row.has(true) and row.has(false)) }

// What a run has gone, if it's discarded at this plain row.
pub fn dud_like(row: [Bool]) -> Dud {
  if row[0] { :solid } else { :blank }
}

spec fn has_both_tones(row: [Bool]) -> Bool { row.has(true) and row.has(false) }

// The pattern covers 5% to 95% of the strip, and never stops in it for a quarter of the height.
pub spec fn Strip.is_patterned(self) -> Bool {
  inked = @rows.sum(row => row.count(pixel => pixel))
  5 * @width * @rows.size <= 100 * inked <= 95 * @width * @rows.size
    and every end in 1..=@rows.size { 4 * plain_rows_below(@rows, end) < @rows.size }
}

pub spec fn plain_rows_below(rows: [List<Bool>], end: Int) -> Int {
  require 0 <= end <= rows.size
  decreases end

  if end == 0 or has_both_tones(rows[end - 1]) { 0 } else { 1 + plain_rows_below(rows, end - 1) }
}

pub fn Strip.plain_rows_at_top(self) -> Int {
  claim result == plain_rows_below(@rows, @rows.size)

  var count = 0
  while count < @height() and is_plain(@rows[@height() - 1 - count]) {
    invariant plain_rows_below(@rows, @rows.size)
      == count + plain_rows_below(@rows, @rows.size - count)

    count += 1
  }

  count
}

// A few plain rows are allowed, since they can lie between rows of dots. Pixels can't show whether
// the pattern comes back after the last row, so `Plan.grow_or_discard` checks that as well.
pub fn Strip.dud(self) -> Dud? {
  claim (result is none) == @is_patterned()

  inked = @inked_area()
  if inked * 20 < @area() { return :blank }
  if inked * 20 > @area() * 19 { return :solid }

  var plain_rows = 0
  for y, row in @rows {
    invariant plain_rows == plain_rows_below(@rows, y)
    invariant every end in 1..=y { 4 * plain_rows_below(@rows, end) < @rows.size }

    if not is_plain(row) {
      plain_rows = 0
      continue
    }

    plain_rows += 1
    if plain_rows * 4 >= @height() { return dud_like(row) }
  }

  none
}

// The column that's `turn` to the right of `x`, round the join.
pub spec fn Strip.column_after(self, x: Int, turn: Int) -> Int {
  if x + turn < @width { x + turn } else { x + turn - @width }
}

// It's the same picture, cut at another column.
pub spec fn is_turned(picture: Strip, turned: Strip, turn: Int) -> Bool {
  0 <= turn <= picture.width
    and turned.width == picture.width
    and turned.rows.size == picture.rows.size
    and every y in 0..picture.rows.size {
      every x in 0..picture.width {
        turned.rows[y][x] == picture.rows[y][picture.column_after(x, turn)]
      }
    }
}

// Read from column `turn` and on round the join, this is the other picture.
pub fn Strip.turns_into(self, other: Strip, turn: Int) -> Bool {
  require 0 <= turn < @width
  claim result == is_turned(self, other, turn)

  if other.width != @width or other.height() != @height() { return false }

  rest = @width - turn
  for y, row in @rows {
    if row[turn..] != other.rows[y][..rest] or row[..turn] != other.rows[y][rest..] { return false }
  }

  true
}
