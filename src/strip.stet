// A finished picture, in two tones. A pixel is true where it has pigment. Row 0 grew first, and is
// drawn at the bottom.

pub type Side = Int where 1 <= it <= 65_535

pub data Strip { width: Side, rows: List<List<Bool>> }
  where 1 <= rows.size <= 65_535 and rows.all(row => row.size == width)

// Why a run is discarded.
pub type Dud = blank | solid

pub fn Strip.height(self) -> Side { @rows.size }
pub fn Strip.area(self) -> Int { @width * @height() }
pub fn Strip.inked_area(self) -> Int { @rows.sum(row => row.count(pixel => pixel)) }

fn is_plain(row: [Bool]) -> Bool { not (row.has(true) and row.has(false)) }

// A few plain rows are allowed, since they can lie between rows of dots. The last row isn't one of
// those: nothing after it would show that the pattern came back.
pub fn Strip.dud(self) -> Dud? {
  inked = @inked_area()
  if inked * 20 < @area() { return :blank }
  if inked * 20 > @area() * 19 { return :solid }

  var plain_rows = 0
  for y, row in @rows {
    if not is_plain(row) {
      plain_rows = 0
      continue
    }

    plain_rows += 1
    if plain_rows * 4 >= @height() or y == @height() - 1 {
      return if row[0] { :solid } else { :blank }
    }
  }

  none
}
