// A length of trim is one picture, laid again and again from the left edge.
import ./strip { Side, Strip }

// Read from column `cut` and on round the join, the picture is the same as from its left edge.
fn starts_over_at(picture: Strip, cut: Int) -> Bool {
  require 0 <= cut < picture.width

  rest = picture.width - cut
  picture.rows.all(row => row[cut..] == row[..rest] and row[..cut] == row[rest..])
}

// Returns none if the trim would stop partway through the pattern, so that its sides wouldn't join.
pub fn lay(picture: Strip, length: Side) -> Strip? {
  if not starts_over_at(picture, length % picture.width) { return none }

  rows = picture.rows.map(row => List.filled_by(length, x => row[x % picture.width]))
  Strip { width: length, rows }
}
