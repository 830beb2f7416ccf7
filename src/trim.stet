// A length of trim is one picture, laid again and again from the left edge.
import ./strip { Side, Strip }

// Each pixel of the trim is the picture's own, and it ends just where the picture starts over.
pub spec fn repeats(laid: Strip, picture: Strip) -> Bool {
  strip.is_turned(picture, picture, laid.width % picture.width)
    and laid.rows.size == picture.rows.size
    and every y in 0..laid.rows.size {
      every x in 0..laid.width { laid.rows[y][x] == picture.rows[y][x % picture.width] }
    }
}

// Read from column `cut` and on round the join, the picture is the same as from its left edge.
fn starts_over_at(picture: Strip, cut: Int) -> Bool {
  require 0 <= cut < picture.width

  rest = picture.width - cut
  picture.rows.all(row => row[cut..] == row[..rest] and row[..cut] == row[rest..])
}

// Returns none if the trim would stop partway through the pattern, so that its sides wouldn't join.
pub fn lay(picture: Strip, length: Side) -> Strip? {
  claim if result is some(laid) { laid.width == length and repeats(laid, picture) }

  if not starts_over_at(picture, length % picture.width) { return none }

  rows = picture.rows.map(row => List.filled_by(length, x => row[x % picture.width]))
  Strip { width: length, rows }
}
