// A length of trim is one picture, laid again and again from the left edge.
import ./strip { Side, Strip }

// Each pixel of the trim is the picture's own, and it ends just where the picture starts over.
pub spec fn repeats(laid: Strip, picture: Strip) -> Bool {
  strip.is_turned(picture, picture, laid.width % picture.width)
    and laid.rows.size == picture.rows.size
    and every y in 0..laid.rows.size {
      every x in 0..laid.width { laid.rows[y][x] == picture.rows[y][x % picture.width] }
    }
}

// Returns none if the trim would stop partway through the pattern, so that its sides wouldn't join.
pub fn lay(picture: Strip, length: Side) -> Strip? {
  claim never panics
  claim terminates
  claim if result is some(laid) { laid.width == length and repeats(laid, picture) }
  claim (result is not none) == strip.is_turned(picture, picture, length % picture.width)
  claim if length % picture.width == 0 { result is not none }

  if not picture.turns_into(picture, length % picture.width) { return none }

  rows = picture.rows.map(row => List.filled_by(length, x => row[x % picture.width]))
  Strip { width: length, rows }
}

// Where one length of trim meets the next, the picture carries on as if it had never been cut.
pub proof fn has_no_seam(laid: Strip, picture: Strip) {
  require repeats(laid, picture)
  claim every y in 0..laid.rows.size {
    every x in 0..laid.width {
      laid.rows[y][x] == picture.rows[y][(laid.width + x) % picture.width]
    }
  }
}
