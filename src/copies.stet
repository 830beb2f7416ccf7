// Tells whether one picture is another, slid round its join.
import ./strip { Strip }

pub fn is_copy(picture: Strip, other: Strip) -> Bool {
  claim result == strip.are_copies(picture, other)

  for turn in 0..picture.width {
    if picture.turns_into(other, turn) { return true }
  }

  false
}
