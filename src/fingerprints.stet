// A fingerprint is a hash of a picture that doesn't depend on where its join is.
import splitmix
import ./strip { Strip }

// Sliding a picture round keeps its fingerprint, and other pictures hardly ever share one.
pub fn of(picture: Strip) -> u64 { least_hash(column_hashes(picture), 1) }

// The hash of one thing followed by another. `mix` leaves 0 as it is, so without the 1, pale pixels
// and blank columns would add nothing at the start, and different pictures would share a hash.
fn joined_hash(hash: u64, next: u64) -> u64 { splitmix.mix(hash +% 1) +% next }

spec fn column_hash(picture: Strip, x: Int, rows: Int) -> u64 {
  require 0 <= x < picture.width, 0 <= rows <= picture.rows.size
  decreases rows

  if rows == 0 { return 0 }
  joined_hash(column_hash(picture, x, rows - 1), u64(picture.rows[rows - 1][x]))
}

fn column_hashes(picture: Strip) -> List<u64> {
  claim result.size == picture.width
  claim every x in 0..picture.width { result[x] == column_hash(picture, x, picture.rows.size) }

  var hashes = List.filled(picture.width, u64(0))
  for row in picture.rows {
    hashes = List.filled_by(picture.width, x => joined_hash(hashes[x], u64(row[x])))
  }

  hashes
}

// Each given hash covers `reach` columns, from its own on round the join. Joining it to the one
// that starts where it ends makes a hash of twice as many.
fn double_width_hashes(hashes: [u64], reach: Int) -> List<u64> {
  require 0 < reach < hashes.size
  claim result.size == hashes.size
  claim every x in 0..hashes.size {
    result[x] == joined_hash(hashes[x], hash_after(hashes, x, reach))
  }

  List.filled_by(hashes.size, x => joined_hash(hashes[x], hash_after(hashes, x, reach)))
}

fn hash_after(hashes: [u64], x: Int, turn: Int) -> u64 {
  require 0 <= x < hashes.size, 0 <= turn < hashes.size

  hashes[if x + turn < hashes.size { x + turn } else { x + turn - hashes.size }]
}

// Once every hash covers the whole picture, the least of them doesn't depend on where the join is.
fn least_hash(hashes: [u64], reach: Int) -> u64 {
  require reach > 0, hashes.size > 0
  decreases max(hashes.size - reach, 0)

  if reach >= hashes.size { return hashes.min() else panic("a picture has a column") }
  least_hash(double_width_hashes(hashes, reach), 2 * reach)
}

proof fn turning_keeps_least_hash(hashes: List<u64>, turned: List<u64>, turn: Int, reach: Int) {
  require 0 <= turn < hashes.size <= strip.max_side,
    turned.size == hashes.size,
    0 < reach <= 2 * strip.max_side
  require every x in 0..hashes.size { turned[x] == hash_after(hashes, x, turn) }
  claim least_hash(turned, reach) == least_hash(hashes, reach)
  decreases max(hashes.size - reach, 0)

  if reach < hashes.size {
    turning_keeps_least_hash(
      double_width_hashes(hashes, reach),
      double_width_hashes(turned, reach),
      turn,
      2 * reach,
    )
  } else {
    prove every x in 0..hashes.size {
      hashes[x] == turned[if x >= turn { x - turn } else { x - turn + hashes.size }]
    }
  }
}

proof fn turning_keeps_column_hash(picture: Strip, turned: Strip, turn: Int, rows: Int) {
  require strip.is_turned(picture, turned, turn), 0 <= rows <= picture.rows.size
  claim every x in 0..picture.width {
    column_hash(turned, x, rows) == column_hash(picture, picture.column_after(x, turn), rows)
  }

  decreases rows

  if rows > 0 { turning_keeps_column_hash(picture, turned, turn, rows - 1) }
}

pub proof fn survive_turning(picture: Strip, other: Strip) {
  claim every turn in 0..picture.width {
    if strip.is_turned(picture, other, turn) { of(picture) == of(other) }
  } by {
    turning_keeps_column_hash(picture, other, turn, picture.rows.size)
    turning_keeps_least_hash(column_hashes(picture), column_hashes(other), turn, 1)
  }
}
