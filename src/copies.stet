// Leaves out the borders that are copies of earlier ones.
import ./border { Border }
import ./fingerprints
import ./strip { Strip }

// Sliding one field round its join, by some columns or none, gives the other. Making a field could
// run out of memory, so a proof has to ask that it returns.
pub spec fn are_copies(found: Border, other: Border) -> Bool {
  opaque

  found.field() returns _
    and other.field() returns _
    and any turn in 0..found.field().width { strip.is_turned(found.field(), other.field(), turn) }
}

pub spec fn has_no_copies(borders: [Border]) -> Bool {
  every later in 0..borders.size {
    every earlier in 0..later { not are_copies(borders[earlier], borders[later]) }
  }
}

// Returns the positions of the first `keep` borders that aren't copies of earlier ones.
pub fn first_distinct(borders: [Border], keep: Size) -> List<Int> {
  claim result.size <= keep and are_distinct(result, borders)
  claim every at in 0..borders.size {
    is_represented(at, result, borders)
      or (result.size == keep and every kept in result { kept < at })
  }

  var picked = List<Int>(), by_fingerprint = Map<u64, List<Int>>()
  for at, found in borders {
    // The claims hold of the borders so far.
    invariant picked.size <= keep and are_distinct(picked, borders)
    invariant every done in 0..at { is_represented(done, picked, borders) }

    // The map has just the picks, each under its fingerprint.
    invariant every _, alike in by_fingerprint {
      every kept in alike { picked.has(kept) }
    }

    invariant every kept in picked {
      0 <= kept < at and by_fingerprint.get(borders[kept].fingerprint)?.has(kept) == true
    }

    if picked.size == keep { break }

    // Only a pick with the same fingerprint can be a copy, so few fields have to be made again.
    edit alike = by_fingerprint.get_or_insert(found.fingerprint, [])
    if alike.any(kept => is_copy(borders[kept].field(), found.field())) { continue }

    prove every kept in picked { not are_copies(borders[kept], found) } by {
      share_a_fingerprint(borders[kept], found)
    }

    alike.push(at)
    picked.push(at)
  }

  picked
}

fn is_copy(picture: Strip, other: Strip) -> Bool {
  claim result == any turn in 0..picture.width { strip.is_turned(picture, other, turn) }

  for turn in 0..picture.width {
    if picture.turns_into(other, turn) { return true }
  }

  false
}

// The positions are in order, and no two of their borders are copies.
spec fn are_distinct(picked: [Int], borders: [Border]) -> Bool {
  (every kept in picked { 0 <= kept < borders.size }) and every later in 0..picked.size {
    every earlier in 0..later {
      picked[earlier] < picked[later]
        and not are_copies(borders[picked[earlier]], borders[picked[later]])
    }
  }
}

// The border at this position was picked, or an earlier copy of it was.
pub spec fn is_represented(at: Int, picked: [Int], borders: [Border]) -> Bool {
  require 0 <= at < borders.size

  any kept in picked {
    kept == at or (0 <= kept < at and are_copies(borders[kept], borders[at]))
  }
}

proof fn share_a_fingerprint(found: Border, other: Border) {
  claim if are_copies(found, other) { found.fingerprint == other.fingerprint }

  fingerprints.survive_turning(found.field(), other.field())
}
