// Picks the closest matches from the borders that a search's attempts have offered.
import ./border { Border }
import ./copies { has_no_copies }
import ./request { Request }

pub fn is_match(found: Border, wanted: Request) -> Bool { found.measured.label() == wanted.texture }

// Returns up to `keep` matches, closest first. Of any that are copies, only the first is kept.
pub fn closest(offered: [Border], wanted: Request, keep: Size) -> List<Border> {
  claim result.size <= keep and has_no_copies(result)
  claim every kept in result { is_match(kept, wanted) }
  claim every kept in result {
    any found in offered { identical(kept, found) }
  }

  claim every at in 1..result.size {
    wanted.distance(result[at - 1].measured) <= wanted.distance(result[at].measured)
  }

  // No match is dropped for one that's further off.
  claim every found in offered {
    if is_match(found, wanted) { is_treated_fairly(found, result, wanted, keep) }
  }

  var matches = offered.filter(found => is_match(found, wanted))
  matches.sort_by(found => wanted.distance(found.measured))
  prove every later in 0..matches.size {
    every earlier in 0..later { is_as_close(matches[earlier], matches[later], wanted) }
  }

  positions = copies.first_distinct(matches, keep)
  picked = positions.map(at => matches[at])
  prove every at in 1..picked.size { is_as_close(picked[at - 1], picked[at], wanted) }
  prove has_no_copies(picked)
  prove every at in 0..matches.size { is_treated_fairly(matches[at], picked, wanted, keep) } by {
    cases copies.is_represented(at, positions, matches)
  }

  prove every found in offered {
    if is_match(found, wanted) {
      any at in 0..matches.size { identical(matches[at], found) }
    }
  }

  picked
}

// The match was kept, or a copy that's as close was, or all the room went to ones that are as
// close.
pub spec fn is_treated_fairly(
  found: Border,
  picked: [Border],
  wanted: Request,
  keep: Size,
) -> Bool {
  (any kept in picked { identical(kept, found) })
    or (any kept in picked {
      copies.are_copies(kept, found) and is_as_close(kept, found, wanted)
    })
    or (picked.size == keep and every kept in picked { is_as_close(kept, found, wanted) })
}

// Scoring can panic, so this only compares the scores that it returns.
spec fn is_as_close(kept: Border, found: Border, wanted: Request) -> Bool {
  opaque

  not (wanted.distance(kept.measured) returns _ and wanted.distance(found.measured) returns _)
    or wanted.distance(kept.measured) <= wanted.distance(found.measured)
}
