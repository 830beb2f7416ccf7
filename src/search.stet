// Looks for the borders that are closest to a request. Each attempt refines a guess of its own and
// offers one border, so the results aren't small variations on each other.
import parallel
import random
import ./border { Border }
import ./copies
import ./guesses
import ./picking { is_match }
import ./request { Request }
import ./strip { Tone }

pub type Count = Int where 1 <= it <= 100_000

pub data Effort { seed: u64, attempts: Count, runs: Count }

// How many of an attempt's runs are fresh guesses, before it starts to refine the best of them.
const scouting_runs = 40

// Lower is better, and a border that has earned the label beats any that only has a likeness.
fn rank(found: Border, wanted: Request) -> (Bool, Int) {
  (not is_match(found, wanted), wanted.distance(found.measured))
}

fn attempt(wanted: Request, effort: Effort, number: Int) -> Border? {
  claim border.from_plan.calls.size == effort.runs
  claim every border.from_plan(_, _) returned tried { is_no_worse(result, tried, wanted) }
  claim if result is some(found) { guesses.suits(found.plan, wanted) }
  claim if result is some(found) { (found.drop is not none) == wanted.whole }

  var rng = random.stream(effort.seed, number), best: Border? = none
  for run in 0..effort.runs {
    // A match is only replaced by one that's as close, so the leader beats every run so far.
    invariant every border.from_plan(_, _) returned tried { is_no_worse(best, tried, wanted) }

    plan = match best {
      some(leader) if run >= scouting_runs => guesses.varied(leader.plan, edit rng)
      else => guesses.fresh(wanted, edit rng)
    }

    drop: Tone? = if wanted.whole { guesses.likely_tone(plan, wanted.texture) } else { none }
    found = border.from_plan(plan, drop) else continue
    if found.measured.likeness != wanted.texture { continue }
    if best is some(leader) and rank(leader, wanted) < rank(found, wanted) { continue }
    best = found
  }

  best
}

// Whether `best` is a match that's at least as close as this run, if the run is a match.
spec fn is_no_worse(best: Border?, run: Border?, wanted: Request) -> Bool {
  found = run else return true
  if not is_match(found, wanted) { return true }

  best is some(kept)
    and is_match(kept, wanted)
    and wanted.distance(kept.measured) <= wanted.distance(found.measured)
}

// Returns up to `keep` matches, closest first.
pub fn find(wanted: Request, effort: Effort, keep: Count) -> List<Border> {
  claim every found in result { found.measured.label() == wanted.texture }
  claim every found in result { guesses.suits(found.plan, wanted) }
  claim every found in result { (found.drop is not none) == wanted.whole }
  claim result.size <= keep
  claim copies.has_no_copies(result)
  claim every at in 1..result.size {
    wanted.distance(result[at - 1].measured) <= wanted.distance(result[at].measured)
  }

  claim every number in 0..effort.attempts {
    if attempt(wanted, effort, number) is some(found) and is_match(found, wanted) {
      picking.is_treated_fairly(found, result, wanted, keep)
    }
  }

  outcomes = parallel.filled_by(effort.attempts, number => attempt(wanted, effort, number))
  picking.closest(outcomes.filter_map(outcome => outcome), wanted, keep)
}
