// Proposes plans for a search to try. A guess promises nothing, and most grow something other than
// what was asked for. These ranges are just where trials found each texture most often.
import random { Rng }
import ./growth { Plan }
import ./request { Request }
import ./ring { Settings }
import ./shapes { Texture }
import ./strip { Tone }

const base_size = 24  // The size of mark that `base_settings` aims at.

// Small values come up more often than large ones.
fn low_between(edit rng: Rng, low: Int, high: Int) -> Int {
  rng.between(low, rng.between(low, high))
}

fn base_settings(texture: Texture, edit rng: Rng) -> Settings {
  match texture {
    // Activity spreads steadily from cell to cell, and collapses all at once.
    :tents => Settings {
      urge: rng.between(-500, 500),
      excitation: rng.between(450, 900),
      excitation_reach: 1,
      lean: 0,
      inhibition: low_between(edit rng, 5, 150),
      inhibition_reach: rng.between(10, 50),
      drag: low_between(edit rng, 40, 350),
      drag_reach: low_between(edit rng, 0, 24),
      tiring: low_between(edit rng, 80, 900),
      recovery: rng.between(200, 1100),
      stamina: rng.between(250, 800),
      collapse_reach: rng.between(6, 16),
    }
    // Inhibition keeps bands of activity apart, and fatigue keeps them moving. If their trailing
    // cells collapse, they get a toothed edge.
    :stripes => Settings {
      urge: rng.between(-300, 800),
      excitation: rng.between(250, 700),
      excitation_reach: low_between(edit rng, 1, 3),
      lean: rng.between(-100, 100),
      inhibition: rng.between(20, 300),
      inhibition_reach: rng.between(30, 90),
      drag: low_between(edit rng, 20, 300),
      drag_reach: low_between(edit rng, 0, 24),
      tiring: low_between(edit rng, 60, 800),
      recovery: low_between(edit rng, 100, 900),
      stamina: rng.between(200, 900),
      collapse_reach: rng.between(8, 20),
    }
    // Patches swell slowly, and wear out both themselves and the cells around them.
    :dots => Settings {
      urge: rng.between(800, 3000),
      excitation: rng.between(140, 300),
      excitation_reach: rng.between(5, 15),
      lean: 0,
      inhibition: rng.between(100, 300),
      inhibition_reach: rng.between(32, 62),
      drag: rng.between(700, 2100),
      drag_reach: rng.between(19, 32),
      tiring: rng.between(60, 250),
      recovery: rng.between(150, 450),
      stamina: 1000,
      collapse_reach: 0,
    }
  }
}

fn scaled_reach(reach: ring.Reach, percent: Int) -> ring.Reach {
  min((reach * percent + 50) / 100, ring.max_reach)
}

// Longer reaches widen the marks, and slower rates make them taller.
fn enlarged(cells: Settings, percent: Int) -> Settings {
  require percent > 0

  Settings {
    ..cells,
    excitation_reach: max(scaled_reach(cells.excitation_reach, percent), 1),
    inhibition_reach: scaled_reach(cells.inhibition_reach, percent),
    drag_reach: scaled_reach(cells.drag_reach, percent),
    collapse_reach: scaled_reach(cells.collapse_reach, percent),
    tiring: min(cells.tiring * 100 / percent, ring.full_rate),
    recovery: min(cells.recovery * 100 / percent, ring.full_rate),
  }
}

// Tents spread sideways from the few places where they first catch, by about a cell in each row,
// whatever their size. Any gap that's still open at the first row is drawn as a large triangle. In
// this many rows, they can spread from one place all the way round a ring of the default width.
const spreading_rows = 300

// Small dots can begin as tall marks, and a search for whole marks discards a run that has to drop
// one of those. In this many rows, they can settle into dots.
const settling_rows = 300

// Marks under this size can need one of those long warm-ups. A gap seldom stands out among larger
// tents, and `spreading_rows` would slow a default search for them by over a third.
const small_mark_limit = 24

fn warm_up(wanted: Request, edit rng: Rng) -> u16 {
  is_small = wanted.size < small_mark_limit
  if is_small and wanted.texture == :tents { return spreading_rows }
  if is_small and wanted.whole { return settling_rows }

  // Otherwise, larger marks take longer to settle.
  u16(rng.between(3 * wanted.size, 8 * wanted.size))
}

// The strip has the sides that were asked for, and its start doesn't favor the join.
pub spec fn suits(plan: Plan, wanted: Request) -> Bool {
  plan.width == wanted.width and plan.height == wanted.height and plan.first_patch == :anywhere
}

pub fn fresh(wanted: Request, edit rng: Rng) -> Plan {
  claim suits(result, wanted)

  var cells = enlarged(base_settings(wanted.texture, edit rng), 100 * wanted.size / base_size)

  // For tents this reach sets the slope of the sides, which shouldn't change with their size.
  if wanted.texture == :tents { cells.excitation_reach = 1 }
  if wanted.straight { cells.stamina = 1000 }

  wants_pale_marks = wanted.darkness > rng.between(35, 64)
  Plan {
    width: wanted.width,
    height: wanted.height,
    seed: u32.wrap(rng.next()),
    warm_up: warm_up(wanted, edit rng),
    threshold: low_between(edit rng, 1, 700),
    // Tents are usually the resting cells, and other marks the active ones.
    inverted: wants_pale_marks != (wanted.texture == :tents),
    first_patch: :anywhere,
    cells,
  }
}

// The tone that `fresh` meant this plan's marks to have. In trials, a search for whole marks found
// nothing closer by also trying the other tone.
pub fn likely_tone(plan: Plan, texture: Texture) -> Tone {
  if plan.inverted == (texture == :tents) { :dark } else { :pale }
}

// Moves a value by up to about a quarter, and stops at the ends of its range.
fn nudged(value: Int, low: Int, high: Int, edit rng: Rng) -> Int {
  most = value.abs() / 4 + 1
  (value + rng.between(-most, most)).clamp(low, high)
}

fn nudge_one_setting(edit cells: Settings, edit rng: Rng) {
  match rng.below(12) {
    0 => cells.urge = nudged(cells.urge, -5000, 5000, edit rng)
    1 => cells.excitation = nudged(cells.excitation, 0, ring.max_weight, edit rng)
    2 => cells.excitation_reach = nudged(cells.excitation_reach, 1, ring.max_reach, edit rng)
    3 => cells.lean = nudged(cells.lean, -100, 100, edit rng)
    4 => cells.inhibition = nudged(cells.inhibition, 0, ring.max_weight, edit rng)
    5 => cells.inhibition_reach = nudged(cells.inhibition_reach, 0, ring.max_reach, edit rng)
    6 => cells.drag = nudged(cells.drag, 0, ring.max_weight, edit rng)
    7 => cells.drag_reach = nudged(cells.drag_reach, 0, ring.max_reach, edit rng)
    8 => cells.tiring = nudged(cells.tiring, 0, ring.full_rate, edit rng)
    9 => cells.recovery = nudged(cells.recovery, 0, ring.full_rate, edit rng)
    10 => cells.stamina = nudged(cells.stamina, 0, 1000, edit rng)
    else => cells.collapse_reach = nudged(cells.collapse_reach, 0, ring.max_reach, edit rng)
  }
}

// Returns a plan that's a little different.
pub fn varied(original: Plan, edit rng: Rng) -> Plan {
  claim result.width == original.width and result.height == original.height
  claim result.first_patch == original.first_patch

  var plan = original
  match rng.below(10) {
    0 => plan.seed = u32.wrap(rng.next())
    1 => plan.threshold = rng.between(1, ring.full_activity)
    2 | 3 => plan.cells = enlarged(plan.cells, rng.between(80, 125))
    else => for _ in 0..rng.between(1, 4) { nudge_one_setting(edit plan.cells, edit rng) }
  }

  plan
}
