// Proves that the ring has no seam. Nothing in this file runs.
part of ring

// Cutting the ring at another place and then stepping it gives the same cells as stepping it and
// then cutting it there. So the place where a strip's sides meet is like any other.
pub proof fn has_no_seam(ring: [Cell], turned: [Cell], turn: Int, settings: Settings) {
  require is_turned(ring, turned, turn)
  claim every at in 0..ring.size {
    step(turned, settings)[at] == step(ring, settings)[(at + turn).floor_mod(ring.size)]
  } by {
    same_surroundings(ring, turned, turn, settings, at)
  }
}

const longest_list = 1 << 48  // Stet's own limit, which a proof's lists don't have.

pub spec fn after_steps(ring: [Cell], settings: Settings, count: Int) -> [Cell] {
  require 0 < ring.size <= longest_list
  claim result.size == ring.size
  decreases max(count, 0)

  if count <= 0 { ring } else { step(after_steps(ring, settings, count - 1), settings) }
}

// The same holds however many steps are taken.
pub proof fn never_grows_a_seam(
  ring: [Cell],
  turned: [Cell],
  turn: Int,
  settings: Settings,
  count: Int,
) {
  require ring.size <= longest_list, is_turned(ring, turned, turn)
  claim is_turned(after_steps(ring, settings, count), after_steps(turned, settings, count), turn)
  decreases max(count, 0)

  if count > 0 {
    never_grows_a_seam(ring, turned, turn, settings, count - 1)
    has_no_seam(
      after_steps(ring, settings, count - 1),
      after_steps(turned, settings, count - 1),
      turn,
      settings,
    )
  }
}

pub spec fn is_turned(ring: [Cell], turned: [Cell], turn: Int) -> Bool {
  0 <= turn < ring.size
    and turned.size == ring.size
    and every at in 0..ring.size { turned[at] == wrapped(ring, at + turn) }
}

spec fn wrapped(ring: [Cell], position: Int) -> Cell {
  require ring.size > 0

  ring[position.floor_mod(ring.size)]
}

spec fn total_between(ring: [Cell], signal: Signal, start: Int, end: Int) -> Int {
  require ring.size > 0
  claim 0 <= result <= max(end - start, 0) * full_fatigue
  decreases max(end - start, 0)

  if end <= start { return 0 }
  total_between(ring, signal, start, end - 1) + wrapped(ring, end - 1).emits(signal)
}

spec fn total_around(ring: [Cell], signal: Signal, at: Int, reach: Reach) -> Int {
  require ring.size > 0

  total_between(ring, signal, at - reach, at + reach + 1)
}

spec fn surroundings(ring: [Cell], settings: Settings, at: Int) -> Surroundings {
  require ring.size > 0

  Surroundings {
    excitation: total_around(ring, :activity, at, settings.excitation_reach),
    inhibition: total_around(ring, :activity, at, settings.inhibition_reach),
    drag: total_around(ring, :fatigue, at, settings.drag_reach),
    collapse: total_around(ring, :collapse(settings.stamina), at, settings.collapse_reach),
    tilt: wrapped(ring, at - settings.excitation_reach).activity
      - wrapped(ring, at + settings.excitation_reach).activity,
  }
}

proof fn wrap_early(a: Int, b: Int, size: Int) {
  require size > 0
  claim (a.floor_mod(size) + b).floor_mod(size) == (a + b).floor_mod(size)
}

proof fn same_cell(ring: [Cell], turned: [Cell], turn: Int, at: Int, offset: Int) {
  require is_turned(ring, turned, turn)
  claim wrapped(turned, at + offset) == wrapped(ring, (at + turn).floor_mod(ring.size) + offset)

  wrap_early(at + offset, turn, ring.size)
  wrap_early(at + turn, offset, ring.size)
}

proof fn same_total(
  ring: [Cell],
  turned: [Cell],
  turn: Int,
  at: Int,
  signal: Signal,
  start: Int,
  end: Int,
) {
  require is_turned(ring, turned, turn)

  spec home = (at + turn).floor_mod(ring.size)
  claim total_between(turned, signal, at + start, at + end)
    == total_between(ring, signal, home + start, home + end)

  decreases max(end - start, 0)

  if start < end {
    same_total(ring, turned, turn, at, signal, start, end - 1)
    same_cell(ring, turned, turn, at, end - 1)
  }
}

proof fn same_surroundings(ring: [Cell], turned: [Cell], turn: Int, settings: Settings, at: Int) {
  require is_turned(ring, turned, turn)
  claim surroundings(turned, settings, at)
    == surroundings(ring, settings, (at + turn).floor_mod(ring.size))

  Settings { excitation_reach, inhibition_reach, drag_reach, collapse_reach, stamina, .. } =
    settings
  same_total(ring, turned, turn, at, :activity, -excitation_reach, excitation_reach + 1)
  same_total(ring, turned, turn, at, :activity, -inhibition_reach, inhibition_reach + 1)
  same_total(ring, turned, turn, at, :fatigue, -drag_reach, drag_reach + 1)
  same_total(ring, turned, turn, at, :collapse(stamina), -collapse_reach, collapse_reach + 1)
  same_cell(ring, turned, turn, at, -excitation_reach)
  same_cell(ring, turned, turn, at, excitation_reach)
}
