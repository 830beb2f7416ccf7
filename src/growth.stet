// Grows a strip from a seed, with one row for each step of the ring.
import random
import ./ring { Cell }
import ./strip { Side, Strip }

// Where the first ring's first patch begins. If that's always at the join, the tone changes more
// often there than elsewhere. Only recipes that were saved without this field should use `at_join`.
pub type FirstPatch = anywhere | at_join

// Everything that decides which pixels have pigment.
pub data Plan {
  width: Side,
  height: Side,
  seed: u32,                 // Chooses the cells' first state.
  warm_up: u16,              // Steps taken before the first row, while the pattern settles.
  threshold: ring.Activity,  // A cell lays pigment if it's at least this active,
  inverted: Bool,            // or, with this, if it isn't.
  first_patch: FirstPatch = :at_join,
  cells: ring.Settings,
}

// Cells start in patches as wide as they can sense. Finer noise would average out to nothing.
// This only draws by `below`, which gives the same numbers in every release, as recipes need.
fn Plan.first_ring(self) -> List<Cell> {
  claim result.size == @width

  var rng = random.new(@seed), cells = List<Cell>()
  while cells.size < @width {
    patch_size = 1 + rng.below(2 * @cells.inhibition_reach + 1)
    activity = if rng.below(3) == 0 { ring.full_activity } else { 0 }
    fatigue = rng.below(ring.full_fatigue / 3)
    cells.grow_by(min(patch_size, @width - cells.size), Cell { activity, fatigue })
  }

  if @first_patch == :anywhere { cells.rotate_left(rng.below(@width)) }
  cells
}

pub fn Plan.grow(self) -> Strip {
  claim result.width == @width and result.rows.size == @height

  var cells = @first_ring(), rows = List<List<Bool>>()
  for _ in 0..@warm_up { cells = ring.step(cells, @cells) }
  for _ in 0..@height {
    cells = ring.step(cells, @cells)
    rows.push(cells.map(cell => (cell.activity >= @threshold) != @inverted))
  }

  Strip { width: @width, rows }
}
