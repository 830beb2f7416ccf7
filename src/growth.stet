// Grows a strip from a seed, with one row for each step of the ring.
import random
import ./ring { Cell }
import ./strip { Side, Strip }

// Where the first ring's first patch begins. If that's always at the join, the tone changes more
// often there than elsewhere. Only recipes that were saved without this field should use `at_join`.
pub type FirstPatch = anywhere | at_join

// Everything that decides which pixels have pigment.
pub data Plan {
  width: Side,
  height: Side,
  seed: u32,                 // Chooses the cells' first state.
  warm_up: u16,              // Steps taken before the first row, while the pattern settles.
  threshold: ring.Activity,  // A cell lays pigment if it's at least this active,
  inverted: Bool,            // or, with this, if it isn't.
  first_patch: FirstPatch = :at_join,
  cells: ring.Settings,
}

// Cells start in patches as wide as they can sense. Finer noise would average out to nothing.
// This only draws by `below`, which gives the same numbers in every release, as recipes need.
fn Plan.first_ring(self) -> List<Cell> {
  claim result.size == @width

  var rng = random.new(@seed), cells = List<Cell>()
  while cells.size < @width {
    patch_size = 1 + rng.below(2 * @cells.inhibition_reach + 1)
    activity = if rng.below(3) == 0 { ring.full_activity } else { 0 }
    fatigue = rng.below(ring.full_fatigue / 3)
    cells.grow_by(min(patch_size, @width - cells.size), Cell { activity, fatigue })
  }

  if @first_patch == :anywhere { cells.rotate_left(rng.below(@width)) }
  cells
}

// The ring that lays row `y`, if the cells began as `first`.
spec fn Plan.ring_at(self, first: [Cell], y: Int) -> [Cell] {
  require first.size == @width

  ring.after_steps(first, @cells, @warm_up + y + 1)
}

spec fn Plan.lays(self, cells: [Cell], row: [Bool]) -> Bool {
  row.size == cells.size and every x in 0..cells.size {
    row[x]
      == if @inverted { cells[x].activity < @threshold } else { cells[x].activity >= @threshold }
  }
}

fn Plan.row_of(self, cells: [Cell]) -> List<Bool> {
  cells.map(cell => (cell.activity >= @threshold) != @inverted)
}

// A strip, and the ring that laid its last row.
data Run { picture: Strip, last_ring: List<Cell> }

fn Plan.grow_from(self, first: [Cell]) -> Run {
  require first.size == @width
  claim result.picture.width == @width and result.picture.rows.size == @height
  claim every y in 0..@height { @lays(@ring_at(first, y), result.picture.rows[y]) }
  claim result.last_ring == @ring_at(first, @height - 1)

  var cells = copy first, rows = List<List<Bool>>()
  for steps in 0..@warm_up {
    invariant cells == ring.after_steps(first, @cells, steps)

    cells = ring.step(cells, @cells)
  }

  for y in 0..@height {
    invariant cells == ring.after_steps(first, @cells, @warm_up + y)
    invariant rows.size == y

    // The rows so far are the ones that the claim describes.
    invariant every done in 0..y { @lays(@ring_at(first, done), rows[done]) }

    cells = ring.step(cells, @cells)
    rows.push(@row_of(cells))
  }

  Run { picture: Strip { width: @width, rows }, last_ring: cells }
}

pub fn Plan.grow(self) -> Strip {
  claim never panics
  claim terminates
  claim result.width == @width and result.rows.size == @height

  // Each row shows the ring one step on from the row before.
  claim every y in 0..@height { @lays(@ring_at(@first_ring(), y), result.rows[y]) }

  @grow_from(@first_ring()).picture
}

// Row `y` has both tones. It may be above the strip's top.
spec fn Plan.has_pattern_at(self, y: Int) -> Bool {
  cells = @ring_at(@first_ring(), y)
  cells.any(cell => cell.activity >= @threshold) and cells.any(cell => cell.activity < @threshold)
}

// The run hasn't gone blank or solid. If its strip ends in plain rows, the pattern comes back
// before those and the ones above them add up to a quarter of the height.
pub spec fn Plan.survives(self) -> Bool {
  picture = @grow()
  first_plain = @height - strip.plain_rows_below(picture.rows, @height)
  picture.is_patterned()
    and (first_plain == @height
      or any y in @height..2 * @height { @has_pattern_at(y) and 4 * (y - first_plain) < @height })
}

// Fails with a `Dud` if the run goes blank or solid.
pub fn Plan.grow_or_discard(self) -> Strip {
  claim never panics
  claim terminates
  claim succeeds == @survives()
  claim if succeeds { result == @grow() }

  Run { picture, last_ring } = @grow_from(@first_ring())
  if picture.dud() is some(dud) { fail dud }

  first_plain = @height - picture.plain_rows_at_top()
  prove picture == @grow()
  prove first_plain == @height - strip.plain_rows_below(@grow().rows, @height)
  if first_plain == @height { return picture }

  // The strip may only have ended between two rows of marks, so see what would grow next.
  var cells = last_ring, y: Int = @height
  while 4 * (y - first_plain) < @height {
    invariant cells == @ring_at(@first_ring(), y - 1)
    invariant every done in @height..y { not @has_pattern_at(done) }

    cells = ring.step(cells, @cells)
    prove @height <= y < 2 * @height
    prove @has_pattern_at(y) == not strip.is_plain(@row_of(cells))
    if not strip.is_plain(@row_of(cells)) { return picture }
    y += 1
  }

  fail strip.dud_like(picture.rows[@height - 1])
}

// Cutting the first ring at another place only slides the whole picture round. So the pixels that
// meet at the join would be just the same in the middle of the strip.
pub proof fn strip_has_no_seam(plan: Plan, turned: [Cell], turn: Int) {
  require ring.is_turned(plan.first_ring(), turned, turn)
  claim every y in 0..plan.height {
    every x in 0..plan.width {
      plan.grow_from(turned).picture.rows[y][x]
        == plan.grow().rows[y][(x + turn).floor_mod(plan.width)]
    }
  } by {
    ring.never_grows_a_seam(plan.first_ring(), turned, turn, plan.cells, plan.warm_up + y + 1)
  }

  claim strip.is_turned(plan.grow(), plan.grow_from(turned).picture, turn)
}
