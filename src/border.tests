import random
import ./guesses
import ./request { Request }
import ./samples { cuff, draw, two_toned, waves }
import ./shapes { Texture }

// This only compiles for a type that has a fixed size, with no list or text anywhere inside it.
fn owns_no_memory<T: Plain>(_value: T) -> Bool { true }

test "a border is the same few bytes however large its strip is, so a search can hold many" {
  found = from_plan(waves) else panic("waves should grow stripes")
  expect owns_no_memory(found)
}

test "a search can keep a run that ends between two rows of dots" {
  expect from_plan(cuff)?.measured.label() == :dots
}

test "a field that's listed in the tone that wasn't dropped is discarded" {
  expect reading.measure(field.make_or_discard(two_toned, :dark).picture)?.tone == :pale
  expect from_plan(two_toned, :dark) is none
}

// Measures the patches of pixels that dropping changes.
fn tallest_loss(plan: Plan, tone: Tone) -> Int {
  (grown, remaining) = (plan.grow(), field.make(plan, tone))
  lost = draw(plan.width, plan.height, (x, y) => grown.rows[y][x] != remaining.rows[y][x])
  marks.find(lost).filter(mark => mark.tone == :dark).map(mark => mark.height()).max() else 0
}

test "a run is kept just if no mark that it loses is over twice its listed size in height" {
  set_time_limit(120s)
  (texture, darkness) = (each(Texture.tents, Texture.dots), each(25, 75))
  wanted = Request { texture, size: 6, darkness, width: 60, height: 36, whole: true }
  var rng = random.new(1), rows_over = Set<Int>()
  for _ in 0..1000 {
    plan = guesses.fresh(wanted, edit rng)
    tone = guesses.likely_tone(plan, texture)
    made = field.make_or_discard(plan, tone) catch _ { continue }
    measured = reading.measure(made.picture) else continue
    if measured.tone != tone { continue }

    size = measured.size.to_fixed(0).to_int() else panic("expected a whole number")
    excess = tallest_loss(plan, tone) - 2 * size
    expect (from_plan(plan, tone) is not none) == (excess <= 0)
    rows_over.add(excess)
  }

  expect rows_over.has(0) and rows_over.has(1)  // So both sides of the limit were tried.
}
