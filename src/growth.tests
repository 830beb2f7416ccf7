import ./samples { waves }

test "a plan always grows the same strip, and another seed grows another" {
  expect waves.grow() == waves.grow()
  expect Plan { ..waves, seed: 2 }.grow() != waves.grow()
}

test "a taller strip carries on from a shorter one, and warming up only hides rows" {
  tall = Plan { ..waves, height: 50 }.grow()
  expect tall.rows[..40] == waves.grow().rows
  expect tall.rows[10..] == Plan { ..waves, warm_up: 110 }.grow().rows
}

test "inverting swaps pigment and bare shell" {
  expect Plan { ..waves, inverted: true }.grow().rows
    == waves.grow().rows.map(row => row.map(pixel => not pixel))
}

type SmallSide = Int where 1 <= it <= 12

test "any settings grow, even on a ring that's smaller than their reach" (
  cells: ring.Settings,
  seed: u32,
  width: SmallSide,
  height: SmallSide,
) {
  expect Plan { ..waves, width, height, seed, warm_up: 2, cells }.grow().area() == width * height
}
