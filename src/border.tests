import ./ring
import ./samples { cuff, waves }

// This only compiles for a type that has a fixed size, with no list or text anywhere inside it.
fn owns_no_memory<T: Plain>(_value: T) -> Bool { true }

test "a border is the same few bytes however large its strip is, so a search can hold many" {
  found = grow(waves) else panic("waves should grow stripes")
  expect owns_no_memory(found)
}

test "a search can keep a run that ends between two rows of dots" {
  expect grow(cuff)?.measured.label() == :dots
}

// Once its cut dark marks have gone, its most tent-like marks are pale.
const two_toned = Plan {
  width: 40,
  height: 24,
  seed: 4025508821,
  warm_up: 300,
  threshold: 63,
  inverted: true,
  first_patch: :anywhere,
  cells: ring.Settings {
    urge: -442,
    excitation: 624,
    excitation_reach: 1,
    lean: 0,
    inhibition: 17,
    inhibition_reach: 4,
    drag: 32,
    drag_reach: 2,
    tiring: 1400,
    recovery: 4116,
    stamina: 339,
    collapse_reach: 2,
  },
}

test "a field that's listed in the tone that wasn't dropped is discarded" {
  expect reading.measure(field.grow_or_discard(two_toned, :dark))?.is_dark == false
  expect grow(two_toned, :dark) is none
}
