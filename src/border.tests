import ./samples { cuff, waves }

// This only compiles for a type that has a fixed size, with no list or text anywhere inside it.
fn owns_no_memory<T: Plain>(_value: T) -> Bool { true }

test "a border is the same few bytes however large its strip is, so a search can hold many" {
  found = grow(waves) else panic("waves should grow stripes")
  expect owns_no_memory(found)
}

test "a search can keep a run that ends between two rows of dots" {
  expect grow(cuff)?.measured.label() == :dots
}
