import ./samples

test "a recipe reads back as it was written" (plan: Plan, note: Text) {
  written = Recipe { note, palette: samples.ink_on_paper, plan }
  expect decode(written.encode()) == written
}
