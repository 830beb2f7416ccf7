import colors
import ./samples

test "a recipe reads back as it was written" (plan: Plan, note: Text) {
  written = Recipe { note, palette: samples.ink_on_paper, plan }
  expect decode(written.encode()) == written
}

test "any two colors read back as they were written" (dark: [u8; 3], pale: [u8; 3]) {
  if dark == pale { return }

  palette = Palette {
    pigment: colors.rgb(dark[0], dark[1], dark[2]),
    ground: colors.rgb(pale[0], pale[1], pale[2]),
  }

  expect decode(Recipe { palette, plan: samples.waves }.encode()).palette == palette
}

test "a misspelled field is refused, even if that field has a default" {
  written = Recipe { palette: samples.ink_on_paper, plan: samples.waves }.encode()
  expect decode(written.replace("first_patch", "frist_patch")) fails _
}

test "edges read back as they were written" {
  edges = Edges { drop: each(none, :dark, :pale), bands: [samples.pale(5), samples.dark(2)] }
  written = Recipe { palette: samples.ink_on_paper, plan: samples.waves, edges }
  expect decode(written.encode()) == written
}
