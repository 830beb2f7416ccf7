type Ring = List<Cell> where it.size > 0

const inert = Settings {
  urge: 0,
  excitation: 0,
  excitation_reach: 0,
  lean: 0,
  inhibition: 0,
  inhibition_reach: 0,
  drag: 0,
  drag_reach: 0,
  tiring: 0,
  recovery: 0,
  stamina: 1000,
  collapse_reach: 0,
}

// In a sketch, # is an active cell, ! is one that's also worn out, and . is one at rest.
fn after_step(sketch: Str, settings: Settings) -> Text {
  ring = sketch.bytes.map(c => Cell {
    activity: if c == '.' { 0 } else { full_activity },
    fatigue: if c == '!' { full_fatigue } else { 0 },
  })

  step(ring, settings).map(cell => if cell.activity >= 500 { "#" } else { "." }).join("")
}

test "a cell switches its neighbors on, across the join" {
  spreading = Settings { ..inert, excitation: 300, excitation_reach: 1 }
  expect after_step("#.....", spreading) == "##...#"
  expect after_step("#.....", Settings { ..spreading, lean: 100 }) == "##...."
  expect after_step("#.....", Settings { ..spreading, lean: -100 }) == "#....#"
}

test "inhibition, fatigue and collapse each switch neighbors off, across the join" {
  eager = Settings { ..inert, urge: 1000 }
  expect after_step("......#", Settings { ..eager, inhibition: 500, inhibition_reach: 2 })
    == "..##..."
  expect after_step("######!", Settings { ..eager, drag: 300, drag_reach: 1 }) == ".####.."
  expect after_step("!######", Settings { ..eager, stamina: 999, collapse_reach: 2 }) == "...##.."
  expect after_step("!######", Settings { ..eager, collapse_reach: 2 }) == "#######"
}

test "an active cell tires, and a resting one recovers" {
  ring = [Cell { activity: 0, fatigue: 200_000 }]
  resting = Settings { ..inert, tiring: 1000, recovery: 2500 }
  expect step(ring, resting) == [Cell { activity: 0, fatigue: 150_000 }]
  expect step(ring, Settings { ..resting, urge: 1000 })
    == [Cell { activity: 1000, fatigue: 280_000 }]
}

test "two repeats side by side grow as one ring of twice the size" (
  ring: Ring,
  settings: Settings,
) {
  once = step(ring, settings)
  expect step(ring + ring, settings) == once + once
}
