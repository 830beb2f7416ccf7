test "a long chain of guesses stays in range, and keeps the strip's size" (
  wanted: Request,
  seed: u32,
) {
  var rng = random.new(seed)
  var plan = fresh(wanted, edit rng)
  for _ in 0..500 { plan = varied(plan, edit rng) }
  expect (plan.width, plan.height) == (wanted.width, wanted.height)
}

test "any plan can be varied, even from the ends of its ranges" (plan: Plan, seed: u32) {
  var rng = random.new(seed)
  expect varied(plan, edit rng).width == plan.width
}

test "a fresh guess at straight stripes never collapses into teeth" (wanted: Request, seed: u32) {
  var rng = random.new(seed)
  expect fresh(Request { ..wanted, texture: :stripes, straight: true }, edit rng).cells.stamina
    == 1000
}
