const wanted = Request { texture: :dots, size: 20, darkness: 30, width: 600, height: 160 }

const perfect = Reading {
  likeness: :dots,
  tone: :dark,
  count: 90,
  share: 1.0,
  fit: 1.0,
  size: 20.0,
  angle: 90.0,
  darkness: 30.0,
  patchiness: 0.0,
}

test "each way of missing adds to the distance" {
  expect wanted.distance(perfect) == 0
  expect wanted.distance(Reading { ..perfect, size: each(22.0, 20.0 / 1.1) }) == 100
  expect wanted.distance(Reading { ..perfect, darkness: each(26.0, 34.0) }) == 100
  expect wanted.distance(Reading { ..perfect, share: 0.7 }) == 600
  expect wanted.distance(Reading { ..perfect, fit: 0.8 }) == 400
  expect wanted.distance(Reading { ..perfect, patchiness: 0.5 }) == 250
}

test "toothed stripes are closer than ruled ones, unless straight ones were asked for" {
  ruled = Reading { ..perfect, likeness: :stripes }
  toothed = Reading { ..ruled, fit: 0.9 }
  stripes = Request { ..wanted, texture: :stripes, straight: each(false, true) }
  expect (stripes.distance(ruled) < stripes.distance(toothed)) == stripes.straight
}
