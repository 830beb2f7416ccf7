import crc
import ./samples { spaced_dots, waves }

test "a plan always grows the same strip, and another seed grows another" {
  expect waves.grow() == waves.grow()
  expect Plan { ..waves, seed: 2 }.grow() != waves.grow()
}

test "a taller strip carries on from a shorter one, and warming up only hides rows" {
  tall = Plan { ..waves, height: 50 }.grow()
  expect tall.rows[..40] == waves.grow().rows
  expect tall.rows[10..] == Plan { ..waves, warm_up: 110 }.grow().rows
}

test "the pattern can come back above the greatest height that a strip can have" {
  picture = Plan { ..spaced_dots, height: 65_535, warm_up: 65_534 }.grow_or_discard()
  expect picture.height() == 65_535 and picture.plain_rows_at_top() == 1
}

test "inverting swaps pigment and bare shell" {
  expect Plan { ..waves, inverted: true }.grow().rows
    == waves.grow().rows.map(row => row.map(pixel => not pixel))
}

test "over many seeds, the tone changes as often near the join as anywhere else" {
  unsettled = Plan { ..waves, width: 48, height: 2, warm_up: 0, first_patch: :anywhere }
  var changes = [0; 48]
  for seed in 0..2000 {
    for row in (Plan { ..unsettled, seed: u32(seed) }).grow().rows {
      for x in 0..48 {
        if row[x] != row[(x + 1) % 48] { changes[x] += 1 }
      }
    }
  }

  mean = changes.sum() / 48
  expect changes.filter(count => (count - mean).abs() > mean / 4) == []
}

test "letting an old plan's first patch go anywhere only turns its picture round" {
  plan = Plan { ..waves, warm_up: 0, height: 8 }
  rows = plan.grow().rows
  turned = Plan { ..plan, first_patch: :anywhere }.grow().rows
  expect any turn in 1..plan.width { turned == rows.map(row => row[turn..] + row[..turn]) }
}

type SmallSide = Int where 1 <= it <= 12

test "any settings grow, even on a ring that's smaller than their reach" (
  cells: ring.Settings,
  seed: u32,
  width: SmallSide,
  height: SmallSide,
) {
  expect Plan { ..waves, width, height, seed, warm_up: 2, cells }.grow().area() == width * height
}

// Settings from all over their ranges, though small ones come up most, since they grow patterns.
fn scattered_plan(seed: u32) -> Plan {
  var rng = random.new(seed)
  cells = ring.Settings {
    urge: rng.below(3001) - 500,
    excitation: 5000 / (1 + rng.below(30)),
    excitation_reach: 2000 >> (rng.below(12) + rng.below(6)),
    lean: rng.below(201) - 100,
    inhibition: 5000 / (1 + rng.below(30)),
    inhibition_reach: 2000 >> rng.below(12),
    drag: 5000 / (1 + rng.below(30)),
    drag_reach: 2000 >> rng.below(12),
    tiring: 10_000 / (1 + rng.below(30)),
    recovery: 10_000 / (1 + rng.below(30)),
    stamina: rng.below(1001),
    collapse_reach: rng.below(4),
  }

  (width, threshold) = (1 + rng.below(60), rng.below(1001))
  Plan {
    width,
    height: 30,
    seed,
    warm_up: u16(seed % 3),
    threshold,
    inverted: seed % 2 == 0,
    cells,
  }
}

// If this fails, recipes that designers have saved no longer grow the same pictures.
test "300 scattered plans grow the pixels that the first version grew" {
  var checksum: u32 = 0
  for seed in 0..300 {
    for row in scattered_plan(u32(seed)).grow().rows {
      checksum = crc.crc32(checksum, row.map(pixel => if pixel { u8(1) } else { u8(0) }))
    }
  }

  expect checksum == 3671505073
}
