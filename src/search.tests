import tasks
import ./field
import ./reading
import ./shapes { Texture }

const quick = Effort { seed: 1, attempts: 3, runs: 80 }

fn small(texture: Texture) -> Request {
  Request { texture, size: 8, darkness: 35, width: 80, height: 36 }
}

fn distances(wanted: Request, effort: Effort, keep: Count) -> List<Int> {
  find(wanted, effort, keep).map(found => wanted.distance(found.measured))
}

test "each texture is found, near the size and darkness that were asked for" {
  wanted = small(each(Texture.all))
  [best] = find(wanted, quick, 1) else panic("expected one border")
  measured = reading.measure(best.plan.grow()) else panic("expected a reading")
  expect measured.label() == wanted.texture
  expect best.plan.first_patch == :anywhere
  expect 7.0 <= measured.size <= 9.0
  expect 28.0 <= measured.darkness <= 42.0
}

test "the closest come first, and keeping fewer drops the furthest" {
  all_three = distances(small(:stripes), quick, 9)
  expect all_three.size == 3 and all_three.is_sorted()
  expect distances(small(:stripes), quick, 2) == all_three[..2]
}

test "each attempt offers a border of its own" {
  expect Set.of(find(small(:stripes), quick, 9).map(found => found.plan.seed)).size == 3
}

test "an attempt never lets go of its closest match" {
  by_runs = [30, 40, 50, 60, 120].flat_map(
    runs => distances(small(:stripes), Effort { ..quick, attempts: 1, runs }, 1)
  )
  expect by_runs.size == 5 and by_runs.reversed().is_sorted()
  expect by_runs[4] < by_runs[0]
}

test "a strip that's too small for any mark has no matches" {
  expect find(
    Request { ..small(each(Texture.all)), width: each(1, 2), height: each(1, 5) },
    quick,
    1,
  ).is_empty()
}

test "a search doesn't hold a picture for each of its attempts" {
  // 600 pictures of 7,200 pixels would take over 4 MB.
  wanted = Request { ..small(:dots), width: 120, height: 60 }
  effort = Effort { ..quick, attempts: 600, runs: 2 }
  found = tasks.isolated(limits: tasks.Limits { memory: 1 << 20 }, () => find(wanted, effort, 1))
  expect found.size == 1
}

test "a search for whole marks drops their own tone, and ranks by what's left" {
  (darkness, tone) = each((25, Tone.dark), (75, Tone.pale))
  wanted = Request { ..small(each(:tents, :dots)), darkness, whole: true }
  borders = find(wanted, quick, 3)
  expect borders.size == 3
  for found in borders {
    rows = field.make(found.plan, found.drop).rows
    expect found.drop == tone and found.measured.tone == tone
    expect not (rows[0] + rows[35]).has(tone.is_dark)
  }

  readings = borders.filter_map(found => reading.measure(field.make(found.plan, found.drop)))
  expect readings == borders.map(found => found.measured)
  expect readings.map(measured => wanted.distance(measured)).is_sorted()
  expect (readings[0].darkness - F64(darkness)).abs() <= 4.0
}

fn is_slid_copy(found: Border, other: Border) -> Bool {
  (rows, other_rows) = (found.field().rows, other.field().rows)
  for turn in 0..found.plan.width {
    if rows.map(row => row[turn..] + row[..turn]) == other_rows { return true }
  }

  false
}

test "a search gives the closest matches, less each copy of an earlier one" {
  set_time_limit(120s)

  // A strip this narrow has room for few patterns.
  wanted = Request { ..small(:stripes), size: 3, width: 24, height: 12, straight: true }
  effort = Effort { seed: 1, attempts: 150, runs: 80 }
  matches = List
    .filled_by(effort.attempts, number => attempt(wanted, effort, number))
    .filter_map(outcome => outcome)
    .filter(found => found.measured.label() == :stripes)

  var expected = List<Border>()
  for found in matches.sorted_by(found => wanted.distance(found.measured)) {
    if not expected.any(kept => is_slid_copy(kept, found)) { expected.push(found) }
  }

  expect matches.size - expected.size >= 5
  for keep in 1..=effort.attempts {
    expect picking.closest(matches, wanted, keep).map(found => found.plan.seed)
      == expected.first_items(keep).map(found => found.plan.seed)
  }
}
