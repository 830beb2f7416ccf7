// These tests run the real main on a simulated machine.
import colors
import crc
import file_details
import server/scenarios {
  CommandResult, check_concurrent, read_file, read_file_bytes, run_command, write_file,
}
import ./bands { Band }
import ./border
import ./dropping
import ./growth { Plan }
import ./ppm { Palette }
import ./recipe { Edges }
import ./request { Request }
import ./search
import ./strip { Strip }
import ./samples {
  bars, bitten_dots, close_dots, cuff, dark, dying, even_dots, faltering, flashing, ink_on_paper,
  pale, pale_dots, small_tents, spaced_dots, waves,
}

fn recipe_text(plan: Plan, edges: Edges? = none, palette: Palette = ink_on_paper) -> Text {
  Recipe { palette, plan, edges }.encode()
}

fn write_recipe(name: Str, plan: Plan, edges: Edges? = none) {
  write_file(name, recipe_text(plan, edges))
}

fn with_tool(scene: fn()) {
  scenarios.run(main, autostart: false, files: [("waves.json", recipe_text(waves))], scene)
}

fn refusal(exit_code: u8, message: Str) -> CommandResult {
  CommandResult { exit_code, stderr: "seashell: {message}\n" }
}

fn grow_edited(original: Str, replacement: Str) -> CommandResult {
  write_file("edited.json", recipe_text(waves).replace(original, replacement))
  run_command("grow edited.json -o edited.ppm")
}

test "grow writes a recipe's picture" with scenarios {
  with_tool(() => {
    expect run_command("grow waves.json -o waves.ppm") == CommandResult {}
    expect read_file_bytes("waves.ppm") == ppm.encode(waves.grow(), ink_on_paper)
  })
}

test "grow discards a run that goes blank or solid" with scenarios {
  with_tool(() => {
    expect grow_edited("1140", "-5000") == refusal(1, "this recipe's run goes blank")
    expect grow_edited(`"threshold": 500`, `"threshold": 0`)
      == refusal(1, "this recipe's run goes solid")
    expect read_file_bytes("edited.ppm") is none
  })
}

test "grow makes a border that ends between two rows of dots" with scenarios {
  with_tool(() => {
    write_recipe("cuff.json", cuff)
    expect run_command("grow cuff.json -o cuff.ppm") == CommandResult {}

    bottom = strip.Strip { width: 200, rows: Plan { ..cuff, height: 160 }.grow().rows[..100] }
    expect read_file_bytes("cuff.ppm") == ppm.encode(bottom, ink_on_paper)
  })
}

// The bytes of these two colors read as # and a period.
fn grow_as_text(plan: Plan, edges_json: Str? = none, options: Str = "") -> CommandResult {
  palette = Palette { pigment: colors.rgb('#', '#', '#'), ground: colors.rgb('.', '.', '.') }
  var contents = recipe_text(plan, palette: palette)
  if edges_json is some(edges) {
    contents = contents.replace(`"plan":`, `"edges": ` + edges + `, "plan":`)
  }

  write_file("plan.json", contents)
  run_command("grow plan.json -o - {options}")
}

fn checksum_of_picture(plan: Plan, edges_json: Str? = none, options: Str = "") -> u32 {
  grown = grow_as_text(plan, edges_json, options)
  expect (grown.exit_code, grown.stderr) == (0, "")
  crc.crc32(0, grown.stdout)
}

test "a strip can end in plain rows of either tone, if the pattern comes back" with scenarios {
  with_tool(() => {
    expect checksum_of_picture(spaced_dots) == 589994229
    expect checksum_of_picture(Plan { ..spaced_dots, height: 24, inverted: true }) == 3831408333
  })
}

test "three plain rows across the top pass at a height of 13, and fail at 12" with scenarios {
  with_tool(() => {
    expect checksum_of_picture(close_dots) == 3299402311
    expect grow_as_text(Plan { ..close_dots, height: 12, warm_up: 59 })
      == refusal(1, "this recipe's run goes blank")
  })
}

test "a run that dies is refused, unless that's above its last row" with scenarios {
  with_tool(() => {
    expect grow_as_text(Plan { ..dying, height: 56 }) == refusal(1, "this recipe's run goes blank")
    expect grow_as_text(Plan { ..dying, height: 56, inverted: true })
      == refusal(1, "this recipe's run goes solid")
    expect checksum_of_picture(dying) == 2196185772
  })
}

// A slow model, which says "blank", "solid" or neither. A taller strip has the rows above the top.
fn model_refusal(plan: Plan) -> Text? {
  rows = Plan { ..plan, height: 2 * plan.height }.grow().rows
  inked = rows[..plan.height].sum(row => row.count(pixel => pixel))
  if 100 * inked < 5 * plan.width * plan.height { return "blank" }
  if 100 * inked > 95 * plan.width * plan.height { return "solid" }

  // The word comes from the row that makes a stretch too long, or the last row if that's lower.
  for start in 0..plan.height {
    stretch = rows[start..][..plan.height.ceil_div(4)]
    if stretch.all(row => row.all(pixel => pixel == row[0])) {
      return if rows[min(start + stretch.size, plan.height) - 1][0] { "solid" } else { "blank" }
    }
  }

  none
}

test "at any height, a run is refused just if it goes blank or solid" with scenarios {
  base = each(spaced_dots, close_dots, dying, flashing, faltering)
  inverted = each(false, true)
  with_tool(
    () => for height in 1..=80 {
      plan = Plan { ..base, height, inverted }
      grown = grow_as_text(plan)
      match model_refusal(plan) {
        some(word) => expect grown == refusal(1, "this recipe's run goes {word}")
        none => expect (grown.exit_code, grown.stderr) == (0, "")
      }
    }
  )
}

test "grow says what's wrong with a recipe" with scenarios {
  with_tool(() => {
    expect grow_edited(`"width": 96`, `"width": 0`)
      == refusal(2, `can't read the recipe: "plan.width": must be 1 to 65535`)
    expect grow_edited("#ffffff", "#000000")
      == refusal(2, `can't read the recipe: "palette": needs two different colors`)
    expect run_command("grow missing.json -o out.ppm")
      == refusal(2, `can't read the recipe: "missing.json": no such file or folder`)
  })
}

test "grow draws bands, and even a wide one doesn't spoil a run" with scenarios {
  edges = `{"bands": [{"tone": "dark", "rows": 1}, {"tone": "pale", "rows": 13}]}`
  with_tool(() => { expect checksum_of_picture(bars, edges) == 1944924381 })
}

test "grow drops the cut marks of the tone that a recipe names" with scenarios {
  with_tool(() => {
    expect checksum_of_picture(small_tents, `{"drop": "dark"}`) == 4264074983
  })
}

const hem = `{"drop": "pale", "bands": [{"tone": "dark", "rows": 2}, `
  + `{"tone": "pale", "rows": 1}, {"tone": "dark", "rows": 3}]}`

test "four plain rows pass in a field of 17, and fail in one of 16" with scenarios {
  with_tool(() => {
    expect checksum_of_picture(pale_dots, hem) == 1288770190
    expect grow_as_text(Plan { ..pale_dots, height: 16 }, hem)
      == refusal(1, "this recipe's run goes solid")
  })
}

test "dark bands don't rescue a field that dropping has left blank" with scenarios {
  edges = `{"drop": "dark", "bands": [{"tone": "dark", "rows": 3}]}`
  with_tool(() => {
    expect grow_as_text(bars, edges) == refusal(1, "this recipe's run goes blank")
  })
}

test "grow drops a mark that's too tall for a search" with scenarios {
  expect border.grow(bitten_dots, :dark) is none
  with_tool(() => {
    write_recipe("bitten.json", bitten_dots, Edges { drop: :dark })
    expect run_command("grow bitten.json -o bitten.ppm") == CommandResult {}
    expect read_file_bytes("bitten.ppm")
      == ppm.encode(dropping.without_cut_marks(bitten_dots.grow(), :dark), ink_on_paper)
  })
}

// Like `model_refusal`, but with no rows above the top.
fn model_field_refusal(rows: [List<Bool>]) -> Text? {
  pixels = rows.flat_map(row => row)
  if 100 * pixels.count(pixel => pixel) < 5 * pixels.size { return "blank" }
  if 100 * pixels.count(pixel => pixel) > 95 * pixels.size { return "solid" }

  quarter = rows.size.ceil_div(4)
  for end in quarter..=rows.size {
    if rows[end - quarter..end].all(row => row.all(pixel => pixel == row[0])) {
      return if rows[end - 1][0] { "solid" } else { "blank" }
    }
  }

  none
}

test "at any height, a run has to pass as it grew, and then as a field" {
  base = each(spaced_dots, close_dots, pale_dots, small_tents, dying, faltering)
  (inverted, tone) = (each(false, true), each(strip.Tone.all))
  for height in 1..=80 {
    plan = Plan { ..base, height, inverted }
    var word: Text? = none
    finished = Recipe { palette: ink_on_paper, plan, edges: Edges { drop: tone } }
    _ = finished.grow_or_discard() catch dud { word = dud.name }
    field_rows = dropping.without_cut_marks(plan.grow(), tone).rows
    expect word == (model_refusal(plan) else model_field_refusal(field_rows))
  }
}

test "empty edges change nothing" with scenarios {
  edges = each(`{}`, `{"bands": []}`)
  with_tool(() => {
    expect checksum_of_picture(bars, edges) == checksum_of_picture(bars)
  })
}

test "grow says where a recipe's edges are wrong" with scenarios {
  with_tool(
    () => for (edges, place) in [
      (`{"band": []}`, "edges"),
      (`{"drop": "both"}`, "edges.drop"),
      (`{"bands": [{"tone": "dark", "rows": 0}]}`, "edges.bands[0].rows"),
      (`{"bands": [{"tone": "gray", "rows": 1}]}`, "edges.bands[0].tone"),
      (`{"bands": [{"tone": "dark", "rows": 1, "gap": 1}]}`, "edges.bands[0]"),
      (`{"bands": [{"tone": "dark"}]}`, "edges.bands[0].rows"),
    ] {
      refused = grow_as_text(bars, edges)
      expect (refused.exit_code, refused.stdout) == (2, "")
      expect refused.stderr.starts_with("seashell: can't read the recipe: \"{place}\": ")
    }
  )
}

test "a picture can have 65535 rows with its bands, and no more" with scenarios {
  edges = `{"bands": [{"tone": "dark", "rows": 32760}, {"tone": "pale", "rows": 2}]}`
  with_tool(() => {
    expect grow_as_text(Plan { ..bars, height: 11 }, edges).stdout.starts_with("P6\n30 65535\n")
    expect grow_as_text(bars, edges) == refusal(
      2,
      "can't read the recipe: the height and the bands add up to more than 65535 rows",
    )
  })
}

test "grow keeps its recipe, and reports a picture that it can't write" with scenarios {
  with_tool(() => {
    expect run_command("grow waves.json -o ./waves.json")
      == refusal(2, "--out would overwrite the recipe")
    expect read_file("waves.json") == recipe_text(waves)
    expect run_command("grow waves.json -o missing/out.ppm").exit_code == 3
  })
}

const json_refusal = "--out leads to a name that ends in .json, which is kept for recipes"

test "grow doesn't write over another recipe, or make a picture with such a name" with scenarios {
  with_tool(() => {
    write_recipe("a.json", small_tents, Edges { drop: :dark })
    expect run_command("grow a.json -o waves.json") == refusal(2, json_refusal)
    expect read_file("waves.json") == recipe_text(waves)
    expect run_command("grow a.json --length 60 -o NEW.JSON") == refusal(2, json_refusal)
    expect read_file_bytes("NEW.JSON") is none
    expect run_command("grow a.json -o a.json.ppm") == CommandResult {}
  })
}

test "grow refuses just the names that end in .json, even at the end of links" with scenarios {
  refused = ["b.json", "b.JSON", "b.jSoN", ".json", "b.ppm.json", "é.Json"]
  allowed = ["json", "bjson", "b.jso", "b.jsonl", "b.json.ppm", "b.json."]
  (name, links, is_there) = (each(refused[..] + allowed), each(0..=2), each(false, true))
  with_tool(() => {
    if is_there { write_file(name, "mine") }
    var out: Text = name
    for link in 0..links {
      file_details.make_symlink_below(io.Folder.open_to_edit("."), "link{link}.ppm", out)
      out = "link{link}.ppm"
    }

    (before, grown) = (read_file_bytes(name), run_command("grow waves.json -o {out}"))
    if refused.has(name) {
      expect grown == refusal(2, json_refusal) and read_file_bytes(name) == before
    } else {
      expect grown == CommandResult {}
      expect read_file_bytes(name) == ppm.encode(waves.grow(), ink_on_paper)
    }
  })
}

test "a name that ends in .json is refused as such, even if it can't be written" with scenarios {
  out = each("missing/b.json", "waves.json/b.json", "loop.json", "folder.json")
  with_tool(() => {
    file_details.make_symlink("loop.json", "loop.json")
    io.make_folders("folder.json")
    expect run_command("grow waves.json -o {out}") == refusal(2, json_refusal)
    expect read_file("waves.json") == recipe_text(waves)
  })
}

test "any other name that can't be looked up is a failure to write" with scenarios {
  out = each("waves.json/b.ppm", "loop.ppm")
  with_tool(() => {
    file_details.make_symlink("loop.ppm", "loop.ppm")
    failed = run_command("grow waves.json -o {out}")
    expect failed.exit_code == 3 and failed.stderr.starts_with("seashell: can't write: ")
  })
}

test "a link to the recipe that's being read is refused as that recipe" with scenarios {
  out = each("link.ppm", "link.json")
  with_tool(() => {
    file_details.make_symlink("waves.json", "./{out}")
    expect run_command("grow waves.json -o {out}") == refusal(2, "--out would overwrite the recipe")
    expect read_file("waves.json") == recipe_text(waves)
  })
}

test "the recipe that's being read is kept under any name" with scenarios {
  with_tool(() => {
    write_recipe("waves.txt", waves)
    expect run_command("grow waves.txt -o ./waves.txt")
      == refusal(2, "--out would overwrite the recipe")
    expect read_file("waves.txt") == recipe_text(waves)
  })
}

test "a blank run is refused as blank, even if --out ends in .json" with scenarios {
  with_tool(() => {
    write_file("blank.json", recipe_text(waves).replace("1140", "-5000"))
    expect run_command("grow blank.json -o waves.json")
      == refusal(1, "this recipe's run goes blank")
    expect read_file("waves.json") == recipe_text(waves)
  })
}

test "--length repeats a picture, whether its recipe is new or old" with scenarios {
  with_tool(() => {
    expect checksum_of_picture(bars, options: "--length 60") == 419736857

    old_plan = Plan { ..bars, width: 23, first_patch: :at_join }
    expect checksum_of_picture(old_plan, options: "--length 92") == 2989979586
  })
}

test "dropped marks stay dropped, and bands run the whole length" with scenarios {
  with_tool(() => {
    expect checksum_of_picture(small_tents, `{"drop": "dark"}`, "--length 30") == 4264074983
    expect checksum_of_picture(pale_dots, hem, "--length 90") == 573960845
  })
}

test "a solid run is refused as solid, whether or not its length would join" with scenarios {
  length = each(60, 61)
  with_tool(() => {
    expect grow_as_text(Plan { ..pale_dots, height: 16 }, hem, "--length {length}")
      == refusal(1, "this recipe's run goes solid")
  })
}

test "a long strip replaces the file at --out, but never its recipe" with scenarios {
  tripled = Strip { width: 288, rows: waves.grow().rows.map(row => row + row + row) }
  with_tool(() => {
    write_file("trim.ppm", "earlier")
    expect run_command("grow waves.json --length 288 -o trim.ppm") == CommandResult {}
    expect read_file_bytes("trim.ppm") == ppm.encode(tripled, ink_on_paper)
    expect run_command("grow waves.json --length 288 -o waves.json")
      == refusal(2, "--out would overwrite the recipe")
    expect read_file("waves.json") == recipe_text(waves)
  })
}

test "a length that would leave a seam is refused, with advice" with scenarios {
  with_tool(() => {
    expect grow_as_text(bars, options: "--length 45") == refusal(
      2,
      "--length 45 stops partway through the pattern, so the sides wouldn't join. "
        + "Use a multiple of the recipe's width, 30.",
    )
  })
}

test "a strip can end inside a repeat, just where the picture starts over" with scenarios {
  with_tool(
    () => for length in 1..=120 {
      grown = grow_as_text(even_dots, options: "--length {length}")
      expect grown.exit_code == if length % 20 == 0 { 0 } else { 2 }
      expect grown.stdout.starts_with("P6\n{length} 24\n") == (length % 20 == 0)
    }
  )
}

test "a picture that repeats every 20 pixels is laid to 80, and refused at 50" with scenarios {
  with_tool(() => {
    expect checksum_of_picture(even_dots, options: "--length 80") == 1959785983

    refused = grow_as_text(even_dots, options: "--length 50")
    expect (refused.exit_code, refused.stdout) == (2, "") and refused.stderr.contains("partway")
  })
}

test "a length that can't be given leaves the file at --out as it was" with scenarios {
  with_tool(() => {
    write_file("trim.ppm", "earlier")
    for length in ["0", "-96", "65536", "65568", "96.0", "long", "", "1", "95", "97", "65535"] {
      refused = run_command("grow waves.json --length={length} -o trim.ppm")
      expect (refused.exit_code, refused.stdout) == (2, "") and refused.stderr.contains("--length")
      expect read_file("trim.ppm") == "earlier"
    }
  })
}

test "a length can't be 0 or 65536, though both are multiples of the width" with scenarios {
  (width, length) = each((30, 0), (32, 65536))
  with_tool(() => {
    refused = grow_as_text(Plan { ..bars, width }, options: "--length {length}")
    expect (refused.exit_code, refused.stdout) == (2, "") and refused.stderr.contains("--length")
  })
}

const small_search = "find stripes -o out --size 6 --width 60 --height 24 --attempts 1 --runs 60"

fn saved_name(result: CommandResult) -> Text { result.stdout.cut('.').0 }

test "find saves a picture, and a recipe that grows it again" with scenarios {
  with_tool(() => {
    found = run_command("{small_search} --keep 1 --pigment #102040")
    expect found.exit_code == 0 and found.stderr == ""
    expect run_command("grow out/{saved_name(found)}.json -o again.ppm") == CommandResult {}
    expect read_file_bytes("again.ppm") == read_file_bytes("out/{saved_name(found)}.ppm")
  })
}

// Every option differs from its default here, and from the other options.
test "find lists and saves just what its options ask for, closest first" with scenarios {
  wanted = Request {
    texture: :stripes,
    size: 6,
    darkness: 45,
    width: 120,
    height: 24,
    straight: each(false, true),
  }

  borders = search.find(wanted, search.Effort { seed: 7, attempts: 4, runs: 50 }, 9)
  expect borders.size > 2

  palette = Palette { pigment: colors.rgb(0x10, 0x20, 0x40), ground: colors.rgb(0xe0, 0xd0, 0xc0) }
  shape = "--size 6 --darkness 45 --width 120 --height 24"
  edges = if wanted.straight { "--straight" } else { "" }
  dyes = "--pigment #102040 --ground #e0d0c0"
  effort = "--seed 7 --attempts 4 --runs 50 --keep 2"
  with_tool(() => {
    listing = run_command("find stripes -o out {shape} {dyes} {effort} {edges}")
    expect (listing.exit_code, listing.stderr, listing.stdout.lines().size) == (0, "", 2)
    for place, line in listing.stdout.lines() {
      name = line.cut('.').0
      note = borders[place].measured.describe()
      expect line == "{name}.ppm: {note}"
      expect read_file_bytes("out/{name}.ppm") == ppm.encode(borders[place].plan.grow(), palette)
      expect read_file("out/{name}.json")
        == Recipe { note, palette, plan: borders[place].plan }.encode()
    }
  })
}

fn saved_recipe(name: Str) -> Recipe {
  recipe.decode(read_file("out/{name}.json") else panic("it wasn't saved"))
}

test "bands come out of --height, and change nothing that a search measures" with scenarios {
  with_tool(() => {
    plain = saved_recipe(saved_name(run_command(small_search)))
    taller = small_search.replace("--height 24", "--height 38")
    name = saved_name(run_command("{taller} --bands dark:5,pale:2"))
    expect plain.edges is none
    expect saved_recipe(name) == Recipe { ..plain, edges: Edges { bands: [dark(5), pale(2)] } }

    picture = ppm.encode(bands.around(plain.plan.grow(), [dark(5), pale(2)]), plain.palette)
    expect picture.starts_with("P6\n60 38\n") and read_file_bytes("out/{name}.ppm") == picture
    expect run_command("grow out/{name}.json -o again.ppm") == CommandResult {}
    expect read_file_bytes("again.ppm") == picture
  })
}

test "a border of whole marks is saved with its edges, and grows again" with scenarios {
  (darkness, drop) = each((25, strip.Tone.dark), (75, strip.Tone.pale))
  has_bands = each(false, true)
  ruled: List<Band> = if has_bands { [pale(1), dark(2)] } else { [] }
  options = if has_bands { "--whole --bands pale:1,dark:2" } else { "--whole" }
  shape = "--size 8 --darkness {darkness} --width 80 --height 42"
  with_tool(() => {
    found = run_command("find dots -o out {shape} --attempts 1 --runs 60 {options}")
    name = saved_name(found)
    expect found.stdout.contains(" {drop.name} dots")
    expect saved_recipe(name).edges == Edges { drop, bands: ruled }
    expect saved_recipe(name).plan.height == if has_bands { 36 } else { 42 }
    expect run_command("grow out/{name}.json -o again.ppm") == CommandResult {}
    expect read_file_bytes("again.ppm") == read_file_bytes("out/{name}.ppm")
  })
}

test "a search for whole dots with bands keeps its names, listing and pixels" with scenarios {
  shape = "--whole --bands pale:1,dark:2 --size 6 --darkness 25 --width 36 --height 30"
  dyes = "--pigment #232323 --ground #2e2e2e"
  stdout = "dots-0f704d25.ppm: 8 dark dots, 6 px across, 26% dark\n"
    + "dots-1a3402de.ppm: 8 dark dots, 6 px across, 23% dark\n"
  with_tool(() => {
    expect run_command("find dots {shape} {dyes} --attempts 4 --runs 80 --keep 2 -o out")
      == CommandResult { stdout }

    grown = run_command("grow out/dots-0f704d25.json -o -")
    expect (grown.exit_code, crc.crc32(0, grown.stdout)) == (0, 1688169057)
  })
}

// Returns the message. This folder can't be made, so a search that got that far would exit with 3.
fn early_refusal(arguments: Str) -> Text {
  refused = run_command("find {arguments} -o waves.json")
  expect refused.exit_code == 2
  refused.stderr
}

test "find refuses --whole with stripes before it makes the folder" with scenarios {
  with_tool(() => {
    expect early_refusal("stripes --whole").contains("for tents and dots")
  })
}

test "find doesn't take --length" with scenarios {
  with_tool(() => {
    expect early_refusal("dots --length 1200").contains("--length")
  })
}

test "find refuses malformed bands before it makes the folder" with scenarios {
  malformed = [
    "", ",", "dark", "dark:", ":2", "dark:0", "dark:-1", "dark:1.5", "dark:2:3", "gray:2",
    "dark:2,", "pale:1,,dark:2",
  ]
  with_tool(
    () => for listed in malformed {
      expect early_refusal("dots --bands={listed}").contains("--bands")
    }
  )
}

test "bands have to leave a row to grow" with scenarios {
  with_tool(() => {
    for listed in ["pale:6,dark:4", "dark:11", "dark:70000", "dark:99999999999999999999"] {
      expect early_refusal("dots --height 20 --bands {listed}").contains("--height")
    }

    expect run_command(
      "find dots -o out --height 21 --bands pale:6,dark:4 --width 5 --runs 2"
    ).stderr.contains("no run grew dots")
  })
}

test "find repeats itself for one seed, and keeps the borders of another" with scenarios {
  with_tool(() => {
    first = run_command(small_search)
    expect run_command(small_search) == first
    picture = read_file_bytes("out/{saved_name(first)}.ppm") else panic("it wasn't saved")
    second = run_command("{small_search} --seed 2")
    expect second.exit_code == 0 and saved_name(second) != saved_name(first)
    expect read_file_bytes("out/{saved_name(first)}.ppm") == picture
  })
}

test "a repeated search leaves an edited recipe and its picture alone" with scenarios {
  with_tool(() => {
    name = saved_name(run_command(small_search))
    original = read_file("out/{name}.json") else panic("it wasn't saved")
    original_picture = read_file_bytes("out/{name}.ppm")
    edited = original.replace("#64301c", "#102040")
    write_file("out/{name}.json", edited)
    expect run_command("grow out/{name}.json -o out/{name}.ppm") == CommandResult {}
    edited_picture = read_file_bytes("out/{name}.ppm")

    for _ in 0..2 { expect saved_name(run_command(small_search)) == "{name}-2" }
    expect read_file("out/{name}.json") == edited
    expect read_file_bytes("out/{name}.ppm") == edited_picture
    expect read_file("out/{name}-2.json") == original
    expect read_file_bytes("out/{name}-2.ppm") == original_picture
  })
}

test "a repeated search leaves a retouched picture alone" with scenarios {
  with_tool(() => {
    name = saved_name(run_command(small_search))
    original = read_file_bytes("out/{name}.ppm") else panic("it wasn't saved")
    retouched = original[..original.size - 3] + [255, 0, 0]
    write_file("out/{name}.ppm", retouched)

    again = saved_name(run_command(small_search))
    expect read_file_bytes("out/{name}.ppm") == retouched
    expect again == "{name}-2" and read_file_bytes("out/{again}.ppm") == original
  })
}

test "a search passes an edited recipe and a retouched picture, and takes -3" with scenarios {
  shape = "--size 8 --darkness 70 --width 60 --height 30"
  stdout = "tents-d832a992-3.ppm: 27 pale tents, 8 px across, sloping 45 degrees, 72% dark\n"
    + "tents-7bbf1109.ppm: 24 pale tents, 7 px across, sloping 45 degrees, 71% dark\n"
  with_tool(() => {
    io.make_folders("out")
    write_file("out/tents-d832a992.json", "edited\n")
    write_file("out/tents-d832a992-2.ppm", "retouched\n")
    expect run_command("find tents {shape} --attempts 4 --runs 80 --keep 2 -o out")
      == CommandResult { stdout }
    expect read_file("out/tents-d832a992.json") == "edited\n"
    expect read_file("out/tents-d832a992-2.ppm") == "retouched\n"
  })
}

test "find says when it comes up short" with scenarios {
  with_tool(() => {
    expect run_command(small_search).stderr == "seashell: found only 1 of 3. Try more --attempts.\n"
    expect run_command("{small_search} --keep 2").stderr.contains("found only 1 of 2")
    expect run_command("find dots -o out --width 5 --height 5 --runs 2") == refusal(
      1,
      "no run grew dots. Try another --size, a larger --width and --height, or more --attempts.",
    )
  })
}

test "find refuses a request that makes no sense, or a folder that it can't use" with scenarios {
  with_tool(() => {
    for arguments in [
      "plaid",
      "dots --straight",
      "dots --darkness 100",
      "dots --size 0",
      "dots --keep 0",
      "dots --ground #64301c",
      "dots --pigment #00000080",
    ] {
      expect run_command("find {arguments} -o out").exit_code == 2
    }

    expect run_command("find dots -o waves.json").exit_code == 3
  })
}

test "two searches can share a folder at the same time" with scenarios {
  set_time_limit(120s)
  with_tool(() => check_concurrent(small_search, "{small_search} --seed {each(1, 2)}"))
}

test "a folder that can't be entered or written still stops a search" with scenarios {
  mode = each(0, 0o600, 0o500)
  with_tool(() => {
    io.make_folders("out")
    file_details.chmod("out", mode)
    stopped = run_command(small_search)
    expect (stopped.exit_code, stopped.stdout) == (3, "")
  })
}
