// Dropped marks and bands, through the real main.
import crc
import server/scenarios { CommandResult, read_file_bytes, run_command }
import ./bands { Band }
import ./border
import ./dropping
import ./growth { Plan }
import ./main {
  checksum_of_picture, grow_as_text, refusal, saved_name, saved_recipe, small_search, with_tool,
  write_recipe,
}
import ./ppm
import ./recipe { Edges, Recipe }
import ./samples { bars, bitten_dots, dark, hem, ink_on_paper, pale, pale_dots, small_tents }
import ./strip

test "grow draws bands, and even a wide one doesn't spoil a run" with scenarios {
  edges = `{"bands": [{"tone": "dark", "rows": 1}, {"tone": "pale", "rows": 13}]}`
  with_tool(() => { expect checksum_of_picture(bars, edges) == 1944924381 })
}

test "grow drops the cut marks of the tone that a recipe names" with scenarios {
  with_tool(() => {
    expect checksum_of_picture(small_tents, `{"drop": "dark"}`) == 4264074983
  })
}

test "four plain rows pass in a field of 17, and fail in one of 16" with scenarios {
  with_tool(() => {
    expect checksum_of_picture(pale_dots, hem) == 1288770190
    expect grow_as_text(Plan { ..pale_dots, height: 16 }, hem)
      == refusal(1, "this recipe's run goes solid")
  })
}

test "dark bands don't rescue a field that dropping has left blank" with scenarios {
  edges = `{"drop": "dark", "bands": [{"tone": "dark", "rows": 3}]}`
  with_tool(() => {
    expect grow_as_text(bars, edges) == refusal(1, "this recipe's run goes blank")
  })
}

test "grow drops a mark that's too tall for a search" with scenarios {
  expect border.from_plan(bitten_dots, :dark) is none
  with_tool(() => {
    write_recipe("bitten.json", bitten_dots, Edges { drop: :dark })
    expect run_command("grow bitten.json -o bitten.ppm") == CommandResult {}
    expect read_file_bytes("bitten.ppm")
      == ppm.encode(dropping.without_cut_marks(bitten_dots.grow(), :dark), ink_on_paper)
  })
}

test "empty edges change nothing" with scenarios {
  edges = each(`{}`, `{"bands": []}`)
  with_tool(() => {
    expect checksum_of_picture(bars, edges) == checksum_of_picture(bars)
  })
}

test "grow says where a recipe's edges are wrong" with scenarios {
  with_tool(
    () => for (edges, place) in [
      (`{"band": []}`, "edges"),
      (`{"drop": "both"}`, "edges.drop"),
      (`{"bands": [{"tone": "dark", "rows": 0}]}`, "edges.bands[0].rows"),
      (`{"bands": [{"tone": "gray", "rows": 1}]}`, "edges.bands[0].tone"),
      (`{"bands": [{"tone": "dark", "rows": 1, "gap": 1}]}`, "edges.bands[0]"),
      (`{"bands": [{"tone": "dark"}]}`, "edges.bands[0].rows"),
    ] {
      refused = grow_as_text(bars, edges)
      expect (refused.exit_code, refused.stdout) == (2, "")
      expect refused.stderr.starts_with("seashell: can't read the recipe: \"{place}\": ")
    }
  )
}

test "a picture can have 65535 rows with its bands, and no more" with scenarios {
  edges = `{"bands": [{"tone": "dark", "rows": 32760}, {"tone": "pale", "rows": 2}]}`
  with_tool(() => {
    expect grow_as_text(Plan { ..bars, height: 11 }, edges).stdout.starts_with("P6\n30 65535\n")
    expect grow_as_text(bars, edges) == refusal(
      2,
      "can't read the recipe: the height and the bands add up to more than 65535 rows",
    )
  })
}

test "bands come out of --height, and change nothing that a search measures" with scenarios {
  with_tool(() => {
    plain = saved_recipe(saved_name(run_command(small_search)))
    taller = small_search.replace("--height 24", "--height 38")
    name = saved_name(run_command("{taller} --bands dark:5,pale:2"))
    expect plain.edges is none
    expect saved_recipe(name) == Recipe { ..plain, edges: Edges { bands: [dark(5), pale(2)] } }

    picture = ppm.encode(bands.around(plain.plan.grow(), [dark(5), pale(2)]), plain.palette)
    expect picture.starts_with("P6\n60 38\n") and read_file_bytes("out/{name}.ppm") == picture
    expect run_command("grow out/{name}.json -o again.ppm") == CommandResult {}
    expect read_file_bytes("again.ppm") == picture
  })
}

test "a border of whole marks is saved with its edges, and grows again" with scenarios {
  (darkness, drop) = each((25, strip.Tone.dark), (75, strip.Tone.pale))
  has_bands = each(false, true)
  ruled: List<Band> = if has_bands { [pale(1), dark(2)] } else { [] }
  options = if has_bands { "--whole --bands pale:1,dark:2" } else { "--whole" }
  shape = "--size 8 --darkness {darkness} --width 80 --height 42"
  with_tool(() => {
    found = run_command("find dots -o out {shape} --attempts 1 --runs 60 {options}")
    name = saved_name(found)
    expect found.stdout.contains(" {drop.name} dots")
    expect saved_recipe(name).edges == Edges { drop, bands: ruled }
    expect saved_recipe(name).plan.height == if has_bands { 36 } else { 42 }
    expect run_command("grow out/{name}.json -o again.ppm") == CommandResult {}
    expect read_file_bytes("again.ppm") == read_file_bytes("out/{name}.ppm")
  })
}

test "a search for whole dots with bands keeps its names, listing and pixels" with scenarios {
  shape = "--whole --bands pale:1,dark:2 --size 6 --darkness 25 --width 36 --height 30"
  dyes = "--pigment #232323 --ground #2e2e2e"
  stdout = "dots-0f704d25.ppm: 8 dark dots, 6 px across, 26% dark\n"
    + "dots-1a3402de.ppm: 8 dark dots, 6 px across, 23% dark\n"
  with_tool(() => {
    expect run_command("find dots {shape} {dyes} --attempts 4 --runs 80 --keep 2 -o out")
      == CommandResult { stdout }

    grown = run_command("grow out/dots-0f704d25.json -o -")
    expect (grown.exit_code, crc.crc32(0, grown.stdout)) == (0, 1688169057)
  })
}
