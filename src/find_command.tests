// What a search lists and leaves in its folder, through the real main.
import colors
import file_details
import server/scenarios {
  CommandResult, check_concurrent, read_file, read_file_bytes, run_command, write_file,
}
import ./main { refusal, saved_name, small_search, with_tool }
import ./recipe { Recipe }

test "find saves a picture, and a recipe that grows it again" with scenarios {
  with_tool(() => {
    found = run_command("{small_search} --keep 1 --pigment #102040")
    expect found.exit_code == 0 and found.stderr == ""
    expect run_command("grow out/{saved_name(found)}.json -o again.ppm") == CommandResult {}
    expect read_file_bytes("again.ppm") == read_file_bytes("out/{saved_name(found)}.ppm")
  })
}

// Every option differs from its default here, and from the other options.
test "find lists and saves just what its options ask for, closest first" with scenarios {
  wanted = Request {
    texture: :stripes,
    size: 6,
    darkness: 45,
    width: 120,
    height: 24,
    straight: each(false, true),
  }

  borders = search.find(wanted, search.Effort { seed: 7, attempts: 4, runs: 50 }, 9)
  expect borders.size > 2

  palette = Palette { pigment: colors.rgb(0x10, 0x20, 0x40), ground: colors.rgb(0xe0, 0xd0, 0xc0) }
  shape = "--size 6 --darkness 45 --width 120 --height 24"
  edges = if wanted.straight { "--straight" } else { "" }
  dyes = "--pigment #102040 --ground #e0d0c0"
  effort = "--seed 7 --attempts 4 --runs 50 --keep 2"
  with_tool(() => {
    listing = run_command("find stripes -o out {shape} {dyes} {effort} {edges}")
    expect (listing.exit_code, listing.stderr, listing.stdout.lines().size) == (0, "", 2)
    for place, line in listing.stdout.lines() {
      name = line.cut('.').0
      note = borders[place].measured.describe()
      expect line == "{name}.ppm: {note}"
      expect read_file_bytes("out/{name}.ppm") == ppm.encode(borders[place].plan.grow(), palette)
      expect read_file("out/{name}.json")
        == Recipe { note, palette, plan: borders[place].plan }.encode()
    }
  })
}

test "find says when it comes up short" with scenarios {
  with_tool(() => {
    expect run_command(small_search).stderr == "seashell: found only 1 of 3. Try more --attempts.\n"
    expect run_command("{small_search} --keep 2").stderr.contains("found only 1 of 2")
    expect run_command("find dots -o out --width 5 --height 5 --runs 2") == refusal(
      1,
      "no run grew dots. Try another --size, a larger --width and --height, or more --attempts.",
    )
  })
}

test "find repeats itself for one seed, and keeps the borders of another" with scenarios {
  with_tool(() => {
    first = run_command(small_search)
    expect run_command(small_search) == first
    picture = read_file_bytes("out/{saved_name(first)}.ppm") else panic("it wasn't saved")
    second = run_command("{small_search} --seed 2")
    expect second.exit_code == 0 and saved_name(second) != saved_name(first)
    expect read_file_bytes("out/{saved_name(first)}.ppm") == picture
  })
}

test "a repeated search leaves an edited recipe and its picture alone" with scenarios {
  with_tool(() => {
    name = saved_name(run_command(small_search))
    original = read_file("out/{name}.json") else panic("it wasn't saved")
    original_picture = read_file_bytes("out/{name}.ppm")
    edited = original.replace("#64301c", "#102040")
    write_file("out/{name}.json", edited)
    expect run_command("grow out/{name}.json -o out/{name}.ppm") == CommandResult {}
    edited_picture = read_file_bytes("out/{name}.ppm")

    for _ in 0..2 { expect saved_name(run_command(small_search)) == "{name}-2" }
    expect read_file("out/{name}.json") == edited
    expect read_file_bytes("out/{name}.ppm") == edited_picture
    expect read_file("out/{name}-2.json") == original
    expect read_file_bytes("out/{name}-2.ppm") == original_picture
  })
}

test "a repeated search leaves a retouched picture alone" with scenarios {
  with_tool(() => {
    name = saved_name(run_command(small_search))
    original = read_file_bytes("out/{name}.ppm") else panic("it wasn't saved")
    retouched = original[..original.size - 3] + [255, 0, 0]
    write_file("out/{name}.ppm", retouched)

    again = saved_name(run_command(small_search))
    expect read_file_bytes("out/{name}.ppm") == retouched
    expect again == "{name}-2" and read_file_bytes("out/{again}.ppm") == original
  })
}

test "a search passes an edited recipe and a retouched picture, and takes -3" with scenarios {
  shape = "--size 8 --darkness 70 --width 60 --height 30"
  stdout = "tents-d832a992-3.ppm: 27 pale tents, 8 px across, sloping 45 degrees, 72% dark\n"
    + "tents-7bbf1109.ppm: 24 pale tents, 7 px across, sloping 45 degrees, 71% dark\n"
  with_tool(() => {
    io.make_folders("out")
    write_file("out/tents-d832a992.json", "edited\n")
    write_file("out/tents-d832a992-2.ppm", "retouched\n")
    expect run_command("find tents {shape} --attempts 4 --runs 80 --keep 2 -o out")
      == CommandResult { stdout }
    expect read_file("out/tents-d832a992.json") == "edited\n"
    expect read_file("out/tents-d832a992-2.ppm") == "retouched\n"
  })
}

test "two searches can share a folder at the same time" with scenarios {
  set_time_limit(120s)
  with_tool(() => check_concurrent(small_search, "{small_search} --seed {each(1, 2)}"))
}

test "a folder that can't be entered or written still stops a search" with scenarios {
  mode = each(0, 0o600, 0o500)
  with_tool(() => {
    io.make_folders("out")
    file_details.chmod("out", mode)
    stopped = run_command(small_search)
    expect (stopped.exit_code, stopped.stdout) == (3, "")
  })
}
