// `grow --length`, through the real main.
import server/scenarios { CommandResult, read_file, read_file_bytes, run_command, write_file }
import ./growth { Plan }
import ./main { checksum_of_picture, grow_as_text, recipe_text, refusal, with_tool }
import ./ppm
import ./samples { bars, even_dots, hem, ink_on_paper, pale_dots, small_tents, waves }
import ./strip { Strip }

test "--length repeats a picture, whether its recipe is new or old" with scenarios {
  with_tool(() => {
    expect checksum_of_picture(bars, options: "--length 60") == 419736857

    old_plan = Plan { ..bars, width: 23, first_patch: :at_join }
    expect checksum_of_picture(old_plan, options: "--length 92") == 2989979586
  })
}

test "dropped marks stay dropped, and bands run the whole length" with scenarios {
  with_tool(() => {
    expect checksum_of_picture(small_tents, `{"drop": "dark"}`, "--length 30") == 4264074983
    expect checksum_of_picture(pale_dots, hem, "--length 90") == 573960845
  })
}

test "a solid run is refused as solid, whether or not its length would join" with scenarios {
  length = each(60, 61)
  with_tool(() => {
    expect grow_as_text(Plan { ..pale_dots, height: 16 }, hem, "--length {length}")
      == refusal(1, "this recipe's run goes solid")
  })
}

test "a long strip replaces the file at --out, but never its recipe" with scenarios {
  tripled = Strip { width: 288, rows: waves.grow().rows.map(row => row + row + row) }
  with_tool(() => {
    write_file("trim.ppm", "earlier")
    expect run_command("grow waves.json --length 288 -o trim.ppm") == CommandResult {}
    expect read_file_bytes("trim.ppm") == ppm.encode(tripled, ink_on_paper)
    expect run_command("grow waves.json --length 288 -o waves.json")
      == refusal(2, "--out would overwrite the recipe")
    expect read_file("waves.json") == recipe_text(waves)
  })
}

test "a length that would leave a seam is refused, with advice" with scenarios {
  with_tool(() => {
    expect grow_as_text(bars, options: "--length 45") == refusal(
      2,
      "--length 45 stops partway through the pattern, so the sides wouldn't join. "
        + "Use a multiple of the recipe's width, 30.",
    )
  })
}

test "a strip can end inside a repeat, just where the picture starts over" with scenarios {
  with_tool(
    () => for length in 1..=120 {
      grown = grow_as_text(even_dots, options: "--length {length}")
      expect grown.exit_code == if length % 20 == 0 { 0 } else { 2 }
      expect grown.stdout.starts_with("P6\n{length} 24\n") == (length % 20 == 0)
    }
  )
}

test "a picture that repeats every 20 pixels is laid to 80, and refused at 50" with scenarios {
  with_tool(() => {
    expect checksum_of_picture(even_dots, options: "--length 80") == 1959785983

    refused = grow_as_text(even_dots, options: "--length 50")
    expect (refused.exit_code, refused.stdout) == (2, "") and refused.stderr.contains("partway")
  })
}

test "a length that can't be given leaves the file at --out as it was" with scenarios {
  with_tool(() => {
    write_file("trim.ppm", "earlier")
    for length in ["0", "-96", "65536", "65568", "96.0", "long", "", "1", "95", "97", "65535"] {
      refused = run_command("grow waves.json --length={length} -o trim.ppm")
      expect (refused.exit_code, refused.stdout) == (2, "") and refused.stderr.contains("--length")
      expect read_file("trim.ppm") == "earlier"
    }
  })
}

test "a length can't be 0 or 65536, though both are multiples of the width" with scenarios {
  (width, length) = each((30, 0), (32, 65536))
  with_tool(() => {
    refused = grow_as_text(Plan { ..bars, width }, options: "--length {length}")
    expect (refused.exit_code, refused.stdout) == (2, "") and refused.stderr.contains("--length")
  })
}
