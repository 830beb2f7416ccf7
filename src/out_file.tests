// What `grow` does with each kind of `--out`, through the real main.
import server/scenarios { CommandResult, read_file, read_file_bytes, run_command, write_file }
import ./main { recipe_text, refusal, with_tool, write_recipe }
import ./ppm
import ./recipe { Edges }
import ./samples { ink_on_paper, small_tents, waves }

test "grow keeps its recipe, and reports a picture that it can't write" with scenarios {
  with_tool(() => {
    expect run_command("grow waves.json -o ./waves.json")
      == refusal(2, "--out would overwrite the recipe")
    expect read_file("waves.json") == recipe_text(waves)
    expect run_command("grow waves.json -o missing/out.ppm").exit_code == 3
  })
}

const json_refusal = "--out leads to a name that ends in .json, which is kept for recipes"

test "grow doesn't write over another recipe, or make a picture with such a name" with scenarios {
  with_tool(() => {
    write_recipe("a.json", small_tents, Edges { drop: :dark })
    expect run_command("grow a.json -o waves.json") == refusal(2, json_refusal)
    expect read_file("waves.json") == recipe_text(waves)
    expect run_command("grow a.json --length 60 -o NEW.JSON") == refusal(2, json_refusal)
    expect read_file_bytes("NEW.JSON") is none
    expect run_command("grow a.json -o a.json.ppm") == CommandResult {}
  })
}

test "grow refuses just the names that end in .json, even at the end of links" with scenarios {
  refused = ["b.json", "b.JSON", "b.jSoN", ".json", "b.ppm.json", "é.Json"]
  allowed = ["json", "bjson", "b.jso", "b.jsonl", "b.json.ppm", "b.json."]
  (name, links, is_there) = (each(refused[..] + allowed), each(0..=2), each(false, true))
  with_tool(() => {
    if is_there { write_file(name, "mine") }
    var out: Text = name
    for link in 0..links {
      file_details.make_symlink_below(io.Folder.open_to_edit("."), "link{link}.ppm", out)
      out = "link{link}.ppm"
    }

    (before, grown) = (read_file_bytes(name), run_command("grow waves.json -o {out}"))
    if refused.has(name) {
      expect grown == refusal(2, json_refusal) and read_file_bytes(name) == before
    } else {
      expect grown == CommandResult {}
      expect read_file_bytes(name) == ppm.encode(waves.grow(), ink_on_paper)
    }
  })
}

test "a name that ends in .json is refused as such, even if it can't be written" with scenarios {
  out = each("missing/b.json", "waves.json/b.json", "loop.json", "folder.json")
  with_tool(() => {
    file_details.make_symlink("loop.json", "loop.json")
    io.make_folders("folder.json")
    expect run_command("grow waves.json -o {out}") == refusal(2, json_refusal)
    expect read_file("waves.json") == recipe_text(waves)
  })
}

test "any other name that can't be looked up is a failure to write" with scenarios {
  out = each("waves.json/b.ppm", "loop.ppm")
  with_tool(() => {
    file_details.make_symlink("loop.ppm", "loop.ppm")
    failed = run_command("grow waves.json -o {out}")
    expect failed.exit_code == 3 and failed.stderr.starts_with("seashell: can't write: ")
  })
}

test "a link to the recipe that's being read is refused as that recipe" with scenarios {
  out = each("link.ppm", "link.json")
  with_tool(() => {
    file_details.make_symlink("waves.json", "./{out}")
    expect run_command("grow waves.json -o {out}") == refusal(2, "--out would overwrite the recipe")
    expect read_file("waves.json") == recipe_text(waves)
  })
}

test "the recipe that's being read is kept under any name" with scenarios {
  with_tool(() => {
    write_recipe("waves.txt", waves)
    expect run_command("grow waves.txt -o ./waves.txt")
      == refusal(2, "--out would overwrite the recipe")
    expect read_file("waves.txt") == recipe_text(waves)
  })
}

test "a blank run is refused as blank, even if --out ends in .json" with scenarios {
  with_tool(() => {
    write_file("blank.json", recipe_text(waves).replace("1140", "-5000"))
    expect run_command("grow blank.json -o waves.json")
      == refusal(1, "this recipe's run goes blank")
    expect read_file("waves.json") == recipe_text(waves)
  })
}
