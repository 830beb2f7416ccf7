// These tests run the real main on a simulated machine.
import server/scenarios { CommandResult, read_file, read_file_bytes, run_command, write_file }
import ./samples { ink_on_paper, waves }

fn waves_recipe() -> Text {
  recipe.Recipe { palette: ink_on_paper, plan: waves }.encode()
}

fn with_tool(scene: fn()) {
  scenarios.run(main, autostart: false, files: [("waves.json", waves_recipe())], scene)
}

fn refusal(exit_code: u8, message: Str) -> CommandResult {
  CommandResult { exit_code, stderr: "seashell: {message}\n" }
}

fn grow_edited(original: Str, replacement: Str) -> CommandResult {
  write_file("edited.json", waves_recipe().replace(original, replacement))
  run_command("grow edited.json -o edited.ppm")
}

test "grow writes a recipe's picture" with scenarios {
  with_tool(() => {
    expect run_command("grow waves.json -o waves.ppm") == CommandResult {}
    expect read_file_bytes("waves.ppm") == ppm.encode(waves.grow(), ink_on_paper)
  })
}

test "grow discards a run that goes blank or solid" with scenarios {
  with_tool(() => {
    expect grow_edited("1140", "-5000") == refusal(1, "this recipe's run goes blank")
    expect grow_edited(`"threshold": 500`, `"threshold": 0`)
      == refusal(1, "this recipe's run goes solid")
    expect read_file_bytes("edited.ppm") is none
  })
}

test "grow says what's wrong with a recipe" with scenarios {
  with_tool(() => {
    expect grow_edited(`"width": 96`, `"width": 0`)
      == refusal(2, `can't read the recipe: "plan.width": must be 1 to 65535`)
    expect grow_edited("#ffffff", "#000000")
      == refusal(2, `can't read the recipe: "palette": needs two different colors`)
    expect run_command("grow missing.json -o out.ppm")
      == refusal(2, `can't read the recipe: "missing.json": no such file or folder`)
  })
}

test "grow keeps its recipe, and reports a picture that it can't write" with scenarios {
  with_tool(() => {
    expect run_command("grow waves.json -o ./waves.json")
      == refusal(2, "--out would overwrite the recipe")
    expect read_file("waves.json") == waves_recipe()
    expect run_command("grow waves.json -o missing/out.ppm").exit_code == 3
  })
}
