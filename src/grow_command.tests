// Growing a recipe again, through the real main.
import server/scenarios { CommandResult, read_file_bytes, run_command }
import ./main { grow_edited, refusal, with_tool }
import ./samples { ink_on_paper, waves }

test "grow writes a recipe's picture" with scenarios {
  with_tool(() => {
    expect run_command("grow waves.json -o waves.ppm") == CommandResult {}
    expect read_file_bytes("waves.ppm") == ppm.encode(waves.grow(), ink_on_paper)
  })
}

test "grow says what's wrong with a recipe" with scenarios {
  with_tool(() => {
    expect grow_edited(`"width": 96`, `"width": 0`)
      == refusal(2, `can't read the recipe: "plan.width": must be 1 to 65535`)
    expect grow_edited("#ffffff", "#000000")
      == refusal(2, `can't read the recipe: "palette": needs two different colors`)
    expect run_command("grow missing.json -o out.ppm")
      == refusal(2, `can't read the recipe: "missing.json": no such file or folder`)
  })
}
