// Helpers for the tests that run the real main on a simulated machine. Those tests are in a file
// for each subject, such as grow_command.tests and edges.tests.
import colors
import crc
import server/scenarios { CommandResult, read_file, run_command, write_file }
import ./growth { Plan }
import ./ppm { Palette }
import ./recipe { Edges }
import ./samples { ink_on_paper, waves }

pub fn with_tool(scene: fn()) {
  scenarios.run(main, autostart: false, files: [("waves.json", recipe_text(waves))], scene)
}

pub fn refusal(exit_code: u8, message: Str) -> CommandResult {
  CommandResult { exit_code, stderr: "seashell: {message}\n" }
}

pub fn recipe_text(plan: Plan, edges: Edges? = none, palette: Palette = ink_on_paper) -> Text {
  Recipe { palette, plan, edges }.encode()
}

pub fn write_recipe(name: Str, plan: Plan, edges: Edges? = none) {
  write_file(name, recipe_text(plan, edges))
}

pub fn grow_edited(original: Str, replacement: Str) -> CommandResult {
  write_file("edited.json", recipe_text(waves).replace(original, replacement))
  run_command("grow edited.json -o edited.ppm")
}

// The bytes of these two colors read as # and a period.
pub fn grow_as_text(plan: Plan, edges_json: Str? = none, options: Str = "") -> CommandResult {
  palette = Palette { pigment: colors.rgb('#', '#', '#'), ground: colors.rgb('.', '.', '.') }
  var contents = recipe_text(plan, palette: palette)
  if edges_json is some(edges) {
    contents = contents.replace(`"plan":`, `"edges": ` + edges + `, "plan":`)
  }

  write_file("plan.json", contents)
  run_command("grow plan.json -o - {options}")
}

pub fn checksum_of_picture(plan: Plan, edges_json: Str? = none, options: Str = "") -> u32 {
  grown = grow_as_text(plan, edges_json, options)
  expect (grown.exit_code, grown.stderr) == (0, "")
  crc.crc32(0, grown.stdout)
}

pub const small_search =
  "find stripes -o out --size 6 --width 60 --height 24 --attempts 1 --runs 60"

pub fn saved_name(result: CommandResult) -> Text { result.stdout.cut('.').0 }

pub fn saved_recipe(name: Str) -> Recipe {
  recipe.decode(read_file("out/{name}.json") else panic("it wasn't saved"))
}
