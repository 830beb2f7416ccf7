// Keeps `grow` from replacing a recipe with the picture that it writes to `--out`.
import file_details
import io
import ./failure { Failure }

// Fails if a picture at `out` would replace the recipe that's being read, or take a recipe's name.
// If it would do both, the message is about the recipe that's being read.
pub fn protect_recipes(source: Path, out: Path) {
  if is_recipe_name(out) {
    // This name is refused even if it can't be looked up. Looking only chooses the message.
    is_source = io.is_same_file(source, out) catch _ { false }
    fail if is_source { source_refusal() } else { name_refusal() }
  }

  if io.is_same_file(source, out) { fail source_refusal() }
  if is_recipe_name(link_target(out)) { fail name_refusal() }
}

fn is_recipe_name(path: Path) -> Bool { path.display().lower_ascii().ends_with(".json") }

// The file that a save would write. It doesn't follow some links, such as one to standard output.
fn link_target(path: Path) -> Path {
  file_details.resolve_link(path) catch io.Error { reason: :denied, .. } { path }
}

fn source_refusal() -> Failure {
  Failure { problem: :bad_input, message: "--out would overwrite the recipe" }
}

fn name_refusal() -> Failure {
  message = "--out leads to a name that ends in .json, which is kept for recipes"
  Failure { problem: :bad_input, message }
}
