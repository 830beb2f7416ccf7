// A recipe is a JSON file with all that's needed to make a picture again.
import json { Json }
import ./growth { Plan }
import ./ppm { Palette }

pub data Recipe {
  note: Text = "",  // For people to read. It has no effect.
  palette: Palette,
  plan: Plan,
}

Recipe is Json { is_saved = true }

pub fn Recipe.encode(self) -> Text { json.pretty(json.encode(self)) + "\n" }

// An unknown field is refused, since it's probably a slip in an edited recipe.
pub fn decode(contents: [u8]) -> Recipe { json.decode_strict<Recipe>(contents) }
