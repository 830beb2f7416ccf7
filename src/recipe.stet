// A recipe is a JSON file with all that's needed to make a picture again.
import json { Json }
import ./bands { Band }
import ./field
import ./growth { Plan }
import ./ppm { Palette }
import ./strip { Strip, Tone }

// How a border's top and bottom are finished.
pub data Edges {
  drop: Tone? = none,  // Cut marks of this tone are removed.
  bands: List<Band> = [],
}

pub data Recipe {
  note: Text = "",  // For people to read. It has no effect.
  palette: Palette,
  plan: Plan,
  edges: Edges? = none,  // This isn't written if it's none, so unfinished borders keep their names.
}
  where plan.height + 2 * bands.thickness(edges?.bands else []) <= strip.max_side,
    "the height and the bands add up to more than 65535 rows"

Recipe is Json { is_saved = true }

pub fn Recipe.bands(self) -> [Band] {
  if @edges is some(edges) { edges.bands } else { [] }
}

pub fn Recipe.grow(self) -> Strip { bands.around(field.grow(@plan, @edges?.drop), @bands()) }

// Bands neither spoil a run nor rescue one.
pub spec fn Recipe.survives(self) -> Bool { field.survives(@plan, @edges?.drop) }

// Fails with a `Dud` if the run goes blank or solid.
pub fn Recipe.grow_or_discard(self) -> Strip {
  claim never panics
  claim terminates
  claim succeeds == @survives()
  claim if succeeds { result == @grow() }

  bands.around(field.grow_or_discard(@plan, @edges?.drop), @bands())
}

pub fn Recipe.encode(self) -> Text { json.pretty(json.encode(self)) + "\n" }

// An unknown field is refused, since it's probably a slip in an edited recipe.
pub fn decode(contents: [u8]) -> Recipe { json.decode_strict<Recipe>(contents) }
