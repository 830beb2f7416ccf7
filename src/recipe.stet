// A recipe is a JSON file with all that's needed to make a picture again.
import json { Json }
import ./bands { Band }
import ./dropping
import ./field
import ./growth { Plan }
import ./ppm { Palette }
import ./strip { Strip, Tone }

// How a border's top and bottom are finished.
pub data Edges {
  drop: Tone? = none,  // Cut marks of this tone are removed.
  bands: List<Band> = [],
}

pub data Recipe {
  note: Text = "",  // For people to read. It has no effect.
  palette: Palette,
  plan: Plan,
  edges: Edges? = none,  // This isn't written if it's none, so unfinished borders keep their names.
}
  where plan.height + 2 * bands.thickness(edges?.bands else []) <= strip.max_side,
    "the height and the bands add up to more than 65535 rows"

Recipe is Json { is_saved = true }

pub fn Recipe.bands(self) -> [Band] {
  if @edges is some(edges) { edges.bands } else { [] }
}

pub fn Recipe.draw(self) -> Strip { bands.around(field.make(@plan, @edges?.drop), @bands()) }

// Bands neither spoil a run nor rescue one.
pub spec fn Recipe.survives(self) -> Bool { field.survives(@plan, @edges?.drop) }

// Fails with a `Dud` if the run goes blank or solid.
pub fn Recipe.draw_or_discard(self) -> Strip {
  claim never panics
  claim terminates
  claim succeeds == @survives()
  claim if succeeds { result == @draw() }

  bands.around(field.make_or_discard(@plan, @edges?.drop).picture, @bands())
}

// `growth.strip_has_no_seam` shows that cutting the first ring elsewhere only turns the grown rows.
// Finishing those gives this recipe's picture, turned by as much.
pub proof fn finishing_makes_no_seam(saved: Recipe, turned: Strip, turn: Int) {
  require strip.is_turned(saved.plan.grow(), turned, turn)

  spec turned_field = if saved.edges?.drop is some(tone) {
    dropping.without_cut_marks(turned, tone)
  } else {
    turned
  }

  claim strip.is_turned(saved.draw(), bands.around(turned_field, saved.bands()), turn)

  if saved.edges?.drop is some(tone) {
    dropping.makes_no_seam(saved.plan.grow(), turned, turn, tone)
  }

  bands.make_no_seam(field.make(saved.plan, saved.edges?.drop), turned_field, turn, saved.bands())
}

pub fn Recipe.encode(self) -> Text { json.pretty(json.encode(self)) + "\n" }

// An unknown field is refused, since it's probably a slip in an edited recipe.
pub fn decode(contents: [u8]) -> Recipe { json.decode_strict<Recipe>(contents) }
