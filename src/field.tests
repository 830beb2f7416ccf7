import ./duds { model_refusal }
import ./recipe { Edges, Recipe }
import ./samples { close_dots, dying, faltering, ink_on_paper, pale_dots, small_tents, spaced_dots }

// Like `model_refusal`, but with no rows above the top.
fn model_field_refusal(rows: [List<Bool>]) -> Text? {
  pixels = rows.flat_map(row => row)
  if 100 * pixels.count(pixel => pixel) < 5 * pixels.size { return "blank" }
  if 100 * pixels.count(pixel => pixel) > 95 * pixels.size { return "solid" }

  quarter = rows.size.ceil_div(4)
  for end in quarter..=rows.size {
    if rows[end - quarter..end].all(row => row.all(pixel => pixel == row[0])) {
      return if rows[end - 1][0] { "solid" } else { "blank" }
    }
  }

  none
}

test "at any height, a run has to pass as it grew, and then as a field" {
  base = each(spaced_dots, close_dots, pale_dots, small_tents, dying, faltering)
  (inverted, tone) = (each(false, true), each(strip.Tone.all))
  for height in 1..=80 {
    plan = Plan { ..base, height, inverted }
    var word: Text? = none
    finished = Recipe { palette: ink_on_paper, plan, edges: Edges { drop: tone } }
    _ = finished.draw_or_discard() catch dud { word = dud.name }
    field_rows = dropping.without_cut_marks(plan.grow(), tone).rows
    expect word == (model_refusal(plan) else model_field_refusal(field_rows))
  }
}
