// A field is a plan's rows, after any cut marks have been dropped.
import ./dropping { without_cut_marks }
import ./growth { Plan }
import ./strip { Strip, Tone }

pub fn make(plan: Plan, drop: Tone?) -> Strip {
  claim never panics
  claim terminates
  claim result.width == plan.width and result.rows.size == plan.height

  if drop is some(tone) { without_cut_marks(plan.grow(), tone) } else { plan.grow() }
}

// The run hasn't gone blank or solid as it grew, and dropping hasn't left it so.
pub spec fn survives(plan: Plan, drop: Tone?) -> Bool {
  plan.survives() and make(plan, drop).is_patterned()
}

// Fails with a `Dud` if the run goes blank or solid.
pub fn make_or_discard(plan: Plan, drop: Tone?) -> Strip {
  claim never panics
  claim terminates
  claim succeeds == survives(plan, drop)
  claim if succeeds { result == make(plan, drop) }

  drop_or_discard(plan.grow_or_discard(), drop)
}

// Fails with a `Dud` if dropping leaves the grown rows blank or solid.
pub fn drop_or_discard(take grown: Strip, drop: Tone?) -> Strip {
  tone = drop else return grown
  remaining = without_cut_marks(grown, tone)
  if remaining.dud() is some(dud) { fail dud }
  remaining
}
