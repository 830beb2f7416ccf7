// A field is a plan's rows, after any cut marks have been dropped.
import ./dropping { without_cut_marks }
import ./growth { Plan }
import ./strip { Strip, Tone }

pub fn make(plan: Plan, drop: Tone?) -> Strip {
  claim never panics
  claim terminates
  claim result.width == plan.width and result.rows.size == plan.height

  if drop is some(tone) { without_cut_marks(plan.grow(), tone) } else { plan.grow() }
}

// The run hasn't gone blank or solid as it grew, and dropping hasn't left it so.
pub spec fn survives(plan: Plan, drop: Tone?) -> Bool {
  plan.survives() and make(plan, drop).is_patterned()
}

// A field that survived, and how it was made if it isn't just the rows that grew.
pub data Survivor { picture: Strip, dropped: Dropped? }

// The cut marks of this tone were dropped from these rows.
pub data Dropped { tone: Tone, from: Strip }

// Fails with a `Dud` if the run goes blank or solid.
pub fn make_or_discard(plan: Plan, drop: Tone?) -> Survivor {
  claim never panics
  claim terminates
  claim succeeds == survives(plan, drop)
  claim if succeeds {
    result.picture == make(plan, drop) and result.dropped?.tone == drop
  }

  claim if succeeds and result.dropped is some(dropped) { dropped.from == plan.grow() }

  grown = plan.grow_or_discard()
  tone = drop else return Survivor { picture: grown, dropped: none }
  picture = without_cut_marks(grown, tone)
  if picture.dud() is some(dud) { fail dud }
  Survivor { picture, dropped: Dropped { tone, from: grown } }
}
