// A run that survived: its plan, and what the field that grows from it measures.
import ./field { Dropped, Survivor }
import ./fingerprints
import ./growth { Plan }
import ./marks
import ./reading { Reading }
import ./strip { Strip, Tone }

// The field is grown again and not kept, since a search holds a border for every attempt.
pub type Border {
  pub readonly plan: Plan,
  pub readonly drop: Tone?,
  pub readonly measured: Reading,
  pub readonly fingerprint: u64,
}
  claim field.survives(@plan, @drop)
  claim reading.measure(field.make(@plan, @drop)) is some(again) and identical(again, @measured)
  claim @drop is none or @drop == @measured.tone
  claim is_unbitten(@plan, @drop, @measured)
  claim @fingerprint == fingerprints.of(field.make(@plan, @drop))

pub fn Border.field(self) -> Strip { field.make(@plan, @drop) }

// Makes a plan's field, measures it and judges its hem. Returns none if the run goes blank or
// solid, is nothing like any texture, or is left with a bad hem by dropping.
pub fn from_plan(plan: Plan, drop: Tone? = none) -> Border? {
  claim (result is not none)
    == (field.survives(plan, drop)
      and reading.measure(field.make(plan, drop)) is some(seen)
      and (drop is none or drop == seen.tone)
      and is_unbitten(plan, drop, seen))
  claim if result is some(found) { found.plan == plan and found.drop == drop }

  Survivor { picture, dropped } = field.make_or_discard(plan, drop) catch _ { return none }
  measured = try reading.measure(picture)
  if dropped is some(dropping) and not leaves_good_hem(dropping, measured) { return none }
  Border { plan, drop, measured, fingerprint: fingerprints.of(picture) }
}

// The field's main marks have to be in the tone that was dropped, or they could still be cut. And
// no dropped mark can be tall enough to leave a bite.
fn leaves_good_hem(dropped: Dropped, measured: Reading) -> Bool {
  dropped.tone == measured.tone
    and marks.tallest_cut(dropped.from, dropped.tone) <= 2 * measured.listed_size()
}

// No mark that's dropped from this plan's rows is taller than twice the listed size.
pub spec fn is_unbitten(plan: Plan, drop: Tone?, measured: Reading) -> Bool {
  tone = drop else return true
  every mark in marks.find(plan.grow()) {
    if mark.tone == tone and (mark.bottom == 0 or mark.bottom + mark.spans.size == plan.height) {
      mark.spans.size <= 2 * measured.listed_size()
    }
  }
}
