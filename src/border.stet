// A run that survived: its plan, and what the field that grows from it measures.
import ./field
import ./growth { Plan }
import ./reading { Reading }
import ./strip { Tone }

// The field is grown again and not kept, since a search holds a border for every attempt.
pub type Border {
  pub readonly plan: Plan,
  pub readonly drop: Tone?,
  pub readonly measured: Reading,
}
  claim field.survives(@plan, @drop)
  claim reading.measure(field.grow(@plan, @drop)) is some(again) and identical(again, @measured)
  claim if @drop is some(tone) { tone.is_dark == @measured.is_dark }

// Returns none if the run goes blank or solid, or is nothing like any texture. It also does if the
// field's main marks aren't in the tone that was dropped, since they could still be cut.
pub fn grow(plan: Plan, drop: Tone? = none) -> Border? {
  claim (result is not none)
    == (field.survives(plan, drop)
      and reading.measure(field.grow(plan, drop)) is some(seen)
      and (drop is none or drop?.is_dark == seen.is_dark))
  claim if result is some(found) { found.plan == plan and found.drop == drop }

  picture = field.grow_or_discard(plan, drop) catch _ { return none }
  measured = try reading.measure(picture)
  if drop is some(tone) and tone.is_dark != measured.is_dark { return none }
  Border { plan, drop, measured }
}
