// A run that survived: its plan, and what the picture that grows from it measures.
import ./growth { Plan }
import ./reading { Reading }
import ./strip { Strip }

pub type Border { pub readonly plan: Plan, pub readonly measured: Reading }
  claim @plan.survives()
  claim reading.measure(@plan.grow()) is some(again) and identical(again, @measured)

// The picture is grown again and not kept, since a search holds a border for every attempt.
pub fn Border.picture(self) -> Strip { @plan.grow() }

// Returns none if the run goes blank or solid, or is nothing like any texture.
pub fn grow(plan: Plan) -> Border? {
  claim (result is not none) == (plan.survives() and reading.measure(plan.grow()) is not none)
  claim if result is some(found) { found.plan == plan }

  picture = plan.grow_or_discard() catch _ { return none }
  measured = try reading.measure(picture)
  Border { plan, measured }
}
