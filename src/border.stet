// A run that survived: its plan, the picture that grew from it, and what that picture measures.
import ./growth { Plan }
import ./reading { Reading }
import ./strip { Strip }

pub type Border {
  pub readonly plan: Plan,
  pub readonly picture: Strip,
  pub readonly measured: Reading,
}
  claim @picture == @plan.grow()
  claim @picture.is_patterned()
  claim reading.measure(@picture) is some(again) and identical(again, @measured)

// Returns none if the run goes blank or solid, or is nothing like any texture.
pub fn grow(plan: Plan) -> Border? {
  claim (result is not none)
    == (plan.grow().is_patterned() and reading.measure(plan.grow()) is not none)
  claim if result is some(found) { found.plan == plan }

  picture = plan.grow()
  if picture.dud() is not none { return none }

  measured = try reading.measure(picture)
  Border { plan, picture, measured }
}
