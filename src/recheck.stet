// The last year decides the recommendation, but it can flatter a planting. A recent refill hides
// that the gardens fail without one, and stored seed hides that they've failed already. So a
// planting is also judged in other ways, by the same trials and target. Each is a recheck.
import ./crop { Crop }
import ./plan { Count, Plan, Refill }
import ./study { Study }

// A recheck judges the year before the plan's last such refill. The one with no refill judges the
// study's last year without its stored seed. Their notes are printed in this order.
pub table Recheck | refill: Refill? {
  before_swap     | :swap
  before_draw     | :draw
  growing_only    | none
  before_restart  | :restart
}

// An item for each recheck, at `Int(recheck)`.
pub type PerRecheck<T> = [T; recheck_count]
pub const recheck_count = Recheck.all.size

// Returns the year that's judged, or none if this plan and target don't get this recheck.
//
// This may look at every year, so don't call it once a year.
pub fn Recheck.year(self, study: Study, plan: Plan) -> Count? {
  claim (result is not none) == @applies_to(study, plan)
  claim if result is some(year) {
    match @refill {
      some(refill) => year < study.years and plan.year_before_last(refill, study.years) == year
      none => year == study.years
    }
  }

  if @refill is some(refill) { return plan.year_before_last(refill, study.years) }
  if study.target.scope is :library and plan.reserve is not none { study.years } else { none }
}

pub spec fn Recheck.applies_to(self, study: Study, plan: Plan) -> Bool {
  match self {
    :before_swap => plan.has_gap_before(:swap, study.years)
    :before_draw => plan.has_gap_before(:draw, study.years)
    :growing_only => study.target.scope is :library and plan.reserve is not none
    :before_restart => plan.has_gap_before(:restart, study.years)
  }
}

// The part of that year's crop that counts.
pub spec fn Recheck.part_of(self, crop: Crop) -> Crop {
  if self is :growing_only { crop.growing() } else { crop }
}
