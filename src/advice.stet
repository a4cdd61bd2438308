// Tries each planting under each plan, and recommends one.
import ./crop { Crop }
import ./ledger { Totals, is_grown_as, is_on_target }
import ./plan { Count, Plan, Refill }
import ./share { Share }
import ./study { Practice, Study }
import ./trials { Sampling }

pub data Outcome {
  plants: Count,
  totals: Totals,

  // For each census year, the crops that those are the totals of.
  crops: ProofOnly<List<List<Crop>>> = proof_only([]),

  // The same, for the year before the last of each Refill.
  crops_before: ProofOnly<List<List<Crop>>> = proof_only([]),
}

// What the trials showed for one plan at one selfing rate.
pub data Finding {
  selfing: Share,
  plan: Plan,
  outcomes: List<Outcome>,
  recommended: Count?,
  swap_shortfall: Shortfall? = none,
  draw_shortfall: Shortfall? = none,
  restart_shortfall: Shortfall? = none,
  growing_shortfall: Shortfall? = none,
}

// The recommended planting missed the target when it was judged another way: in the year before the
// last swap, draw or restart, or in the last year by its growing plants alone.
pub data Shortfall {
  year: Count,

  // The smallest tested planting that met the target both that way and the usual one.
  enough: Count?,
}

// Returns a finding for each plan at the first selfing rate, then for each at the second, and so
// on.
pub fn compare(study: Study, sampling: Sampling) -> List<Finding> {
  claim result.size == study.selfing_rates.size * study.plans.size
  claim every finding in result {
    is_smallest_to_meet(finding.recommended, finding.outcomes, sampling.trials, study.target.trials)
  }

  claim every finding in result {
    finding.outcomes.map(outcome => outcome.plants) == study.plantings
  }

  claim every k, finding in result {
    finding.selfing == study.selfing_rates[k / study.plans.size]
      and finding.plan == study.plans[k % study.plans.size]
  }

  // Each outcome has the totals of every trial of its planting, under the finding's own practice.
  claim every finding in result {
    every outcome in finding.outcomes {
      outcome.totals.are_of(
        outcome.crops,
        study,
        study.census_years(),
        outcome.plants,
        finding.practice(),
      ) and every crops in outcome.crops { crops.size == sampling.trials }
    }
  }

  // So the successes that decide the recommendation are the trials that ended on target.
  claim every finding in result {
    every outcome in finding.outcomes {
      outcome.crops.last() is some(harvest)
        and harvest.size == sampling.trials
        and (every crop in harvest {
          is_grown_as(crop, study, outcome.plants, finding.practice(), study.years)
        })
        and outcome.totals.successes == harvest.count(crop => is_on_target(crop, study))
    }
  }

  claim every finding in result {
    every refill: Refill {
      is_shortfall(
        finding.shortfall(refill),
        refill,
        study,
        finding.plan,
        finding.outcomes,
        finding.recommended,
        sampling.trials,
      )
    }
  }

  // The successes that decide a shortfall are the trials that were on target in its year.
  claim every finding in result {
    every refill: Refill {
      if finding.plan.year_before_last(refill, study.years) is some(year) {
        every outcome in finding.outcomes {
          harvest = outcome.crops_before[Int(refill)]
          harvest.size == sampling.trials
            and (every crop in harvest {
              is_grown_as(crop, study, outcome.plants, finding.practice(), year)
            })
            and outcome.totals.successes_before[Int(refill)]
              == harvest.count(crop => is_on_target(crop, study))
        }
      }
    }
  }

  // Nobody is told a size that failed in every trial before the last refill, unless they're
  // warned. And the warning never asks for fewer plants.
  claim every finding in result {
    every refill: Refill {
      if finding.recommended is some(plants) {
        match finding.shortfall(refill) {
          some(shortfall) => if shortfall.enough is some(enough) { enough > plants }
          none => if study.target.trials > 0 and finding.plan.has_gap_before(refill, study.years) {
            any outcome in finding.outcomes {
              outcome.plants == plants and outcome.totals.successes_before[Int(refill)] > 0
            }
          }
        }
      }
    }
  }

  claim every finding in result {
    is_growing_shortfall(
      finding.growing_shortfall, study, finding.plan, finding.outcomes, finding.recommended,
      sampling.trials,
    )
  }

  // The successes that decide that are the trials that ended on target without their stored seed.
  claim every finding in result {
    if study.target.scope is :library and finding.plan.reserve is not none {
      every outcome in finding.outcomes {
        outcome.crops.last() is some(harvest)
          and outcome.totals.successes_growing
            == harvest.count(crop => is_on_target(crop.growing(), study))
      }
    }
  }

  // The library is never told a size whose gardens failed in every trial, unless it's warned. And
  // the warning never asks for fewer plants.
  claim every finding in result {
    if finding.recommended is some(plants) {
      match finding.growing_shortfall {
        some(shortfall) => if shortfall.enough is some(enough) { enough > plants }
        none => if study.target.trials > 0
            and study.target.scope is :library
            and finding.plan.reserve is not none {
          any outcome in finding.outcomes {
            outcome.plants == plants and outcome.totals.successes_growing > 0
          }
        }
      }
    }
  }

  ledgers = trials.run(study, sampling)
  var findings = List<Finding>()
  for k, Practice { selfing, plan } in study.practices() {
    outcomes = List.filled_by(study.plantings.size, i => {
      Outcome {
        plants: study.plantings[i],
        totals: ledgers[i][k].totals,
        crops: ledgers[i][k].crops,
        crops_before: ledgers[i][k].crops_before,
      }
    })

    recommended = recommend(outcomes, sampling.trials, study.target.trials)
    swap_shortfall = find_shortfall(:swap, study, plan, outcomes, recommended, sampling.trials)
    draw_shortfall = find_shortfall(:draw, study, plan, outcomes, recommended, sampling.trials)
    restart_shortfall =
      find_shortfall(:restart, study, plan, outcomes, recommended, sampling.trials)
    growing_shortfall = find_growing_shortfall(study, plan, outcomes, recommended, sampling.trials)
    findings.push(Finding {
      selfing,
      plan,
      outcomes,
      recommended,
      swap_shortfall,
      draw_shortfall,
      restart_shortfall,
      growing_shortfall,
    })
  }

  findings
}

// If every grower must keep some traits, nobody is told a size at which they never all did.
pub proof fn recommended_kept_named(study: Study, sampling: Sampling, finding: Finding) {
  require compare(study, sampling).has(finding), finding.recommended is not none
  require study.target.scope is :grower, study.target.trials > 0
  claim any outcome in finding.outcomes {
    outcome.plants == finding.recommended
      and outcome.crops.last() is some(harvest)
      and any crop in harvest { grows_named(crop, study) }
  }

  prove every outcome in finding.outcomes {
    if met(outcome, sampling.trials, study.target.trials) {
      any crop in outcome.crops[outcome.crops.size - 1] { grows_named(crop, study) }
    }
  } by {
    a_success_grows_named(outcome.crops[outcome.crops.size - 1], study)
  }
}

proof fn a_success_grows_named(harvest: [Crop], study: Study) {
  require study.target.scope is :grower
  claim if harvest.count(crop => is_on_target(crop, study)) > 0 {
    any crop in harvest { grows_named(crop, study) }
  }

  prove every crop in harvest {
    if is_on_target(crop, study) { grows_named(crop, study) }
  }
}

// Each garden has a plant that carries each named trait.
spec fn grows_named(crop: Crop, study: Study) -> Bool {
  plants = crop.layout.plants
  every position in 0..crop.traits {
    every garden in 0..crop.layout.growers {
      if study.is_named(position) { crop.carriers(garden * plants, plants, position) > 0 }
    }
  }
}

spec fn Finding.practice(self) -> Practice { Practice { selfing: @selfing, plan: @plan } }

spec fn Finding.shortfall(self, refill: Refill) -> Shortfall? {
  match refill {
    :swap => @swap_shortfall
    :draw => @draw_shortfall
    :restart => @restart_shortfall
  }
}

pub fn Outcome.meets(self, trial_count: Count, needed: Share) -> Bool {
  share.is_reached(needed, @totals.successes, trial_count)
}

// Chance can make a larger planting miss where a smaller one met, so every outcome is looked at.
fn recommend(outcomes: [Outcome], trial_count: Count, needed: Share) -> Count? {
  claim is_smallest_to_meet(result, outcomes, trial_count, needed)

  // Nobody is told a size that failed in every trial, or that none will do if one never failed.
  claim if needed > 0 and result is some(plants) {
    outcomes.any(outcome => outcome.plants == plants and outcome.totals.successes > 0)
  }

  claim if result is none {
    outcomes.all(outcome => outcome.totals.successes < trial_count)
  }

  outcomes
    .filter(outcome => outcome.meets(trial_count, needed))
    .min_by(outcome => outcome.plants)
    .map(outcome => outcome.plants)
}

// A swap or a draw refills the gardens, so the last year can hide that they fail in between.
fn find_shortfall(
  refill: Refill,
  study: Study,
  plan: Plan,
  outcomes: [Outcome],
  recommended: Count?,
  trial_count: Count,
) -> Shortfall? {
  claim is_shortfall(result, refill, study, plan, outcomes, recommended, trial_count)

  plants = try recommended
  year = try plan.year_before_last(refill, study.years)
  needed = study.target.trials
  met_then = outcomes.filter(outcome => {
    share.is_reached(needed, outcome.totals.successes_before[Int(refill)], trial_count)
  })

  shortfall_of(plants, year, met_then, trial_count, needed)
}

// Stored seed can keep the library on target long after its gardens have failed.
fn find_growing_shortfall(
  study: Study,
  plan: Plan,
  outcomes: [Outcome],
  recommended: Count?,
  trial_count: Count,
) -> Shortfall? {
  claim is_growing_shortfall(result, study, plan, outcomes, recommended, trial_count)

  plants = try recommended
  if not study.target.counts_reserve_of(plan) { return none }
  needed = study.target.trials
  met_then = outcomes.filter(outcome => {
    share.is_reached(needed, outcome.totals.successes_growing, trial_count)
  })

  shortfall_of(plants, study.years, met_then, trial_count, needed)
}

// `met_then` has the outcomes that met the target when they were judged the other way.
fn shortfall_of(
  plants: Count,
  year: Count,
  met_then: [Outcome],
  trial_count: Count,
  needed: Share,
) -> Shortfall? {
  if met_then.any(outcome => outcome.plants == plants) { return none }
  Shortfall { year, enough: recommend(met_then, trial_count, needed) }
}

spec fn is_smallest_to_meet(
  answer: Count?,
  outcomes: [Outcome],
  trial_count: Int,
  needed: Int,
) -> Bool {
  match answer {
    none => every outcome in outcomes { not met(outcome, trial_count, needed) }
    some(plants) => (any outcome in outcomes {
      outcome.plants == plants and met(outcome, trial_count, needed)
    })
      and (every outcome in outcomes {
        outcome.plants >= plants or not met(outcome, trial_count, needed)
      })
  }
}

// The recommended planting is judged in the year before the last refill, if there's such a year.
spec fn is_shortfall(
  answer: Shortfall?,
  refill: Refill,
  study: Study,
  plan: Plan,
  outcomes: [Outcome],
  recommended: Count?,
  trial_count: Int,
) -> Bool {
  plants = recommended else return answer is none
  year = plan.year_before_last(refill, study.years) else return answer is none
  needed = study.target.trials
  met_then = outcomes.filter(outcome => met_before(refill, outcome, trial_count, needed))
  is_shortfall_of(answer, plants, year, met_then, trial_count, needed)
}

// It's judged by its growing plants alone, if the plan has a reserve and the target is the
// library's.
spec fn is_growing_shortfall(
  answer: Shortfall?,
  study: Study,
  plan: Plan,
  outcomes: [Outcome],
  recommended: Count?,
  trial_count: Int,
) -> Bool {
  plants = recommended else return answer is none
  if study.target.scope is :grower or plan.reserve is none { return answer is none }
  needed = study.target.trials
  met_then = outcomes.filter(outcome => met_growing(outcome, trial_count, needed))
  is_shortfall_of(answer, plants, study.years, met_then, trial_count, needed)
}

// There's a shortfall just if the planting isn't among those that met the target the other way. It
// gives the year, and the smallest planting that met the target both ways.
spec fn is_shortfall_of(
  answer: Shortfall?,
  plants: Int,
  year: Int,
  met_then: [Outcome],
  trial_count: Int,
  needed: Int,
) -> Bool {
  match answer {
    none => any outcome in met_then { outcome.plants == plants }
    some(shortfall) => (every outcome in met_then { outcome.plants != plants })
      and shortfall.year == year
      and is_smallest_to_meet(shortfall.enough, met_then, trial_count, needed)
  }
}

spec fn met_before(refill: Refill, outcome: Outcome, trial_count: Int, needed: Int) -> Bool {
  outcome.totals.successes_before[Int(refill)] * 1_000_000 >= needed * trial_count
}

spec fn met_growing(outcome: Outcome, trial_count: Int, needed: Int) -> Bool {
  outcome.totals.successes_growing * 1_000_000 >= needed * trial_count
}

pub spec fn met(outcome: Outcome, trial_count: Int, needed: Int) -> Bool {
  outcome.totals.successes * 1_000_000 >= needed * trial_count
}
