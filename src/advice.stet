// Tries each planting under each plan, and recommends one.
import ./crop { Crop }
import ./ledger { Totals, is_grown_as, is_on_target }
import ./plan { Count, Plan }
import ./recheck { PerRecheck, Recheck, recheck_count }
import ./share { Share }
import ./study { Practice, Study }
import ./trials { Sampling }

pub data Outcome {
  plants: Count,
  totals: Totals,

  // For each census year, the crops that those are the totals of.
  crops: ProofOnly<List<List<Crop>>> = proof_only([]),

  // The same, for each recheck.
  recheck_crops: ProofOnly<List<List<Crop>>> = proof_only([]),
}

// What the trials showed for one plan at one selfing rate.
pub data Finding {
  selfing: Share,
  plan: Plan,
  outcomes: List<Outcome>,
  recommended: Count?,
  shortfalls: PerRecheck<Shortfall?> = [none; recheck_count],
}

// The recommended planting missed the target in a recheck.
pub data Shortfall {
  year: Count,

  // The smallest tested planting that met the target both as usual and in that recheck.
  enough: Count?,
}

// Returns a finding for each plan at the first selfing rate, then for each at the second, and so
// on.
pub fn compare(study: Study, sampling: Sampling) -> List<Finding> {
  claim result.size == study.selfing_rates.size * study.plans.size
  claim every finding in result {
    is_smallest_to_meet(finding.recommended, finding.outcomes, sampling.trials, study.target.trials)
  }

  claim every finding in result {
    finding.outcomes.map(outcome => outcome.plants) == study.plantings
  }

  claim every k, finding in result {
    finding.selfing == study.selfing_rates[k / study.plans.size]
      and finding.plan == study.plans[k % study.plans.size]
  }

  // Each outcome has the totals of every trial of its planting, under the finding's own practice.
  claim every finding in result {
    every outcome in finding.outcomes {
      outcome.totals.are_of(
        outcome.crops,
        study,
        study.census_years(),
        outcome.plants,
        finding.practice(),
      ) and every crops in outcome.crops { crops.size == sampling.trials }
    }
  }

  // So the successes that decide the recommendation are the trials that ended on target.
  claim every finding in result {
    every outcome in finding.outcomes {
      outcome.crops.last() is some(harvest)
        and harvest.size == sampling.trials
        and (every crop in harvest {
          is_grown_as(crop, study, outcome.plants, finding.practice(), study.years)
        })
        and outcome.totals.successes == harvest.count(crop => is_on_target(crop, study))
    }
  }

  claim every finding in result {
    every recheck: Recheck {
      is_shortfall(
        finding.shortfalls[Int(recheck)],
        recheck,
        study,
        finding.plan,
        finding.outcomes,
        finding.recommended,
        sampling.trials,
      )
    }
  }

  // The successes that decide a shortfall are the trials that were on target in its recheck.
  claim every finding in result {
    every outcome in finding.outcomes {
      outcome.has_true_rechecks(study, finding.practice(), sampling.trials)
    }
  }

  // Nobody is told a size that failed a recheck in every trial, unless they're warned. And the
  // warning never asks for fewer plants.
  claim every finding in result {
    every recheck: Recheck {
      if finding.recommended is some(plants) {
        match finding.shortfalls[Int(recheck)] {
          some(shortfall) => if shortfall.enough is some(enough) { enough > plants }
          none => if study.target.trials > 0 and recheck.applies_to(study, finding.plan) {
            any outcome in finding.outcomes {
              outcome.plants == plants and outcome.totals.recheck_successes[Int(recheck)] > 0
            }
          }
        }
      }
    }
  }

  // Only growing plants fall short in the last year, so their note is never left out as a repeat.
  claim every finding in result {
    every recheck: Recheck {
      if finding.shortfalls[Int(recheck)] is some(shortfall) {
        (shortfall.year == study.years) == (recheck is :growing_only)
      }
    }
  }

  ledgers = trials.run(study, sampling)
  var findings = List<Finding>()
  for k, Practice { selfing, plan } in study.practices() {
    outcomes = List.filled_by(study.plantings.size, i => {
      Outcome {
        plants: study.plantings[i],
        totals: ledgers[i][k].totals,
        crops: ledgers[i][k].crops,
        recheck_crops: ledgers[i][k].recheck_crops,
      }
    })

    prove every outcome in outcomes {
      outcome.has_true_rechecks(study, Practice { selfing, plan }, sampling.trials)
    }

    recommended = recommend(outcomes, sampling.trials, study.target.trials)
    var shortfalls: PerRecheck<Shortfall?> = [none; recheck_count]
    for recheck in Recheck.all {
      shortfalls[Int(recheck)] =
        find_shortfall(recheck, study, plan, outcomes, recommended, sampling.trials)
    }

    findings.push(Finding { selfing, plan, outcomes, recommended, shortfalls })
  }

  findings
}

// If every grower must keep some traits, nobody is told a size at which they never all did.
pub proof fn recommended_kept_named(study: Study, sampling: Sampling, finding: Finding) {
  require compare(study, sampling).has(finding), finding.recommended is not none
  require study.target.scope is :grower, study.target.trials > 0
  claim any outcome in finding.outcomes {
    outcome.plants == finding.recommended
      and outcome.crops.last() is some(harvest)
      and any crop in harvest { grows_named(crop, study) }
  }

  prove every outcome in finding.outcomes {
    if met(outcome, sampling.trials, study.target.trials) {
      any crop in outcome.crops[outcome.crops.size - 1] { grows_named(crop, study) }
    }
  } by {
    a_success_grows_named(outcome.crops[outcome.crops.size - 1], study)
  }
}

proof fn a_success_grows_named(harvest: [Crop], study: Study) {
  require study.target.scope is :grower
  claim if harvest.count(crop => is_on_target(crop, study)) > 0 {
    any crop in harvest { grows_named(crop, study) }
  }

  prove every crop in harvest {
    if is_on_target(crop, study) { grows_named(crop, study) }
  }
}

// Each garden has a plant that carries each named trait.
spec fn grows_named(crop: Crop, study: Study) -> Bool {
  plants = crop.layout.plants
  every position in 0..crop.traits {
    every garden in 0..crop.layout.growers {
      if study.is_named(position) { crop.carriers(garden * plants, plants, position) > 0 }
    }
  }
}

// Each recheck that applies has a crop of its year from every trial, and counts those on target.
// For growing plants, they're the very crops that decide the recommendation.
spec fn Outcome.has_true_rechecks(
  self,
  study: Study,
  practice: Practice,
  trial_count: Int,
) -> Bool {
  opaque
  every recheck: Recheck {
    if recheck.year(study, practice.plan) is some(year) {
      @recheck_crops.get(Int(recheck)) is some(harvest)
        and harvest.size == trial_count
        and (every crop in harvest { is_grown_as(crop, study, @plants, practice, year) })
        and (recheck is not :growing_only or @crops.last() == harvest)
        and @totals.recheck_successes[Int(recheck)]
          == harvest.count(crop => is_on_target(recheck.part_of(crop), study))
    }
  }
}

spec fn Finding.practice(self) -> Practice { Practice { selfing: @selfing, plan: @plan } }

pub fn Outcome.meets(self, trial_count: Count, needed: Share) -> Bool {
  share.is_reached(needed, @totals.successes, trial_count)
}

// Chance can make a larger planting miss where a smaller one met, so every outcome is looked at.
fn recommend(outcomes: [Outcome], trial_count: Count, needed: Share) -> Count? {
  claim is_smallest_to_meet(result, outcomes, trial_count, needed)

  // Nobody is told a size that failed in every trial, or that none will do if one never failed.
  claim if needed > 0 and result is some(plants) {
    outcomes.any(outcome => outcome.plants == plants and outcome.totals.successes > 0)
  }

  claim if result is none {
    outcomes.all(outcome => outcome.totals.successes < trial_count)
  }

  outcomes
    .filter(outcome => outcome.meets(trial_count, needed))
    .min_by(outcome => outcome.plants)
    .map(outcome => outcome.plants)
}

fn find_shortfall(
  recheck: Recheck,
  study: Study,
  plan: Plan,
  outcomes: [Outcome],
  recommended: Count?,
  trial_count: Count,
) -> Shortfall? {
  claim is_shortfall(result, recheck, study, plan, outcomes, recommended, trial_count)

  plants = try recommended
  year = try recheck.year(study, plan)
  needed = study.target.trials
  passed = outcomes.filter(outcome => {
    share.is_reached(needed, outcome.totals.recheck_successes[Int(recheck)], trial_count)
  })

  if passed.any(outcome => outcome.plants == plants) { return none }
  Shortfall { year, enough: recommend(passed, trial_count, needed) }
}

spec fn is_smallest_to_meet(
  answer: Count?,
  outcomes: [Outcome],
  trial_count: Int,
  needed: Int,
) -> Bool {
  match answer {
    none => every outcome in outcomes { not met(outcome, trial_count, needed) }
    some(plants) => (any outcome in outcomes {
      outcome.plants == plants and met(outcome, trial_count, needed)
    })
      and (every outcome in outcomes {
        outcome.plants >= plants or not met(outcome, trial_count, needed)
      })
  }
}

// There's a shortfall just if the recheck applies, and the recommended planting isn't among those
// that met the target in it. It gives the year, and the smallest planting that met it both ways.
spec fn is_shortfall(
  answer: Shortfall?,
  recheck: Recheck,
  study: Study,
  plan: Plan,
  outcomes: [Outcome],
  recommended: Count?,
  trial_count: Int,
) -> Bool {
  plants = recommended else return answer is none
  year = recheck.year(study, plan) else return answer is none
  needed = study.target.trials
  passed = outcomes.filter(outcome => met_in(recheck, outcome, trial_count, needed))
  match answer {
    none => any outcome in passed { outcome.plants == plants }
    some(shortfall) => (every outcome in passed { outcome.plants != plants })
      and shortfall.year == year
      and is_smallest_to_meet(shortfall.enough, passed, trial_count, needed)
  }
}

spec fn met_in(recheck: Recheck, outcome: Outcome, trial_count: Int, needed: Int) -> Bool {
  outcome.totals.recheck_successes[Int(recheck)] * 1_000_000 >= needed * trial_count
}

pub spec fn met(outcome: Outcome, trial_count: Int, needed: Int) -> Bool {
  outcome.totals.successes * 1_000_000 >= needed * trial_count
}
