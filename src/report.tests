import sim
import ./advice { Outcome }
import ./ledger { Totals }
import ./plain
import ./plan { Count, alone }
import ./random_plans { any_reserve, any_swap }
import ./study_file

const sample = """
  growers 2
  years 15
  plantings 5 10
  selfing 5%
  trait 10% purple pods
  traits 19 at 5% unseen genes
  plan alone
  target every grower keeps 80% of traits in 90% of trials
  """

const sampling = Sampling { trials: 100, seed: 4 }

fn outcome(plants: Count, successes: Int) -> Outcome {
  totals = Totals {
    lost_by_growers: [1000, 2100],
    lost_by_library: [25, 300],
    lost_by_group: [10, 19 * 110],
    at_risk: 50,
    successes,
  }

  Outcome { plants, totals }
}

fn finding(first: Int, second: Int, recommended: Count?) -> Finding {
  outcomes: List<Outcome> = [outcome(5, first), outcome(10, second)]
  Finding { selfing: 50_000, plan: alone, outcomes, recommended }
}

test "a whole report" {
  expect render(study_file.parse(sample), sampling, [finding(89, 90, 10)], false) == """
    2 growers, 20 traits, 15 years. 100 trials of each planting, from seed 4.
    Target: every grower keeps 80% of traits in 90% of trials.
    Losses are average numbers of traits.
    A trait is at risk if a grower still has it at the end, but in at most 3 plants.

    Selfing 5%, plan alone
            lost by a grower  lost by the library   traits     trials
    plants      yr 10  yr 15         yr 10  yr 15  at risk  on target
         5       5.00  10.50          0.25   3.00     0.25         89  missed
        10       5.00  10.50          0.25   3.00     0.25         90  met

    Recommendation: the smallest tested planting that met the target
    selfing  plan   each grower should save seed from
         5%  alone  10 plants

    """
}

test "traits at risk in the library aren't divided among the growers" {
  study = study_file.parse(sample.replace("every grower", "the library"))
  expect loss_table(study, sampling, finding(89, 90, 10)).contains("3.00     0.50")
}

test "it says when nothing met the target, or a larger planting missed it" {
  study = study_file.parse(sample)
  expect verdict(study, sampling, finding(0, 89, none)) == "no tested planting met the target"
  expect verdict(study, sampling, finding(90, 89, 5)) == "5 plants (but a larger planting missed)"
}

// Returns the verdict on a planting of 5 that has these shortfalls.
fn verdict_with(shortfalls: [(Recheck, Shortfall)]) -> Text {
  var noted = finding(90, 90, 5)
  for (recheck, shortfall) in shortfalls { noted.shortfalls[Int(recheck)] = shortfall }
  verdict(study_file.parse(sample), sampling, noted)
}

test "both of a note's numbers take commas" {
  expect verdict_with([(:before_swap, Shortfall { year: 1999, enough: 1000 })])
    == "5 plants (in year 1,999, before the last swap, it takes 1,000)"
}

test "the notes come in order, and take commas" {
  noted = verdict_with([
    (:before_draw, Shortfall { year: 1999, enough: none }),
    (:growing_only, Shortfall { year: 2000, enough: 3000 }),
    (:before_restart, Shortfall { year: 1500, enough: 1000 }),
  ])

  expect noted
    == "5 plants (in year 1,999, before the last draw, it takes more than was tested)"
      + " (counting only growing plants, it takes 3,000)"
      + " (in year 1,500, before draws start again, it takes 1,000)"
}

test "each named trait or group has its chance of being lost" {
  expect trait_table(study_file.parse(sample), sampling, finding(89, 90, 10)) == """
    lost by a grower  start  5 plants  10 plants
    purple pods         10%      5.0%       5.0%
    unseen genes         5%     55.0%      55.0%

    """
}

// Returns the plantings that would meet the target if the study ended in this year.
fn enough_in(year: Count, study: Study, finding: Finding, sampled: Sampling) -> List<Count> {
  ended = Study { ..study, years: year, selfing_rates: [finding.selfing], plans: [finding.plan] }
  advice.compare(ended, sampled)[0].outcomes
    .filter(row => row.totals.successes * 1_000_000 >= study.target.trials * sampled.trials)
    .map(row => row.plants)
}

// Returns the plantings whose growing plants meet the target in the plain version's last year.
fn enough_growing(study: Study, finding: Finding, sampled: Sampling) -> List<Count> {
  study.plantings.filter(plants => {
    totals =
      plain.run_to_end(study, plants, finding.selfing, finding.plan, sampled, counts_reserve: false)
    totals.successes * 1_000_000 >= study.target.trials * sampled.trials
  })
}

fn smallest_in_both(some_sizes: [Count], others: [Count]) -> Text {
  size = some_sizes.filter(size => others.has(size)).min() else return "more than was tested"
  "{size}"
}

// Returns the year of the last swap or draw, unless there's one every year.
fn last_after_a_gap(given: Count?, years: Int) -> Int? {
  interval = try given
  if interval == 1 { return none }
  var last = years
  while last % interval != 0 { last -= 1 }
  last
}

// Works out how a recommendation's row should end, from studies that stop in each year that's
// judged, and from one that doesn't count the reserve.
fn expected_ending(study: Study, finding: Finding, sampled: Sampling) -> Text {
  at_end = enough_in(study.years, study, finding, sampled)
  plants = at_end.min() else return "no tested planting met the target"
  var ending = plants.with_noun("plant", "plants")
  if study.plantings.any(larger => larger > plants and not at_end.has(larger)) {
    ending.add(" (but a larger planting missed)")
  }

  var judged = Set<Int>()
  for (event, given) in [
    ("the last swap", last_after_a_gap(finding.plan.swap?.interval, study.years)),
    ("the last draw", last_after_a_gap(finding.plan.reserve?.interval, study.years)),
    ("draws start again", plain.last_restart(finding.plan, study.years)),
  ] {
    last = given else continue
    if judged.has(last) { continue }
    judged.add(last)
    before = enough_in(last - 1, study, finding, sampled)
    if before.has(plants) { continue }
    needed = smallest_in_both(before, at_end)
    ending.add(" (in year {last - 1}, before {event}, it takes {needed})")
  }

  if study.target.scope is :library and finding.plan.reserve is not none {
    growing = enough_growing(study, finding, sampled)
    if not growing.has(plants) {
      ending.add(" (counting only growing plants, it takes {smallest_in_both(growing, at_end)})")
    }
  }

  ending
}

// Works out the note that follows those, by aging the seed a year at a time.
fn expected_stale_note(study: Study, finding: Finding) -> Text {
  reserve = finding.plan.reserve else return ""
  var age = 0
  for year in 1..=study.years {
    age += 1
    if year % reserve.interval == 0 and age > reserve.shelf_life {
      return " (the reserve was too old to sow in year {year})"
    }

    if reserve.renewal == age { age = 0 }
  }

  ""
}

fn expect_notes(study: Study, sampled: Sampling) {
  findings = advice.compare(study, sampled)
  report = render(study, sampled, findings, false)
  for k, row in report.lines().last_items(findings.size) {
    stale = expected_stale_note(study, findings[k])
    expect row.ends_with("  {expected_ending(study, findings[k], sampled)}{stale}")
  }
}

test "a row has a note just if its planting would miss before the last swap or draw" (seed: Int) {
  set_time_limit(120s)
  years = 1 + Sim.below(24)
  scope = sim.one_of(["every grower", "every grower", "the library"])
  study = study_file.parse("""
    growers {2 + Sim.below(3)}
    years {years}
    plantings {List.filled_by(5, _ => "{1 + Sim.below(24)}").join(" ")}
    selfing 10% {Sim.below(101)}%
    traits {sim.one_of([10, 70, 130])} at 30% genes
    trait 30% flavor
    {sim.one_of(["", "must-keep flavor"])}
    plan {any_swap(years)}
    plan alone
    plan {any_swap(years)}
    plan alone {any_reserve(years)}
    plan {any_swap(years)} {any_reserve(years)}
    shelf-life {sim.one_of([years, 1 + Sim.below(years)])}
    target {scope} keeps {50 + Sim.below(40)}% of traits in {sim.one_of([50, 75, 100])}% of trials
    """)

  expect_notes(study, Sampling { trials: 1 + Sim.below(4), seed })
}

test "a row has a note just if its growing plants would miss the library's target" (seed: Int) {
  set_time_limit(120s)
  years = 1 + Sim.below(12)
  study = study_file.parse("""
    growers 2
    years {years}
    plantings {List.filled_by(4, _ => "{1 + Sim.below(10)}").join(" ")}
    selfing {Sim.below(101)}%
    traits {sim.one_of([10, 70, 130])} at 30% genes
    trait 30% flavor
    {sim.one_of(["", "must-keep flavor"])}
    plan alone {any_reserve(years)}
    plan {any_swap(years)} {any_reserve(years)}
    shelf-life {sim.one_of([years, years + 1, 1 + Sim.below(2 * years)])}
    target the library keeps {50 + Sim.below(40)}% of traits in {sim.one_of([50, 100])}% of trials
    """)

  expect_notes(study, Sampling { trials: 1 + Sim.below(3), seed })
}

test "a row has a note just if its planting would miss before draws start again" (seed: Int) {
  set_time_limit(120s)
  years = 4 + Sim.below(21)
  reserves = List.filled_by(3, _ => {
    "with reserve {sim.one_of([0, 50, 100, 100])}% every {1 + Sim.below(3)} years "
      + "renewed every {2 + Sim.below(years)} years"
  })

  study = study_file.parse("""
    growers {3 + Sim.below(3)}
    years {years}
    plantings 3 6 12 24 {1 + Sim.below(48)}
    selfing {Sim.below(101)}%
    traits {sim.one_of([10, 70, 130])} at 30% genes
    trait 30% flavor
    {sim.one_of(["", "must-keep flavor"])}
    plan alone {reserves[0]}
    plan alone {reserves[1]}
    plan {any_swap(years)} {reserves[2]}
    shelf-life {1 + Sim.below(4)}
    target every grower keeps {50 + Sim.below(40)}% of traits in {sim.one_of([50, 100])}% of trials
    """)

  expect_notes(study, Sampling { trials: 1 + Sim.below(3), seed })
}
