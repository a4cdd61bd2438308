import ./advice { Outcome }
import ./ledger { Totals }
import ./plan { Count }
import ./study_file

const sample = """
  growers 2
  years 15
  plantings 5 10
  selfing 5%
  trait 10% purple pods
  traits 19 at 5% unseen genes
  plan alone
  target every grower keeps 80% of traits in 90% of trials
  """

const sampling = Sampling { trials: 100, seed: 4 }

fn outcome(plants: Count, successes: Int) -> Outcome {
  totals = Totals {
    lost_by_growers: [1000, 2100],
    lost_by_library: [25, 300],
    lost_by_group: [10, 19 * 110],
    at_risk: 50,
    successes,
  }

  Outcome { plants, totals }
}

fn finding(first: Int, second: Int, recommended: Count?) -> Finding {
  outcomes: List<Outcome> = [outcome(5, first), outcome(10, second)]
  Finding { selfing: 50_000, plan: :alone, outcomes, recommended }
}

test "a whole report" {
  expect render(study_file.parse(sample), sampling, [finding(89, 90, 10)], false) == """
    2 growers, 20 traits, 15 years. 100 trials of each planting, from seed 4.
    Target: every grower keeps 80% of traits in 90% of trials.
    Losses are average numbers of traits.
    A trait is at risk if a grower still has it at the end, but in at most 3 plants.

    Selfing 5%, plan alone
            lost by a grower  lost by the library   traits     trials
    plants      yr 10  yr 15         yr 10  yr 15  at risk  on target
         5       5.00  10.50          0.25   3.00     0.25         89  missed
        10       5.00  10.50          0.25   3.00     0.25         90  met

    Recommendation: the smallest tested planting that met the target
    selfing  plan   each grower should save seed from
         5%  alone  10 plants

    """
}

test "traits at risk in the library aren't divided among the growers" {
  study = study_file.parse(sample.replace("every grower", "the library"))
  expect loss_table(study, sampling, finding(89, 90, 10)).contains("3.00     0.50")
}

test "it says when nothing met the target, or a larger planting missed it" {
  study = study_file.parse(sample)
  expect verdict(study, sampling, finding(0, 89, none)) == "no tested planting met the target"
  expect verdict(study, sampling, finding(90, 89, 5)) == "5 plants (but a larger planting missed)"
}

test "each named trait or group has its chance of being lost" {
  expect trait_table(study_file.parse(sample), sampling, finding(89, 90, 10)) == """
    lost by a grower  start  5 plants  10 plants
    purple pods         10%      5.0%       5.0%
    unseen genes         5%     55.0%      55.0%

    """
}
