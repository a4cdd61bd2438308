import random { Rng }
import sim
import ./plain
import ./random_plans { any_reserve, any_share, any_swap }
import ./study_file

fn outcome_with(plants: Count, successes: Int) -> Outcome {
  totals = Totals { lost_by_growers: [], lost_by_library: [], lost_by_group: [], successes }
  Outcome { plants, totals }
}

// Each row is a planting and its successes in 200 trials, of which the target needs 95%.
fn advice_for(rows: [(Count, Int)]) -> Count? {
  recommend(rows.map(((plants, successes)) => outcome_with(plants, successes)), 200, 950_000)
}

test "meeting the target exactly is enough, and one trial short isn't" {
  expect advice_for([(10, 189), (20, 190), (40, 200)]) == 20
}

test "the smallest is chosen, whatever the order and whatever larger ones did" {
  expect advice_for([(80, 200), (40, 189), (20, 191), (10, 3)]) == 20
}

test "nothing is recommended if nothing met the target" {
  expect advice_for([(10, 0), (20, 189)]) is none
  expect advice_for([]) is none
}

// Each row is a planting, and its successes in 200 trials, first in the recheck and then as usual.
// The target needs 95%.
fn shortfall_in(recheck: Recheck, settings: Str, rows: [(Count, Int, Int)]) -> Shortfall? {
  study = study_file.parse("growers 2\nplantings 10\nselfing 10%\ntrait 5% purple pods\n{settings}")
  outcomes = rows.map(((plants, in_recheck, successes)) => {
    var outcome = outcome_with(plants, successes)
    outcome.totals.recheck_successes[Int(recheck)] = in_recheck
    outcome
  })

  find_shortfall(recheck, study, study.plans[0], outcomes, recommend(outcomes, 200, 950_000), 200)
}

// The last swap is in year 30.
const swapping = """
  years 35
  plan pool 50% every 10 years
  target every grower keeps 100% of traits in 95% of trials
  """

test "there's a shortfall just if the recommended planting missed before the last swap" {
  expect shortfall_in(:before_swap, swapping, [(10, 0, 0), (20, 190, 190), (40, 0, 200)]) is none
  expect shortfall_in(:before_swap, swapping, [(10, 0, 0), (20, 0, 189)]) is none
  expect shortfall_in(:before_swap, swapping, [(10, 189, 190), (20, 190, 190)])
    == Shortfall { year: 29, enough: 20 }
}

test "a planting is only enough if it met the target in both years" {
  expect shortfall_in(:before_swap, swapping, [
    (80, 200, 200),
    (5, 200, 0),
    (10, 0, 200),
    (20, 200, 189),
    (40, 190, 190),
  ]) == Shortfall { year: 29, enough: 40 }
  expect shortfall_in(:before_swap, swapping, [(10, 0, 200), (20, 200, 189)])
    == Shortfall { year: 29, enough: none }
}

// The seed outlasts the study's 30 years.
const storing = """
  plan alone with reserve 0% every year
  shelf-life 31
  target the library keeps 100% of traits in 95% of trials
  """

test "growing plants that meet the target exactly are enough, and one trial short isn't" {
  expect shortfall_in(:growing_only, storing, [(10, 190, 200), (20, 0, 200)]) is none
  expect shortfall_in(:growing_only, storing, [(10, 0, 0), (20, 0, 189)]) is none
  expect shortfall_in(:growing_only, storing, [(40, 200, 200), (10, 189, 200), (20, 190, 190)])
    == Shortfall { year: 30, enough: 20 }
  expect shortfall_in(:growing_only, storing, [(10, 189, 200)])
    == Shortfall { year: 30, enough: none }
}

// A plain model of the breeding, written from README.md. It has a Bool for each gene, and shares no
// code with the program, so the two can only agree on average. Its study is `modeled`.
type Plant { strings: [List<Bool>; 2] }

const modeled = """
  growers 3
  years 4
  plantings 3
  selfing 40%
  traits 6 at 25% genes
  chromosomes 2
  crossover 10%
  plan alone
  plan ring 30% every 2 years
  plan pool 30% every year
  plan alone with reserve 60% every year
  plan pool 30% every year with reserve 60% every 2 years renewed every 3 years
  shelf-life 2
  target every grower keeps 50% of traits in 90% of trials
  """

fn plain_founder(edit rng: Rng) -> Plant {
  first = List.filled_by(6, _ => rng.chance(0.25))
  second = List.filled_by(6, _ => rng.chance(0.25))
  Plant { strings: if rng.chance(0.4 / (2.0 - 0.4)) { [first, first] } else { [first, second] } }
}

fn plain_gamete(parent: Plant, edit rng: Rng) -> List<Bool> {
  var side = 0
  List.filled_by(6, at => {
    if rng.chance(if at % 3 == 0 { 0.5 } else { 0.1 }) { side = 1 - side }
    parent.strings[side][at]
  })
}

fn plain_seed(garden: [Plant], edit rng: Rng) -> Plant {
  mother = rng.below(3)
  father = if rng.chance(0.4) { mother } else { (mother + 1 + rng.below(2)) % 3 }
  Plant {
    strings: [plain_gamete(garden[mother], edit rng), plain_gamete(garden[father], edit rng)],
  }
}

// Returns the three gardens after four years, and the parents of any seed that lasts to a fifth.
fn plain_trial(plan: Str, edit rng: Rng) -> (List<List<Plant>>, List<Plant>) {
  var gardens = List.filled_by(3, _ => List.filled_by(3, _ => plain_founder(edit rng)))
  var stored = gardens, stored_in = 0
  for year in 1..=4 {
    is_draw_due = plan == "stored" or (plan == "renewed" and year % 2 == 0)
    gardens = List.filled_by(3, grower => List.filled_by(3, _ => {
      if is_draw_due and year <= stored_in + 2 and rng.chance(0.6) {
        return plain_seed(stored[rng.below(3)], edit rng)
      }

      steps_away = match plan {
        "ring" if year % 2 == 0 and rng.chance(0.3) => 1
        "pool" | "renewed" if rng.chance(0.3) => 1 + rng.below(2)
        else => 0
      }

      plain_seed(gardens[(grower + steps_away) % 3], edit rng)
    }))

    if plan == "renewed" and year == 3 { (stored, stored_in) = (gardens, year) }
  }

  (gardens, if 5 <= stored_in + 2 { stored.join([]) } else { [] })
}

fn plain_lost(plants: [Plant]) -> Int {
  List
    .filled_by(6, at => plants.any(plant => plant.strings[0][at] or plant.strings[1][at]))
    .count(kept => not kept)
}

test "the findings agree with a plain model's, on average" {
  set_time_limit(120s)
  trial_count = 2000
  findings = compare(study_file.parse(modeled), Sampling { trials: trial_count, seed: 1 })
  var rng = random.new(2)
  for i, plan in ["alone", "ring", "pool", "stored", "renewed"] {
    var by_growers = 0, by_library = 0, successes = 0
    for _ in 0..trial_count {
      (gardens, in_reserve) = plain_trial(plan, edit rng)
      by_growers += gardens.sum(garden => plain_lost(garden))
      by_library += plain_lost(gardens[0] + gardens[1] + gardens[2] + in_reserve)
      successes += Int(gardens.all(garden => plain_lost(garden) <= 3))
    }

    // Each limit is about four standard deviations of the difference.
    totals = findings[i].outcomes[0].totals
    expect (totals.lost_by_growers[0] - by_growers).abs() < 700
    expect (totals.lost_by_library[0] - by_library).abs() < 250
    expect (totals.successes - successes).abs() < 125
  }
}

fn expect_plain_totals(text: Str, sampling: Sampling) {
  study = study_file.parse(text)
  for i, finding in compare(study, sampling) {
    expect finding.selfing == study.selfing_rates[i / study.plans.size]
    expect finding.plan == study.plans[i % study.plans.size]
    for outcome in finding.outcomes {
      expect outcome.totals
        == plain.run(study, outcome.plants, finding.selfing, finding.plan, sampling)
    }
  }
}

const library = embed "../studies/library.txt"

test "a real study has the plain version's totals" {
  set_time_limit(120s)
  text = library.utf8_lossy().replace("6 12 25 50 100 200", each("6", "25"))
  expect_plain_totals(text, Sampling { trials: 1, seed: 1 })
}

// Its intervals are short, so that even a short study has several swaps, draws and renewals.
fn any_plan(years: Int) -> Text {
  swap = any_swap(min(years, 3))
  reserve = any_reserve(min(years, 3), longest_renewal: 5)
  sim.one_of(["alone", swap, swap]) + sim.one_of(["", " {reserve}"])
}

fn any_traits(number: Int) -> Text {
  count = sim.one_of([1, 64, 128, 1 + Sim.below(200)])
  "traits {count} at {sim.one_of([100, 50, 1 + Sim.below(40)])}% genes {number}"
}

fn several(separator: Str, item: fn(Int) -> Text) -> Text {
  List.filled_by(1 + Sim.below(3), k => item(k)).join(separator)
}

test "generated studies have the plain version's totals" (seed: Int) {
  set_time_limit(120s)
  years = sim.one_of([1, 2, 3, 4, 11])
  traits = several("\n", k => any_traits(k))
  must_keep = List.filled_by(traits.lines().size, k => sim.one_of(["", "", "must-keep genes {k}"]))
  text = """
    growers {2 + Sim.below(3)}
    years {years}
    plantings {1 + Sim.below(3)} {1 + Sim.below(20)}
    selfing {several(" ", _ => any_share())}
    {traits}
    {must_keep.join("\n")}
    {several("\n", _ => "plan {any_plan(years)}")}
    chromosomes {1 + Sim.below(12)}
    crossover {sim.one_of([0, 50, Sim.below(50)])}%
    at-risk {1 + Sim.below(9)}
    shelf-life {sim.one_of([1, 2, years, years + 1, 1 + Sim.below(years)])}
    target {sim.one_of(["every grower", "the library"])} keeps {any_share()} of traits in 50% of trials
    """

  expect_plain_totals(text, Sampling { trials: 1 + Sim.below(2), seed })
}

test "a lone grower has the plain version's totals, even in a planting too large for a tape" {
  set_time_limit(120s)
  (plants, years) = each((1, 51), (9, 51), (175_000, 1))
  text = """
    growers 1
    years {years}
    plantings {plants}
    selfing 30%
    trait 40% common
    traits 5 at 0.0005% rare
    plan alone
    target every grower keeps 15% of traits in 50% of trials
    """

  expect_plain_totals(text, Sampling { trials: 1, seed: 3 })
}
