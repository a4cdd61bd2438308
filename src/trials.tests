import ./pairing { Layout }
import ./plan { Plan, Swap }
import ./study { Scope, Target, TraitGroup }

// It has 70 traits, so the second word is only partly used.
fn sample_study(scope: Scope, years: Count, kept: share.Share) -> Study {
  Study {
    growers: 3,
    years,
    plantings: [],
    selfing_rates: [],
    plans: [],
    groups: [
      TraitGroup { name: "rare", count: 40, frequency: 100_000 },
      TraitGroup { name: "common", count: 30, frequency: 600_000 },
    ],
    chromosomes: 4,
    crossover: 100_000,
    at_risk: 2,
    target: Target { scope, traits: kept, trials: 900_000 },
  }
}

// Returns how many of these plants carry each of the 70 traits.
fn carriers(stock: Stock, first: Int, end: Int) -> List<Int> {
  List.filled_by(70, at => {
    stock.columns[at / 64][first..end].count(plant => {
      (plant.maternal >> (at % 64)) & 1 == 1 or (plant.paternal >> (at % 64)) & 1 == 1
    })
  })
}

// The plain version of a 12-year study. It grows the same plants on one core, and counts them one
// trait at a time.
fn plain_run(study: Study, practice: Practice, sampling: Sampling) -> Totals {
  segments = genome.segments(study.frequencies(), study.chromosomes, study.crossover)
  plants = practice.layout.plants
  var totals = Totals {
    lost_by_growers: [0, 0],
    lost_by_library: [0, 0],
    lost_by_trait: List.filled(70, 0),
  }

  for trial in 0..sampling.trials {
    var rng = random.stream(sampling.seed, trial)
    var stock = Stock.sow(segments, practice, edit rng)
    for year in 1..=12 {
      stock.grow(segments, year, edit rng)
      k = [10, 12].find(year) else continue
      gardens = List.filled_by(3, grower => carriers(stock, grower * plants, (grower + 1) * plants))
      library = List.filled(1, carriers(stock, 0, 3 * plants))
      totals.lost_by_growers[k] += gardens.sum(counts => counts.count(count => count == 0))
      totals.lost_by_library[k] += library[0].count(count => count == 0)
      if year < 12 { continue }

      judged = if study.target.scope is :grower { gardens } else { library }
      for at in 0..70 {
        totals.lost_by_trait[at] += judged.count(counts => counts[at] == 0)
      }

      totals.at_risk += judged.sum(counts => counts.count(count => count == 1 or count == 2))
      if judged.all(
        counts => counts.count(count => count > 0) * 1_000_000 >= study.target.traits * 70
      ) {
        totals.successes += 1
      }
    }
  }

  totals
}

test "the totals agree with counting one trait at a time on one core" {
  (scope, kept) = each((Scope.grower, 420_000), (Scope.library, 700_000))
  plan = each(Plan.alone, :swapping(Swap { route: :pool, chance: 100_000, interval: 4 }))
  study = sample_study(scope, 12, kept)
  practice = Practice { layout: Layout { growers: 3, plants: 5 }, selfing: 100_000, plan }
  sampling = Sampling { trials: 70, seed: 7 }
  totals = run(study, practice, sampling)
  expect totals == plain_run(study, practice, sampling)
  expect 0 < totals.successes < 70
}

test "a lone plant ends up keeping each trait with a chance of its starting frequency" {
  practice = Practice { layout: Layout { growers: 3, plants: 1 }, selfing: 0, plan: :alone }
  totals = run(sample_study(:grower, 20, 0), practice, Sampling { trials: 300, seed: 1 })
  expect (F64(totals.lost_by_trait[..40].sum()) / (900.0 * 40.0) - 0.9).abs() < 0.01
  expect (F64(totals.lost_by_trait[40..].sum()) / (900.0 * 30.0) - 0.4).abs() < 0.02
}

test "losses are counted each decade, and in the last year" {
  expect sample_study(:grower, 1, 0).census_years() == [1]
  expect sample_study(:grower, 25, 0).census_years() == [10, 20, 25]
  expect sample_study(:grower, 50, 0).census_years() == [10, 20, 30, 40, 50]
  expect sample_study(:grower, 51, 0).census_years() == [20, 40, 51]
}
