import sim
import ./ledger { Totals }
import ./plain
import ./plan { Plan, Reserve, Swap }
import ./recheck { Recheck }
import ./share
import ./study { Scope, Target, TraitGroup }

// It has 70 traits, so the second word is only partly used.
fn sample_study(scope: Scope, years: Count, kept: share.Share) -> Study {
  Study {
    growers: 3,
    years,
    plantings: [5],
    selfing_rates: [100_000],
    plans: [alone],
    groups: [
      TraitGroup { name: "rare", count: 40, frequency: 100_000 },
      TraitGroup { name: "common", count: 30, frequency: 600_000 },
    ],
    chromosomes: 4,
    crossover: 100_000,
    at_risk: 2,
    target: Target { scope, traits: kept, trials: 900_000 },
  }
}

const pool = Plan { swap: Swap { route: :pool, chance: 100_000, interval: 4 } }
const reserve = Reserve { chance: 250_000, interval: 2, renewal: 3, shelf_life: 2 }

test "the totals agree with counting one trait at a time on one core" {
  (scope, kept) = each((Scope.grower, 420_000), (Scope.library, 700_000))
  plan = each(alone, pool, Plan { ..pool, reserve })
  study = Study { ..sample_study(scope, 12, kept), plans: [plan] }
  sampling = Sampling { trials: 70, seed: 7 }
  totals = run(study, sampling)[0][0].totals
  expect totals == plain.run(study, 5, 100_000, plan, sampling)
  expect 0 < totals.successes < 70
}

test "each trait's own losses agree too" {
  groups = List.filled(70, TraitGroup { name: "gene", count: 1, frequency: 100_000 })
  study = Study { ..sample_study(each(Scope.all), 12, 0), groups }
  sampling = Sampling { trials: 10, seed: 7 }
  expect run(study, sampling)[0][0].totals == plain.run(study, 5, 100_000, alone, sampling)
}

test "a reserve at 0% changes no grower's figures, but the library keeps more" {
  plan = each(alone, pool)
  unused = Reserve { chance: 0, interval: 1, renewal: each(none, some(5)), shelf_life: 20 }
  study = Study {
    ..sample_study(:grower, 12, 420_000),
    plans: [plan, Plan { ..plan, reserve: unused }],
  }

  ledgers = run(study, Sampling { trials: 20, seed: 7 })[0]
  (without, stored) = (ledgers[0].totals, ledgers[1].totals)
  expect Totals { ..stored, lost_by_library: without.lost_by_library } == without
  expect stored.lost_by_library[1] < without.lost_by_library[1]
}

test "the library never regains a trait, as its reserve is drawn on, expires and is renewed" (
  seed: Int,
) {
  drawn_on = Reserve {
    chance: 250_000 * Sim.below(5),
    interval: 1 + Sim.below(4),
    renewal: Count.of(Sim.below(7)),
    shelf_life: 1 + Sim.below(7),
  }

  groups = List.filled(70, TraitGroup { name: "gene", count: 1, frequency: 100_000 })
  var lost = List.filled(70, 0)
  for years in 1..=10 {
    study = Study {
      ..sample_study(:library, years, 0),
      groups,
      plans: [Plan { ..pool, reserve: drawn_on }],
    }

    now = run(study, Sampling { trials: 1, seed })[0][0].totals.lost_by_group
    for k in 0..70 { expect now[k] >= lost[k] }
    lost = now
  }
}

fn totals_in(ledgers: [List<Ledger>]) -> List<List<Totals>> {
  ledgers.map(row => row.map(ledger => ledger.totals))
}

test "the totals are the same however few stocks fit in memory" {
  study = Study {
    ..sample_study(:grower, 4, 500_000),
    plantings: [2, 5],
    selfing_rates: [0, 700_000],
    plans: [alone, pool, Plan { reserve }, alone],
  }

  sampling = Sampling { trials: 2, seed: 7 }
  expect totals_in(run(study, sampling, memory: each(0, 1500, 3000)))
    == totals_in(run(study, sampling))
}

test "a lone plant ends up keeping each trait with a chance of its starting frequency" {
  study = Study { ..sample_study(:grower, 20, 0), plantings: [1], selfing_rates: [0] }
  totals = run(study, Sampling { trials: 300, seed: 1 })[0][0].totals
  expect (F64(totals.lost_by_group[0]) / (900.0 * 40.0) - 0.9).abs() < 0.01
  expect (F64(totals.lost_by_group[1]) / (900.0 * 30.0) - 0.4).abs() < 0.02
}

test "losses are counted each decade, and in the last year" {
  expect sample_study(:grower, 1, 0).census_years() == [1]
  expect sample_study(:grower, 25, 0).census_years() == [10, 20, 25]
  expect sample_study(:grower, 50, 0).census_years() == [10, 20, 30, 40, 50]
  expect sample_study(:grower, 51, 0).census_years() == [20, 40, 51]
}

test "the year before the last swap has its own successes, even if it's a census year" {
  plan = Plan { swap: Swap { route: :pool, chance: 500_000, interval: 11 } }
  study = Study { ..sample_study(:grower, each(11, 21), 300_000), plans: [plan] }
  sampling = Sampling { trials: 20, seed: 7 }
  totals = run(study, sampling)[0][0].totals
  expect totals == plain.run(study, 5, 100_000, plan, sampling)
  expect totals.recheck_successes[Int(Recheck.before_swap)] > 0
}

test "the year before the last draw has its own successes, whether or not it's the swap's" {
  (scope, kept) = each((Scope.grower, 450_000), (Scope.library, 700_000))
  plan = Plan { ..pool, reserve: Reserve { ..reserve, interval: each(4, 5, 11) } }
  study = Study { ..sample_study(scope, 12, kept), plans: [plan] }
  sampling = Sampling { trials: 20, seed: 7 }
  totals = run(study, sampling)[0][0].totals
  expect totals == plain.run(study, 5, 100_000, plan, sampling)
  expect totals.recheck_successes[Int(Recheck.before_draw)] > 0
}

fn naming(names: List<Text>, study: Study) -> Study {
  Study { ..study, target: Target { ..study.target, must_keep: names } }
}

test "a trial misses just if it lost the named trait, wherever that is in its word and column" {
  at = each(0, 63, 64, 127, 128, 255, 256, 300)
  groups = List.filled_by(at + each(1, 2), k => {
    TraitGroup { name: "gene {k}", count: 1, frequency: 100_000 }
  })

  study = naming(["gene {at}"], Study { ..sample_study(:library, 8, 0), groups })
  totals = run(study, Sampling { trials: 20, seed: 7 })[0][0].totals
  expect totals.successes == 20 - totals.lost_by_group[at]
  expect 0 < totals.successes < 20
}

test "naming traits costs successes in each year that's judged, and changes no other total" {
  (scope, kept, frequency) =
    each((Scope.grower, 380_000, 500_000), (Scope.library, 700_000, 150_000))

  (renewal, has_restart) = each((3, false), (8, true))
  plan = Plan { ..pool, reserve: Reserve { ..reserve, interval: 5, renewal: Count(renewal) } }
  unnamed = Study {
    ..sample_study(scope, 13, kept),
    plans: [plan],
    groups: [
      TraitGroup { name: "unseen", count: 63, frequency: 200_000 },
      TraitGroup { name: "flavor", count: 2, frequency },
    ],
  }

  named = naming(["flavor"], unnamed)
  sampling = Sampling { trials: 40, seed: 7 }
  (without, totals) = (run(unnamed, sampling)[0][0].totals, run(named, sampling)[0][0].totals)
  expect totals == plain.run(named, 5, 100_000, plan, sampling)

  var rechecks: List<Recheck> = [:before_swap, :before_draw]
  if has_restart { rechecks.push(:before_restart) }
  if scope is :library { rechecks.push(:growing_only) }

  Totals { successes, recheck_successes, .. } = without
  expect 0 < totals.successes < successes
  for recheck in rechecks {
    expect 0 < totals.recheck_successes[Int(recheck)] < recheck_successes[Int(recheck)]
  }

  expect Totals { ..totals, successes, recheck_successes } == without
}

test "a named trait that's only in reserve is kept by the library, while its seed lasts" {
  (scope, shelf_life, is_kept) =
    each((Scope.library, 21, true), (Scope.library, 20, false), (Scope.grower, 21, false))
  study = Study {
    ..sample_study(scope, 20, 0),
    growers: 1,
    plantings: [8],
    plans: [Plan { reserve: Reserve { chance: 0, interval: 1, shelf_life } }],
  }

  totals = run(naming(["common"], study), Sampling { trials: 10, seed: 7 })[0][0].totals
  expect totals.successes == if is_kept { 10 } else { 0 }
  expect totals.recheck_successes[Int(Recheck.growing_only)] == 0
}
