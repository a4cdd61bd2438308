import ./plain

test "a plan that swaps every 2 years or more is also judged in the year before its last swap" {
  pool = Plan { swap: Swap { route: :pool, chance: 100_000, interval: 4 } }
  expect pool.year_before_last(:swap, each(4..8)) == 3
  expect pool.year_before_last(:swap, 8) == 7
  expect pool.year_before_last(:swap, 3) is none
  expect alone.year_before_last(:swap, 8) is none

  yearly = Plan { swap: Swap { route: :ring, chance: 100_000, interval: 1 } }
  expect yearly.year_before_last(:swap, 8) is none
}

test "draws last start again where aging the seed says, on every small calendar" {
  for interval in 1..=6 {
    for renewal in 0..=9 {
      for shelf_life in 1..=9 {
        stored = Reserve { chance: 0, interval, renewal: Count.of(renewal), shelf_life }
        plan = Plan { reserve: stored }
        for years in 1..=40 {
          expect plan.year_before_last(:restart, years).map(before => before + 1)
            == plain.last_restart(plan, years)
        }
      }
    }
  }
}
