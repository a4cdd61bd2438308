// The notes on a recommendation: first each recheck's own, and then their order.
import server/scenarios
import ../main { expect_report }

// The traits of studies/heirloom.txt.
const heirloom_traits = """
  trait 40% early ripening
  trait 15% drought tolerance
  trait 5% purple skin
  trait 2% mildew resistance
  traits 30 at 20% common unseen genes
  traits 30 at 5% rare unseen genes
  """

test "a planting that only the last swap rescues has a note" with scenarios {
  study = """
    growers 6
    plantings 30 60 90 120
    selfing 10%
    traits 30 at 20% common genes
    traits 30 at 5% rare genes
    plan alone
    plan pool 50% every 10 years
    plan pool 10% every year
    target every grower keeps 75% of traits in 90% of trials
    """

  expect_report(study, "--trials 200", "last_swap", showing: [
    "every 10 years  60 plants (in year 29, before the last swap, it takes 120)\n",
    "every year      60 plants\n",
  ])
}

test "the swap's note says if no planting met the target in both years" with scenarios {
  study = """
    growers 6
    years 21
    plantings 30 60
    selfing 10%
    traits 30 at 20% common genes
    traits 30 at 5% rare genes
    plan pool 50% every 10 years
    plan pool 50% every 2 years
    plan pool 50% every 21 years
    target every grower keeps 75% of traits in 90% of trials
    """

  expect_report(study, "--trials 200", "last_swap_never_met", showing: [
    "every 10 years  60 plants (in year 19, before the last swap, it takes more than was tested)\n",
    "every 21 years  60 plants (in year 20, before the last swap, it takes more than was tested)\n",
  ])
}

test "a planting that meets the library's target only through stored seed has a note"
    with scenarios {
  study = """
    growers 6
    years 30
    plantings 10 20 40 80 160
    selfing 10%
    target the library keeps 75% of traits in 90% of trials
    {heirloom_traits}
    shelf-life 31
    must-keep mildew resistance
    plan alone with reserve 25% every 20 years
    plan alone with reserve 0% every year
    plan alone with reserve 25% every year renewed every 31 years
    plan alone with reserve 25% every year renewed every 30 years
    """

  expect_report(study, "--trials 200", "growing_plants", showing: [
    "10 plants (counting only growing plants, it takes 160)\n",
    "10 plants (counting only growing plants, it takes more than was tested)\n",
    "renewed every 31 years  10 plants (counting only growing plants, it takes 20)\n",
    "renewed every 30 years  20 plants\n",
  ])
}

test "a lone grower gets the note on growing plants, until the seed is too old to count"
    with scenarios {
  study = """
    growers 1
    years 29
    plantings 10 20 40 60 80 160 320
    selfing 10%
    target the library keeps 75% of traits in 90% of trials
    {heirloom_traits}
    shelf-life 20
    plan alone with reserve 25% every year renewed every 10 years
    plan alone with reserve 10% every year renewed every 20 years
    plan alone with reserve 25% every year
    plan alone with reserve 0% every year renewed every 20 years
    """

  expect_report(study, "--trials 200", "growing_plants_lone_grower", showing: [
    "40 plants (counting only growing plants, it takes 60)\n",
    "80 plants (the reserve was too old to sow in year 21)\n",
  ])
}

test "a planting that misses just before draws start again has a note" with scenarios {
  study = """
    growers 6
    years 32
    plantings 10 15 25 40 80 200
    selfing 10%
    target every grower keeps 75% of traits in 90% of trials
    {heirloom_traits}
    shelf-life 2
    plan alone with reserve 50% every year renewed every 10 years
    plan alone with reserve 50% every 2 years renewed every 30 years
    plan alone with reserve 50% every year renewed every 2 years
    plan alone with reserve 50% every year
    """

  expect_report(study, "--trials 200", "draws_start_again", showing: [
    "80 plants (in year 30, before draws start again, it takes 200)",
  ])
}

test "the swap's note follows the warning that a larger planting missed" with scenarios {
  study = """
    growers 2
    years 6
    plantings 6 7 8 9 10 11 12 20
    selfing 50%
    traits 10 at 30% pod colors
    plan ring 50% every 6 years
    target every grower keeps 80% of traits in 80% of trials
    """

  expect_report(study, "--trials 5 --seed 1", "order_warning_swap", showing: [
    "9 plants (but a larger planting missed) (in year 5, before the last swap, it takes 12)\n",
  ])
}

test "the reserve's notes go by the calendar, even at 0%, and follow the swap's" with scenarios {
  study = """
    growers 6
    plantings 30 60 75 90 120
    selfing 10%
    traits 30 at 20% common genes
    traits 30 at 5% rare genes
    target every grower keeps 75% of traits in 90% of trials
    years 30
    plan alone with reserve 0% every year
    plan pool 50% every 10 years with reserve 0% every 10 years renewed every year
    plan pool 50% every 10 years with reserve 0% every 13 years
    plan pool 50% every 10 years with reserve 0% every 21 years renewed every year
    shelf-life 1
    """

  expect_report(study, "--trials 200", "order_swap_draw", showing: [
    "no tested planting met the target (the reserve was too old to sow in year 2)\n",
    "60 plants (in year 29, before the last swap, it takes 120)"
      + " (in year 25, before the last draw, it takes 75)"
      + " (the reserve was too old to sow in year 13)\n",
  ])
}

test "the note on draws that start again follows the swap's, and no year is noted twice"
    with scenarios {
  study = """
    growers 6
    years 34
    plantings 10 15 25 40 80 200
    selfing 10%
    target every grower keeps 75% of traits in 90% of trials
    {heirloom_traits}
    shelf-life 4
    plan alone with reserve 50% every 2 years renewed every 30 years
    plan pool 10% every 8 years with reserve 50% every 2 years renewed every 30 years
    plan pool 10% every 17 years with reserve 50% every 2 years renewed every 30 years
    plan pool 50% every 33 years with reserve 0% every year renewed every 10 years
    """

  expect_report(study, "--trials 200", "order_repeated_years", showing: [
    "(in year 31, before the last swap, it takes 200)"
      + " (in year 33, before the last draw, it takes 80)"
      + " (the reserve was too old to sow in year 6)\n",
    "(in year 33, before the last swap, it takes 80)"
      + " (in year 31, before draws start again, it takes 200)",
  ])
}

test "a row can note three years, and then the old seed" with scenarios {
  study = """
    growers 6
    years 34
    plantings 25 40 60 80 120 200
    selfing 10%
    chromosomes 10
    crossover 10%
    at-risk 3
    target every grower keeps 75% of traits in 90% of trials
    traits 30 at 20% common genes
    traits 30 at 5% rare genes
    shelf-life 4
    plan pool 10% every 11 years with reserve 50% every 2 years renewed every 30 years
    plan ring 1% every year with reserve 50% every 17 years renewed every 15 years

    """

  expect_report(study, "--trials 100", "order_all_years", showing: [
    "40 plants (in year 32, before the last swap, it takes 60)"
      + " (in year 33, before the last draw, it takes 60)"
      + " (in year 31, before draws start again, it takes 200)"
      + " (the reserve was too old to sow in year 6)\n",
  ])
}

test "the note on growing plants comes before the one on old seed" with scenarios {
  study = """
    growers 1
    years 24
    plantings 40 80 100 120 140 200
    selfing 10%
    chromosomes 10
    crossover 10%
    at-risk 3
    target the library keeps 75% of traits in 90% of trials
    traits 30 at 20% common genes
    traits 30 at 5% rare genes
    shelf-life 12
    plan alone with reserve 1% every year renewed every 14 years
    plan alone

    """

  expect_report(study, "--trials 100", "order_growing_too_old", showing: [
    "80 plants (counting only growing plants, it takes 120)"
      + " (the reserve was too old to sow in year 13)\n",
  ])
}
