// What the command reports of a reserve, and which reserves it refuses.
import server/scenarios
import ../main { expect_refusal, expect_report }

test "the library keeps what its reserve has, and that's at risk" with scenarios {
  study = """
    growers 1
    years 4
    plantings 1
    selfing 0%
    at-risk 1
    target the library keeps 0% of traits in 90% of trials
    trait 80% red
    shelf-life 5
    plan alone
    plan alone with reserve 100% every year
    plan alone with reserve 100% every year renewed every 2 years
    """

  // These are a grower's losses, the library's and the traits at risk, under the first two plans.
  expect_report(study, "--trials 500000", "kept_in_reserve", showing: [
    "0.19                 0.19     0.81",
    "0.12                 0.04     0.96",
  ])
}

test "seed that isn't drawn is swapped, and a reserve isn't counted in its last year"
    with scenarios {
  study = """
    growers 2
    years 3
    plantings 1
    selfing 0%
    at-risk 1
    target the library keeps 0% of traits in 90% of trials
    trait 77% red
    shelf-life 3
    plan ring 100% every year with reserve 50% every year
    """

  // These are a grower's losses and the library's.
  expect_report(study, "--trials 500000", "drawn_or_swapped", showing: [
    "0.17                 0.06",
  ])
}

test "nothing is drawn while the seed is too old, and the row says when" with scenarios {
  study = """
    growers 1
    years 4
    plantings 1
    selfing 0%
    at-risk 1
    target every grower keeps 0% of traits in 90% of trials
    trait 80% red
    shelf-life 3
    plan alone with reserve 100% every year
    plan alone with reserve 100% every 2 years
    plan alone with reserve 100% every year renewed every 3 years
    """

  expect_report(study, "--trials 500000", "too_old", showing: [
    "every 2 years                     1 plant (the reserve was too old to sow in year 4)\n",
    "renewed every 3 years  1 plant\n",
  ])
}

test "the shelf life and the notes take commas, and a plan doesn't" with scenarios {
  study = """
    growers 2
    plantings 2
    selfing 50%
    trait 100% red
    target every grower keeps 75% of traits in 90% of trials
    years 1200
    plan alone with reserve 100% every 1 year renewed every 1000 years
    plan alone with reserve 12.5% every year renewed every 1001 years
    plan ring 10% every 5 years with reserve 50% every 1200 years renewed every 5000 years
    shelf-life 1000
    """

  expect_report(study, "--trials 10", "long_shelf_life", showing: [
    "Stored seed lasts 1,000 years",
    "(the reserve was too old to sow in year 1,001)",
    "renewed every 1001 years",
  ])
}

test "a reserve with no shelf life is refused" with scenarios {
  study = """
    growers 2
    plantings 5
    selfing 0%
    plan alone with reserve 25% every year
    trait 50% red
    target every grower keeps 75% of traits in 90% of trials
    """

  expect_refusal(study, "the study needs a line like: shelf-life 10")
}

test "a misshapen reserve is shown an example of one" with scenarios {
  study = """
    growers 2
    plantings 5
    selfing 0%
    plan alone with reserve 25% renewed every 10 years
    shelf-life 10
    trait 50% red
    target every grower keeps 75% of traits in 90% of trials
    """

  expect_refusal(
    study,
    "line 4: expected a line like: plan alone with reserve 25% every year renewed every 10 years",
  )
}
