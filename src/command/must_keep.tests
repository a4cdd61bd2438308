// What the command makes of `must-keep` lines.
import server/scenarios
import ../main { expect_refusal, expect_report }

const mildew = """
  growers 2
  years 10
  plantings 10 20 40 160
  selfing 10%
  trait 40% early ripening
  trait 5% mildew resistance
  traits 10 at 20% unseen genes
  plan alone
  target every grower keeps 75% of traits in 70% of trials

  """

test "every grower has to keep a named trait, and the report says so" with scenarios {
  study = mildew + "must-keep mildew resistance\n"
  expect_report(study, "--trials 100", "named_for_growers", showing: [
    "Must keep: mildew resistance\n",
    "alone  160 plants\n",
  ])
}

test "the library keeps a named trait if any garden has it" with scenarios {
  study = """
    growers 2
    years 10
    plantings 5 10 20 80
    selfing 10%
    trait 40% early ripening
    trait 5% mildew resistance
    traits 10 at 20% unseen genes
    plan alone
    target the library keeps 75% of traits in 70% of trials
    must-keep mildew resistance
    """

  expect_report(study, "--trials 100 --by-trait", "named_for_library", showing: [
    "alone  80 plants\n",
  ])
}

test "all of a named group has to be kept, even across two words" with scenarios {
  study = """
    growers 2
    years 10
    plantings 5 20 60
    selfing 10%
    traits 62 at 100% fixed genes
    traits 4 at 20% flavor
    trait 1% odd leaf
    plan alone
    target every grower keeps 50% of traits in 80% of trials
    must-keep flavor
    """

  expect_report(study, "--trials 100", "named_group", showing: [
    "Must keep: flavor\n",
    "alone  60 plants\n",
  ])
}

test "names may come before their traits, and are reported in their own order" with scenarios {
  study = """
    must-keep  mildew   resistance  # the reason we grow it
    must-keep purple skin
    growers 1
    years 10
    plantings 5 20 80
    selfing 10%
    trait 10% purple skin
    trait 40% early ripening
    trait 5% mildew resistance
    traits 10 at 20% unseen genes
    plan alone
    target every grower keeps 0% of traits in 50% of trials
    """

  expect_report(study, "--trials 100", "names_first", showing: [
    "Must keep: mildew resistance\nMust keep: purple skin\n",
  ])
}

test "each mistake in a must-keep line is refused" with scenarios {
  (lines, message) = each(
    ("must-keep # mildew resistance\n", "line 10: expected a line like: must-keep purple pods"),
    ("must-keep early ripening\nmust-keep mildew\n", "line 11: no trait is named 'mildew'"),
    (
      "must-keep mildew resistance\nmust-keep mildew  resistance\n",
      "line 11: must-keep 'mildew resistance' was given twice",
    ),
  )

  expect_refusal(mildew + lines, message)
}

test "a line that isn't a setting is told of must-keep" with scenarios {
  expect_refusal(
    mildew + "keep mildew resistance\n",
    "line 10: 'keep' isn't a setting. The settings are growers, years, plantings, selfing, "
      + "trait, traits, plan, target, chromosomes, crossover, at-risk, shelf-life, must-keep",
  )
}
