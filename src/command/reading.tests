// How the command reads a study's lines, numbers, names and plans.
import server/scenarios
import ../main { beans, expect_refusal, expect_report }

test "a setting isn't dropped because the line before it ends oddly" with scenarios {
  ending = each("\r", "\u{2028}")
  study = beans.replace("pod colors", "pod colors{ending}traits 20 at 1% rare genes")
  expect_refusal(
    study,
    "line 5: it goes on after an unusual line break. Retype that with Enter",
    options: "--trials 10",
  )
}

test "an unusual line break is refused even in a comment" with scenarios {
  study = """
    growers 2
    years 5
    plantings 3
    selfing 10%
    trait 100% red
    # from the spring list\u{2028}trait 5% purple pods
    plan alone
    target every grower keeps 100% of traits in 100% of trials

    """

  expect_refusal(study, "line 6: it goes on after an unusual line break. Retype that with Enter")
}

test "a count with a comma is told to use digits alone" with scenarios {
  study = """
    growers 2
    years 1,000
    plantings 5
    selfing 10%
    plan alone
    trait 5% purple pods
    target every grower keeps 75% of traits in 90% of trials
    """

  expect_refusal(
    study,
    "line 2: '1,000' isn't a whole number from 1 to 4294967295, in digits alone",
  )
}

test "a planting with a no-break space between its thousands isn't read as two" with scenarios {
  study = """
    growers 6
    plantings 40 1\u{a0}280
    selfing 95%
    traits 30 at 20% common unseen genes
    traits 30 at 5% rare unseen genes
    plan alone
    target every grower keeps 75% of traits in 90% of trials
    """

  expect_refusal(
    study,
    "line 2: a no-break space before three digits may mark thousands. Remove it, or retype it as an ordinary space",
    options: "--trials 200",
  )
}

test "a second plantings line is refused for its no-break space first" with scenarios {
  study = """
    growers 2
    years 5
    plantings 3
    selfing 10%
    trait 100% red
    plantings 1\u{a0}000
    plan alone
    target every grower keeps 100% of traits in 100% of trials

    """

  expect_refusal(
    study,
    "line 6: a no-break space before three digits may mark thousands. "
      + "Remove it, or retype it as an ordinary space",
  )
}

test "a study with no-break spaces is read, and they're printed as spaces" with scenarios {
  study = """
    growers\u{a0}2
    plantings 4\u{a0}40
    selfing 10%
    traits 10 at 30%\u{a0}pod\u{a0}colors
    trait 100% Pod colors
    plan ring 50%\u{a0}every 30 years
    target the library keeps 80% of traits in 90% of trials
    """

  expect_report(study, "--trials 50 --by-trait", "no_break_spaces", showing: [
    "plan ring 50% every 30 years\n",
    "\npod colors ",
  ])
}

test "a repeated trait is refused, whatever its count, frequency or spacing" with scenarios {
  study = """
    growers 2
    plantings 5
    selfing 10%
    plan pool 50% every 50 years
    trait 5% purple pods
    traits 3 at 20%  purple   pods
    target every grower keeps 75% of traits in 90% of trials
    """

  expect_refusal(study, "line 6: the trait 'purple pods' was given twice")
}

test "two traits whose names differ only after a # are refused" with scenarios {
  study = """
    growers 2
    plantings 5
    selfing 10%
    plan alone
    trait 5% accession #12
    trait 5% accession #13
    target every grower keeps 75% of traits in 90% of trials
    """

  expect_refusal(
    study,
    "line 5: a name can't hold a #. Remove it, or put a space after it to start a comment",
  )
  expect_refusal(study.replace("#", "# "), "line 6: the trait 'accession' was given twice")
}

test "must-keep with a numbered name isn't read as another trait" with scenarios {
  study = """
    growers 6
    plantings 10 20 40 80 160
    selfing 10%
    trait 40% accession
    trait 2% accession 12
    plan pool 10% every year
    target every grower keeps 50% of traits in 90% of trials
    must-keep accession #12
    """

  expect_refusal(
    study,
    "line 8: a name can't hold a #. Remove it, or put a space after it to start a comment",
    options: "--trials 10",
  )
}

test "a trait whose name is only a direction mark is refused" with scenarios {
  study = """
    growers 2
    plantings 5
    selfing 10%
    trait 40% early ripening
    trait 5% \u{200e}
    plan alone
    target every grower keeps 75% of traits in 90% of trials
    """

  expect_refusal(
    study,
    "line 5: expected a line like: trait 5% purple pods",
    options: "--trials 10 --by-trait",
  )
}

test "a name that's only a zero-width space is accepted" with scenarios {
  study = """
    growers 2
    years 5
    plantings 3
    selfing 10%
    trait 100% red
    trait 100% \u{200b}
    plan alone
    target every grower keeps 100% of traits in 100% of trials

    """

  expect_report(study, "--trials 10 --by-trait", "zero_width_name", showing: [
    "\n\u{200b}                   100%",
  ])
}

test "a #, a no-break space or a direction mark that can't mislead is still accepted"
    with scenarios {
  study = """
    #1 of our studies
    growers 2 #3 joins next year
    years 5
    plantings 4\u{a0}40\u{a0}1280 \u{a0}160 # not 1\u{a0}280
    selfing 10%
    trait 20% lot 1\u{a0}280 # from packet #12
    traits 3 at 40% \u{200e}pod colors #first choice
    plan alone
    target every grower keeps 50% of traits in 90% of trials
    must-keep lot 1 280 # 12 growers asked
    """

  expect_report(study, "--trials 50 --by-trait", "harmless_marks", showing: [
    "Must keep: lot 1 280\n",
    "4 plants  40 plants  160 plants  1,280 plants\n",
    "\npod colors ",
  ])
}

test "a swap that would come after the study's end is refused" with scenarios {
  study = """
    growers 2
    plantings 5
    selfing 10%
    plan ring 10% every 9 years
    plan pool 50% every 10 years
    trait 5% purple pods
    years 9
    target every grower keeps 75% of traits in 90% of trials
    """

  expect_refusal(
    study,
    "line 5: this plan's first swap is in year 10, but the study ends in year 9",
  )
}

test "a draw that would come after the study's end is refused" with scenarios {
  study = """
    growers 2
    plantings 5
    selfing 0%
    plan ring 10% every 9 years with reserve 25% every 10 years
    plan pool 10% every 12 years
    shelf-life 10
    years 9
    trait 50% red
    target every grower keeps 75% of traits in 90% of trials
    """

  expect_refusal(
    study,
    "line 4: this plan's first draw is in year 10, but the study ends in year 9",
  )
}

test "a lone grower's swap is refused for that, even if it's at 0% and too late" with scenarios {
  study = """
    growers 1
    years 5
    plantings 3
    selfing 10%
    trait 100% red
    plan ring 0% every 6 years
    plan alone
    target every grower keeps 100% of traits in 100% of trials

    """

  expect_refusal(study, "swapping seed takes at least two growers")
}
