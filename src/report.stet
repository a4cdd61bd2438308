// Words the findings for the librarian.
import unicode { Align }
import ./advice { Finding, Shortfall, met }
import ./plan { Count }
import ./recheck { Recheck }
import ./share
import ./study { Study }
import ./trials { Sampling }

pub fn render(study: Study, sampling: Sampling, findings: [Finding], by_trait: Bool) -> Text {
  claim result.bytes.ends_with(
    recommendation_title
      + unicode.format_table(recommendation_rows(study, sampling, findings), [Align.right])
  )

  var sections: List<Text> = [introduction(study, sampling)]
  for finding in findings {
    sections.push(
      "Selfing {share.format(finding.selfing)}, plan {finding.plan.describe()}\n"
        + loss_table(study, sampling, finding)
    )
    if by_trait { sections.push(trait_table(study, sampling, finding)) }
  }

  sections.join("\n") + "\n" + recommendations(study, sampling, findings)
}

fn introduction(study: Study, sampling: Sampling) -> Text {
  growers = study.growers.with_noun("grower", "growers")
  traits = study.trait_count().with_noun("trait", "traits")
  years = study.years.with_noun("year", "years")
  trial_count = sampling.trials.with_noun("trial", "trials")
  scope = study.target.scope
  kept = share.format(study.target.traits)
  needed = share.format(study.target.trials)
  few = study.at_risk.with_noun("plant", "plants")
  must_keep = study.target.must_keep.map(name => "Must keep: {name}\n").join("")
  """
    {growers}, {traits}, {years}. {trial_count} of each planting, from seed {sampling.seed}.
    Target: {scope.phrase} keeps {kept} of traits in {needed} of trials.
    {must_keep}Losses are average numbers of traits.
    A trait is at risk if {scope.holder} still has it at the end, but in at most {few}.

    """
    + reserve_line(study)
}

// A study has one shelf life for all of its reserves.
fn reserve_line(study: Study) -> Text {
  reserve = study.plans.filter_map(plan => plan.reserve).first() else return ""
  years = reserve.shelf_life.with_noun("year", "years")
  "Stored seed lasts {years}, and the library keeps a trait while its reserve has it.\n"
}

fn loss_table(study: Study, sampling: Sampling, finding: Finding) -> Text {
  trial_count = F64(sampling.trials)
  gardens = trial_count * F64(study.growers)
  by_growers = year_columns(study, finding.outcomes.map(row => row.totals.lost_by_growers), gardens)
  by_library =
    year_columns(study, finding.outcomes.map(row => row.totals.lost_by_library), trial_count)

  var rows: List<List<Text>> = [
    ["", "lost by a grower", "lost by the library", "traits", "trials"],
    ["plants", by_growers[0], by_library[0], "at risk", "on target"],
  ]

  for i, outcome in finding.outcomes {
    rows.push([
      outcome.plants.with_commas(),
      by_growers[i + 1],
      by_library[i + 1],
      (F64(outcome.totals.at_risk) / judged_count(study, sampling)).to_fixed(2),
      outcome.totals.successes.with_commas(),
      if outcome.meets(sampling.trials, study.target.trials) { "met" } else { "missed" },
    ])
  }

  unicode.format_table(rows, [Align.right; 5])
}

// Returns a heading, and then a line for each planting with its average loss in each census year.
fn year_columns(study: Study, sums: [List<Int>], samples: F64) -> List<Text> {
  years = study.census_years()
  var rows: List<List<Text>> = [years.map(year => "yr {year}")]
  for row in sums { rows.push(row.map(sum => (F64(sum) / samples).to_fixed(2))) }
  text = unicode.format_table(rows, List.filled(years.size, Align.right))
  text.lines().map(line => "  {line}")
}

// Shows how often each trait was gone by the last year. A group's traits share a row.
fn trait_table(study: Study, sampling: Sampling, finding: Finding) -> Text {
  var heading: List<Text> = ["lost by {study.target.scope.holder}", "start"]
  heading.append(finding.outcomes.map(outcome => outcome.plants.with_noun("plant", "plants")))

  var rows: List<List<Text>> = [heading]
  for k, group in study.groups {
    samples = judged_count(study, sampling) * F64(group.count)
    var row: List<Text> = [group.name, share.format(group.frequency)]
    for outcome in finding.outcomes {
      losses = outcome.totals.lost_by_group[k]
      row.push("{(100.0 * F64(losses) / samples).to_fixed(1)}%")
    }

    rows.push(row)
  }

  unicode.format_table(rows, [Align.left] + List.filled(1 + finding.outcomes.size, Align.right))
}

// Returns how many gardens or libraries the totals for the target's scope are summed over.
fn judged_count(study: Study, sampling: Sampling) -> F64 {
  match study.target.scope {
    :grower => F64(sampling.trials) * F64(study.growers)
    :library => F64(sampling.trials)
  }
}

const recommendation_title = "Recommendation: the smallest tested planting that met the target\n"

fn recommendations(study: Study, sampling: Sampling, findings: [Finding]) -> Text {
  recommendation_title
    + unicode.format_table(recommendation_rows(study, sampling, findings), [Align.right])
}

// Returns the headings, and then a row for each finding.
fn recommendation_rows(study: Study, sampling: Sampling, findings: [Finding]) -> List<List<Text>> {
  claim result.size == 1 + findings.size
  claim every k, finding in findings {
    row = result[1 + k]
    row.size == 3
      and row[0] == share.format(finding.selfing)
      and row[1] == finding.plan.describe()
      and row[2]
        == wording(finding, sampling.trials, study.target.trials)
          + stale_wording(finding.plan.first_stale_draw(study.years))
  }

  var rows: List<List<Text>> = [["selfing", "plan", "each grower should save seed from"]]
  for finding in findings {
    rows.push([
      share.format(finding.selfing),
      finding.plan.describe(),
      verdict(study, sampling, finding) + stale_note(finding.plan.first_stale_draw(study.years)),
    ])
  }

  rows
}

fn verdict(study: Study, sampling: Sampling, finding: Finding) -> Text {
  claim result == wording(finding, sampling.trials, study.target.trials)

  plants = finding.recommended else return "no tested planting met the target"
  is_shaky = finding.outcomes.any(outcome => {
    outcome.plants > plants and not outcome.meets(sampling.trials, study.target.trials)
  })

  var text = plants.with_noun("plant", "plants")
  if is_shaky { text.add(" (but a larger planting missed)") }
  for recheck in Recheck.all { text.add(shortfall_note(finding, recheck)) }
  text
}

// There's no note if an earlier one gives the same year.
fn shortfall_note(finding: Finding, recheck: Recheck) -> Text {
  claim result == note_wording(finding, recheck)

  Shortfall { year, enough } = finding.shortfalls[Int(recheck)] else return ""
  if finding.shortfalls[..Int(recheck)].any(earlier => earlier?.year == year) { return "" }
  amount = enough.map(plants => plants.with_commas()) else "more than was tested"
  " ({circumstance(recheck, year)}, it takes {amount})"
}

fn circumstance(recheck: Recheck, year: Count) -> Text {
  match recheck {
    :before_swap => "in year {year.with_commas()}, before the last swap"
    :before_draw => "in year {year.with_commas()}, before the last draw"
    :growing_only => "counting only growing plants"
    :before_restart => "in year {year.with_commas()}, before draws start again"
  }
}

fn stale_note(first_stale_draw: Count?) -> Text {
  claim result == stale_wording(first_stale_draw)

  year = first_stale_draw else return ""
  " (the reserve was too old to sow in year {year.with_commas()})"
}

// The recommended planting, with a warning just if a larger one missed the target, and then a note
// for each shortfall, unless that would repeat a year.
spec fn wording(finding: Finding, trial_count: Int, needed: Int) -> [u8] {
  plants = finding.recommended else return "no tested planting met the target"
  is_steady = every outcome in finding.outcomes {
    outcome.plants <= plants or met(outcome, trial_count, needed)
  }

  decimal_with_commas(plants)
    + (if plants == 1 { " plant" } else { " plants" })
    + (if is_steady { "" } else { " (but a larger planting missed)" })
    + note_wording(finding, :before_swap)
    + note_wording(finding, :before_draw)
    + note_wording(finding, :growing_only)
    + note_wording(finding, :before_restart)
}

spec fn note_wording(finding: Finding, recheck: Recheck) -> [u8] {
  opaque
  Shortfall { year, enough } = finding.shortfalls[Int(recheck)] else return ""
  is_repeat = any k in 0..Int(recheck) {
    finding.shortfalls[k] is some(earlier) and earlier.year == year
  }

  if is_repeat { return "" }
  in_year = "in year " + decimal_with_commas(year)
  opening: [u8] = match recheck {
    :before_swap => in_year + ", before the last swap"
    :before_draw => in_year + ", before the last draw"
    :growing_only => "counting only growing plants"
    :before_restart => in_year + ", before draws start again"
  }

  " (" + opening + ", it takes " + amount_wording(enough) + ")"
}

spec fn amount_wording(enough: Count?) -> [u8] {
  if enough is some(plants) { decimal_with_commas(plants) } else { "more than was tested" }
}

spec fn stale_wording(first_stale_draw: Count?) -> [u8] {
  year = first_stale_draw else return ""
  " (the reserve was too old to sow in year " + decimal_with_commas(year) + ")"
}
