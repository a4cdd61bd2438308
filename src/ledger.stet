// Adds up the censuses of one planting under one practice, over many trials.
import ./census { Census, Checklist, Holdings, Losses }
import ./crop { Crop }
import ./genes { has }
import ./genome { GroupPart }
import ./plan { Count, Plan }
import ./recheck { PerRecheck, Recheck, recheck_count }
import ./share
import ./stock { Nursery }
import ./study { Practice, Study, Target }

// Each number is a sum over the trials. Those with no year are for the last, in the target's scope.
pub data Totals {
  // These have an item for each census year. The first is also summed over the growers.
  lost_by_growers: List<Int>,
  lost_by_library: List<Int>,

  // This has an item for each of the study's groups of traits.
  lost_by_group: List<Int>,
  at_risk: Int = 0,

  // The number of trials that ended on target.
  successes: Int = 0,

  // The number that were on target in each recheck that applies.
  recheck_successes: PerRecheck<Int> = [0; recheck_count],
}

pub type Ledger {
  pub readonly totals: Totals,

  // The year of each recheck that applies.
  recheck_years: PerRecheck<Count?>,

  // None is before this year. They come late in a study, so most years needn't look at each.
  rechecks_from: Count,

  // For each census year, the crops that have been counted. Only proofs keep them.
  pub readonly crops: ProofOnly<List<List<Crop>>>,

  // The same, for each recheck.
  pub readonly recheck_crops: ProofOnly<List<List<Crop>>>,
}
  claim @recheck_crops.size == recheck_count
  claim every due in @recheck_years {
    if due is some(year) { year >= @rechecks_from }
  }

pub spec fn Ledger.is_true_of(
  self,
  study: Study,
  years: [Count],
  plants: Int,
  practice: Practice,
) -> Bool {
  @totals.are_of(@crops, study, years, plants, practice) and every recheck: Recheck {
    at = Int(recheck)
    @recheck_years[at] == recheck.year(study, practice.plan)
      and is_recheck_count(
        recheck,
        @totals.recheck_successes[at],
        @recheck_crops[at],
        study,
        plants,
        practice,
      )
  }
}

// The crops are of this planting and this practice, in the recheck's year, and exactly this many of
// them pass it.
pub spec fn is_recheck_count(
  recheck: Recheck,
  successes: Int,
  crops: [Crop],
  study: Study,
  plants: Int,
  practice: Practice,
) -> Bool {
  opaque
  (every crop in crops {
    recheck.year(study, practice.plan) is some(year)
      and is_grown_as(crop, study, plants, practice, year)
  }) and successes == crops.count(crop => is_on_target(recheck.part_of(crop), study))
}

// The crops of each census are of this planting and this practice, in that census's year, and these
// are exactly their totals.
pub spec fn Totals.are_of(
  self,
  crops: [List<Crop>],
  study: Study,
  years: [Count],
  plants: Int,
  practice: Practice,
) -> Bool {
  opaque
  Totals { lost_by_growers, lost_by_library, at_risk, successes, .. } = self
  crops.size == years.size
    and lost_by_growers.size == years.size
    and lost_by_library.size == years.size
    and (every k in 0..years.size {
      (every crop in crops[k] { is_grown_as(crop, study, plants, practice, years[k]) })
        and lost_by_growers[k] == crops[k].sum(crop => crop.lost(:grower))
        and lost_by_library[k] == crops[k].sum(crop => crop.lost(:library))
    })
    and years.size > 0
    and at_risk
      == crops[years.size - 1].sum(crop => crop.at_risk(study.target.scope, study.at_risk))
    and successes == crops[years.size - 1].count(crop => is_on_target(crop, study))
}

pub spec fn is_grown_as(
  crop: Crop,
  study: Study,
  plants: Int,
  practice: Practice,
  year: Int,
) -> Bool {
  crop.layout.growers == study.growers
    and crop.layout.plants == plants
    and crop.practice == practice
    and crop.year == year
    and crop.traits == study.all_traits()
}

// Every garden in the target's scope has both the target's share and each trait that it names.
pub spec fn is_on_target(crop: Crop, study: Study) -> Bool {
  opaque
  keeps_enough(crop, study.target) and every position in 0..crop.traits {
    if study.is_named(position) { crop.keeps(study.target.scope, position) }
  }
}

// Every garden in the target's scope still has the target's share of the traits.
spec fn keeps_enough(crop: Crop, target: Target) -> Bool {
  opaque
  every garden in 0..crop.gardens(target.scope) {
    kept = crop.traits - crop.lost_in(target.scope, garden, crop.traits)
    kept * 1_000_000 >= target.traits * crop.traits
  }
}

// Returns a ledger in which nothing has been counted.
pub fn Ledger.new(study: Study, years: [Count], practice: Practice) -> Ledger {
  require years.size > 0
  claim result.has_counted(0) and every crops in result.recheck_crops { crops.size == 0 }
  claim every plants: Count { result.is_true_of(study, years, plants, practice) }

  totals = Totals {
    lost_by_growers: List.filled(years.size, 0),
    lost_by_library: List.filled(years.size, 0),
    lost_by_group: List.filled(study.groups.size, 0),
  }

  var recheck_years: PerRecheck<Count?> = [none; recheck_count]
  var rechecks_from: Count = plan.max_count
  for recheck in Recheck.all {
    due = recheck.year(study, practice.plan)
    recheck_years[Int(recheck)] = due
    if due is some(year) { rechecks_from = min(rechecks_from, year) }
  }

  Ledger {
    totals,
    recheck_years,
    rechecks_from,
    crops: proof_only(years.map(_ => no_crops())),
    recheck_crops: proof_only(Recheck.all.map(_ => no_crops())),
  }
}

spec fn no_crops() -> List<Crop> { [] }

// It has a crop from each of this many trials, in every census year.
pub spec fn Ledger.has_counted(self, trials: Int) -> Bool {
  every crops in @crops { crops.size == trials }
}

// For each recheck that applies, it has a crop from each of this many trials, and from one more if
// that has got so far by `reached`.
pub spec fn Ledger.has_rechecked(
  self,
  study: Study,
  plan: Plan,
  trials: Int,
  reached: Int,
) -> Bool {
  every recheck: Recheck {
    if recheck.year(study, plan) is some(year) {
      @recheck_crops[Int(recheck)].size == if year <= reached { trials + 1 } else { trials }
    }
  }
}

// Growing plants are rechecked in the very crops that the last census counts. `pending` has any
// crop that has been rechecked, but not yet counted.
pub spec fn Ledger.has_same_harvest(self, study: Study, plan: Plan, pending: [Crop]) -> Bool {
  if Recheck.growing_only.applies_to(study, plan) {
    @crops.last() is some(harvest)
      and @recheck_crops[Int(Recheck.growing_only)] == harvest + pending
  }
}

// What a census needs to know of the study, worked out once.
pub type Survey {
  pub readonly study: read Study,
  pub readonly years: List<Count>,
  checklist: Checklist,
  group_parts: List<List<GroupPart>>,
}
  claim @checklist.traits == @study.all_traits() and @checklist.at_risk == @study.at_risk
  claim @checklist.named.size == @checklist.traits.ceil_div(64)
    and every position in 0..@checklist.traits {
      has(@checklist.named[position / 64], position % 64) == @study.is_named(position)
    }
  claim every k in 1..@years.size { @years[k - 1] < @years[k] }
  claim @years.size > 0 and @years[@years.size - 1] == @study.years

pub fn Survey.new(study: Study) -> Survey {
  claim identical(result.study, study) and result.years == study.census_years()

  Survey {
    study,
    years: study.census_years(),
    checklist: Checklist {
      traits: study.trait_count(),
      at_risk: study.at_risk,
      named: genome.pack(study.named_traits()),
    },
    group_parts: genome.group_parts(study.groups.map(group => group.count)),
  }
}

fn Survey.is_last(self, k: Size) -> Bool { k + 1 == @years.size }

// Adds each of these traits of one column to its group's count.
inline fn Survey.count_by_group<width>(
  self,
  column: Size,
  traits: [u64; width],
  edit counts: [Int],
) {
  for word in 0..width {
    if traits[word] == 0 { continue }  // That includes any word beyond the last trait.
    for part in @group_parts[column * width + word] {
      counts[part.group] += (traits[word] & part.traits).count_ones()
    }
  }
}

// Whether a stock is on target now, and how many traits it has at risk.
data Standing { is_success: Bool, at_risk: Int }

fn Survey.judge<width>(self, nursery: Nursery<width>, stock: Size, holdings: Holdings) -> Standing {
  require stock < nursery.stocks.size
  proved require holdings.scope == @study.target.scope
  spec crop = holdings.part_of(Crop.of(nursery, stock, @study.all_traits()))
  claim result.is_success == is_on_target(crop, @study)
  claim result.at_risk == crop.at_risk(@study.target.scope, @study.at_risk)

  census = Census.of(nursery, stock, holdings, @checklist)
  traits = @checklist.traits
  keeps_share = share.is_reached(@study.target.traits, traits - census.worst, traits)
  Standing { is_success: keeps_share and census.keeps_named, at_risk: census.at_risk }
}

// Counts one of the nursery's stocks, as the census for the survey's year `k`. Every census adds
// its losses, and the last also adds how the trial ended.
pub fn Ledger.add_census<width>(
  edit self,
  survey: Survey,
  k: Size,
  nursery: Nursery<width>,
  stock: Size,
) {
  require k < survey.years.size, stock < nursery.stocks.size
  spec plants = nursery.layout.plants
  spec practice = nursery.stocks[stock].practice
  proved require nursery.year == survey.years[k], nursery.layout.growers == survey.study.growers
  proved require @is_true_of(survey.study, survey.years, plants, practice)
  claim @is_true_of(survey.study, survey.years, plants, practice)
  claim @crops == (old @crops).with_item_at(
    k,
    (old @crops)[k] + [Crop.of(nursery, stock, survey.study.all_traits())],
  )
  claim @recheck_crops == old @recheck_crops

  spec crop = Crop.of(nursery, stock, survey.checklist.traits)
  @crops = proof_only(@crops.with_item_at(k, @crops[k] + [crop]))
  @totals.add_losses(survey, k, nursery, stock)
  if survey.is_last(k) { @totals.add_ending(survey, nursery, stock) }
}

// Only the last year's losses are also counted by group.
inline fn Totals.add_losses<width>(
  edit self,
  survey: Survey,
  k: Size,
  nursery: Nursery<width>,
  stock: Size,
) {
  grouped_scope = if survey.is_last(k) { some(survey.study.target.scope) } else { none }
  losses = Losses.of(nursery, stock, survey.checklist.traits, (scope, column, lost) => {
    if scope == grouped_scope {
      survey.count_by_group<width>(column, lost, edit @lost_by_group)
    }
  })

  @lost_by_growers[k] += losses.by_growers
  @lost_by_library[k] += losses.by_library
}

// Adds the traits that a trial ended with at risk, and whether it ended on target.
inline fn Totals.add_ending<width>(
  edit self,
  survey: Survey,
  nursery: Nursery<width>,
  stock: Size,
) {
  standing = survey.judge(nursery, stock, Holdings.of(survey.study.target.scope))
  @at_risk += standing.at_risk
  @successes += Int(standing.is_success)
}

// Judges one of the nursery's stocks in each recheck that falls in this year.
pub inline fn Ledger.add_rechecks<width>(
  edit self,
  survey: Survey,
  nursery: Nursery<width>,
  stock: Size,
) {
  proved require stock < nursery.stocks.size, nursery.layout.growers == survey.study.growers
  spec crop = Crop.of(nursery, stock, survey.study.all_traits())
  proved require @is_true_of(survey.study, survey.years, crop.layout.plants, crop.practice)
  claim @is_true_of(survey.study, survey.years, crop.layout.plants, crop.practice)
  claim @crops == old @crops
  claim every k, crops in @recheck_crops {
    was = (old @recheck_crops)[k]
    crops == if @recheck_years[k] == nursery.year { was + [crop] } else { was }
  }

  if nursery.year < @rechecks_from { return }
  for recheck in Recheck.all {
    if @recheck_years[Int(recheck)] == nursery.year {
      @add_recheck(recheck, survey, nursery, stock)
    }
  }
}

fn Ledger.add_recheck<width>(
  edit self,
  recheck: Recheck,
  survey: Survey,
  nursery: Nursery<width>,
  stock: Size,
) {
  require stock < nursery.stocks.size
  spec plants = nursery.layout.plants
  spec practice = nursery.stocks[stock].practice
  spec crop = Crop.of(nursery, stock, survey.study.all_traits())
  proved require recheck.year(survey.study, practice.plan) == nursery.year
  proved require nursery.layout.growers == survey.study.growers
  proved require @is_true_of(survey.study, survey.years, plants, practice)
  claim @is_true_of(survey.study, survey.years, plants, practice)
  spec at = Int(recheck)
  claim @recheck_crops == (old @recheck_crops).with_item_at(at, (old @recheck_crops)[at] + [crop])
  claim @crops == old @crops

  @recheck_crops = proof_only(@recheck_crops.with_item_at(at, @recheck_crops[at] + [crop]))
  scope = survey.study.target.scope
  holdings = if recheck is :growing_only { Holdings.all_gardens } else { Holdings.of(scope) }
  @totals.recheck_successes[Int(recheck)] += Int(survey.judge(nursery, stock, holdings).is_success)
}

// Adds in the ledger of some other trials.
pub fn Ledger.add(
  edit self,
  other: Ledger,
  survey: Survey,
  plants: ProofOnly<Count>,
  practice: ProofOnly<Practice>,
) {
  proved require @is_true_of(survey.study, survey.years, plants, practice)
  proved require other.is_true_of(survey.study, survey.years, plants, practice)
  claim @crops.size == other.crops.size
  claim every k, crops in @crops { crops == (old @crops)[k] + other.crops[k] }
  claim every k, crops in @recheck_crops {
    crops == (old @recheck_crops)[k] + other.recheck_crops[k]
  }

  claim @is_true_of(survey.study, survey.years, plants, practice)

  add_each(edit @totals.lost_by_growers, other.totals.lost_by_growers)
  add_each(edit @totals.lost_by_library, other.totals.lost_by_library)
  add_each(edit @totals.lost_by_group, other.totals.lost_by_group)
  @totals.at_risk += other.totals.at_risk
  @totals.successes += other.totals.successes
  add_each(edit @totals.recheck_successes, other.totals.recheck_successes)
  @crops = proof_only(range_list(0, @crops.size).map(k => @crops[k] + other.crops[k]))
  @recheck_crops =
    proof_only(range_list(0, recheck_count).map(k => @recheck_crops[k] + other.recheck_crops[k]))
}

fn add_each(edit sums: [Int], more: [Int]) {
  require more.size == sums.size
  claim every k in 0..sums.size { sums[k] == (old sums)[k] + more[k] }

  for k, count in more { sums[k] += count }
}
