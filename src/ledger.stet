// Adds up the censuses of one planting under one practice, over many trials.
import ./census { Census, Losses }
import ./crop { Crop }
import ./genes { has }
import ./genome { GroupPart }
import ./plan { Count, Plan, Refill }
import ./share
import ./stock { Nursery }
import ./study { Practice, Study, Target }

// Each number is a sum over the trials. Those with no year are for the last, in the target's scope.
pub data Totals {
  // These have an item for each census year. The first is also summed over the growers.
  lost_by_growers: List<Int>,
  lost_by_library: List<Int>,

  // This has an item for each of the study's groups of traits.
  lost_by_group: List<Int>,
  at_risk: Int = 0,

  // The number of trials that ended on target.
  successes: Int = 0,

  // The number whose growing plants alone did, if the target counts a reserve.
  successes_growing: Int = 0,

  // For each Refill, the number that were on target in the year before the last, if there's such a
  // year.
  successes_before: [Int; 3] = [0, 0, 0],
}

pub type Ledger {
  pub readonly totals: Totals,

  // For each Refill, the year before its plan's last, if there's such a year.
  pub readonly years_before: [Count?; 3],

  // For each census year, the crops that have been counted. Only proofs keep them.
  pub readonly crops: ProofOnly<List<List<Crop>>>,

  // The same, for each of `years_before`.
  pub readonly crops_before: ProofOnly<List<List<Crop>>>,
}
  claim @crops_before.size == 3

pub spec fn Ledger.is_true_of(
  self,
  study: Study,
  years: [Count],
  plants: Int,
  practice: Practice,
) -> Bool {
  @totals.are_of(@crops, study, years, plants, practice) and every refill: Refill {
    at = Int(refill)
    @years_before[at] == practice.plan.year_before_last(refill, study.years)
      and is_count_before(
        refill,
        @totals.successes_before[at],
        @crops_before[at],
        study,
        plants,
        practice,
      )
  }
}

// The crops are of this planting and this practice, in the year before the last such refill, and
// exactly this many of them are on target.
pub spec fn is_count_before(
  refill: Refill,
  successes: Int,
  crops: [Crop],
  study: Study,
  plants: Int,
  practice: Practice,
) -> Bool {
  opaque
  (every crop in crops {
    practice.plan.year_before_last(refill, study.years) is some(year)
      and is_grown_as(crop, study, plants, practice, year)
  }) and successes == crops.count(crop => is_on_target(crop, study))
}

// The crops of each census are of this planting and this practice, in that census's year, and these
// are exactly their totals.
pub spec fn Totals.are_of(
  self,
  crops: [List<Crop>],
  study: Study,
  years: [Count],
  plants: Int,
  practice: Practice,
) -> Bool {
  opaque
  Totals { lost_by_growers, lost_by_library, at_risk, successes, successes_growing, .. } = self
  crops.size == years.size
    and lost_by_growers.size == years.size
    and lost_by_library.size == years.size
    and (every k in 0..years.size {
      (every crop in crops[k] { is_grown_as(crop, study, plants, practice, years[k]) })
        and lost_by_growers[k] == crops[k].sum(crop => crop.lost(:grower))
        and lost_by_library[k] == crops[k].sum(crop => crop.lost(:library))
    })
    and years.size > 0
    and at_risk
      == crops[years.size - 1].sum(crop => crop.at_risk(study.target.scope, study.at_risk))
    and successes == crops[years.size - 1].count(crop => is_on_target(crop, study))
    and if study.target.counts_reserve_of(practice.plan) {
      successes_growing == crops[years.size - 1].count(crop => is_on_target(crop.growing(), study))
    }
}

pub spec fn is_grown_as(
  crop: Crop,
  study: Study,
  plants: Int,
  practice: Practice,
  year: Int,
) -> Bool {
  crop.layout.growers == study.growers
    and crop.layout.plants == plants
    and crop.practice == practice
    and crop.year == year
    and crop.traits == study.all_traits()
}

// Every garden in the target's scope has both the target's share and each trait that it names.
pub spec fn is_on_target(crop: Crop, study: Study) -> Bool {
  opaque
  keeps_enough(crop, study.target) and every position in 0..crop.traits {
    if study.is_named(position) { crop.keeps(study.target.scope, position) }
  }
}

// Every garden in the target's scope still has the target's share of the traits.
spec fn keeps_enough(crop: Crop, target: Target) -> Bool {
  opaque
  every garden in 0..crop.gardens(target.scope) {
    kept = crop.traits - crop.lost_in(target.scope, garden, crop.traits)
    kept * 1_000_000 >= target.traits * crop.traits
  }
}

// Returns a ledger in which nothing has been counted.
pub fn Ledger.new(study: Study, years: [Count], practice: Practice) -> Ledger {
  require years.size > 0
  claim result.has_counted(0) and every crops in result.crops_before { crops.size == 0 }
  claim every plants: Count { result.is_true_of(study, years, plants, practice) }

  totals = Totals {
    lost_by_growers: List.filled(years.size, 0),
    lost_by_library: List.filled(years.size, 0),
    lost_by_group: List.filled(study.groups.size, 0),
  }

  Ledger {
    totals,
    years_before: [
      practice.plan.year_before_last(:swap, study.years),
      practice.plan.year_before_last(:draw, study.years),
      practice.plan.year_before_last(:restart, study.years),
    ],
    crops: proof_only(years.map(_ => no_crops())),
    crops_before: proof_only([no_crops(), no_crops(), no_crops()]),
  }
}

spec fn no_crops() -> List<Crop> { [] }

// It has a crop from each of this many trials, in every census year.
pub spec fn Ledger.has_counted(self, trials: Int) -> Bool {
  every crops in @crops { crops.size == trials }
}

// If the plan has a year before the last of a Refill, it has that year's crop from each of this
// many trials, and from one more if that has got so far by `reached`.
pub spec fn Ledger.has_judged(self, study: Study, plan: Plan, trials: Int, reached: Int) -> Bool {
  every refill: Refill {
    if plan.year_before_last(refill, study.years) is some(year) {
      @crops_before[Int(refill)].size == if year <= reached { trials + 1 } else { trials }
    }
  }
}

// What a census needs to know of the study, worked out once.
pub type Survey {
  pub readonly study: read Study,
  pub readonly years: List<Count>,
  traits: Size,
  group_parts: List<List<GroupPart>>,

  // These words have a 1 for each trait that must be kept.
  named: List<u64>,
}
  claim @traits == @study.all_traits()
  claim @named.size == @traits.ceil_div(64) and every position in 0..@traits {
    has(@named[position / 64], position % 64) == @study.is_named(position)
  }
  claim every k in 1..@years.size { @years[k - 1] < @years[k] }
  claim @years.size > 0 and @years[@years.size - 1] == @study.years

pub fn Survey.new(study: Study) -> Survey {
  claim identical(result.study, study) and result.years == study.census_years()

  Survey {
    study,
    years: study.census_years(),
    traits: study.trait_count(),
    group_parts: genome.group_parts(study.groups.map(group => group.count)),
    named: genome.pack(study.named_traits()),
  }
}

fn Survey.is_success(self, census: Census) -> Bool {
  census.keeps_named and share.is_reached(@study.target.traits, @traits - census.worst, @traits)
}

// Returns true if one of the nursery's stocks is on target now.
fn Survey.judge<width>(self, nursery: Nursery<width>, stock: Size, counts_reserve: Bool) -> Bool {
  require stock < nursery.stocks.size
  spec crop = Crop.of(nursery, stock, @study.all_traits())
  claim result == is_on_target(if counts_reserve { crop } else { crop.growing() }, @study)

  Study { at_risk, target, .. } = @study
  @is_success(
    Census.of(nursery, stock, @traits, target.scope, counts_reserve, at_risk, @named, (_, _) => {})
  )
}

// Counts one of the nursery's stocks, as the census for the survey's year `k`.
pub fn Ledger.add_census<width>(
  edit self,
  survey: Survey,
  k: Size,
  nursery: Nursery<width>,
  stock: Size,
) {
  require k < survey.years.size, stock < nursery.stocks.size
  spec plants = nursery.layout.plants
  spec practice = nursery.stocks[stock].practice
  proved require nursery.year == survey.years[k], nursery.layout.growers == survey.study.growers
  proved require @is_true_of(survey.study, survey.years, plants, practice)
  claim @is_true_of(survey.study, survey.years, plants, practice)
  claim @crops == (old @crops).with_item_at(
    k,
    (old @crops)[k] + [Crop.of(nursery, stock, survey.study.all_traits())],
  )
  claim @crops_before == old @crops_before

  Study { at_risk, target, .. } = survey.study
  traits = survey.traits
  spec crop = Crop.of(nursery, stock, traits)
  @crops = proof_only(@crops.with_item_at(k, @crops[k] + [crop]))
  losses = Losses.of(nursery, stock, traits)
  @totals.lost_by_growers[k] += losses.by_growers
  @totals.lost_by_library[k] += losses.by_library
  if k + 1 < survey.years.size { return }

  last = Census.of(
    nursery,
    stock,
    traits,
    target.scope,
    counts_reserve: true,
    at_risk,
    survey.named,
    (word, lost) => {
      for part in survey.group_parts[word] {
        @totals.lost_by_group[part.group] += (lost & part.traits).count_ones()
      }
    },
  )

  is_success = survey.is_success(last)
  prove is_success == is_on_target(crop, survey.study)
  @totals.at_risk += last.at_risk
  @totals.successes += Int(is_success)
  if target.counts_reserve_of(nursery.stocks[stock].practice.plan) {
    @totals.successes_growing += Int(survey.judge(nursery, stock, counts_reserve: false))
  }
}

// Judges one of the nursery's stocks, in the year before its plan's last such refill.
pub fn Ledger.judge_before<width>(
  edit self,
  refill: Refill,
  survey: Survey,
  nursery: Nursery<width>,
  stock: Size,
) {
  require stock < nursery.stocks.size
  spec plants = nursery.layout.plants
  spec practice = nursery.stocks[stock].practice
  spec crop = Crop.of(nursery, stock, survey.study.all_traits())
  proved require practice.plan.year_before_last(refill, survey.study.years) == nursery.year
  proved require nursery.layout.growers == survey.study.growers
  proved require @is_true_of(survey.study, survey.years, plants, practice)
  claim @is_true_of(survey.study, survey.years, plants, practice)
  spec at = Int(refill)
  claim @crops_before == (old @crops_before).with_item_at(at, (old @crops_before)[at] + [crop])
  claim @crops == old @crops

  @crops_before = proof_only(@crops_before.with_item_at(at, @crops_before[at] + [crop]))
  @totals.successes_before[Int(refill)] += Int(survey.judge(nursery, stock, counts_reserve: true))
}

// Adds in the ledger of some other trials.
pub fn Ledger.add(
  edit self,
  other: Ledger,
  survey: Survey,
  plants: ProofOnly<Count>,
  practice: ProofOnly<Practice>,
) {
  proved require @is_true_of(survey.study, survey.years, plants, practice)
  proved require other.is_true_of(survey.study, survey.years, plants, practice)
  claim @crops.size == other.crops.size
  claim every k, crops in @crops { crops == (old @crops)[k] + other.crops[k] }
  claim every k, crops in @crops_before { crops == (old @crops_before)[k] + other.crops_before[k] }
  claim @is_true_of(survey.study, survey.years, plants, practice)

  add_each(edit @totals.lost_by_growers, other.totals.lost_by_growers)
  add_each(edit @totals.lost_by_library, other.totals.lost_by_library)
  add_each(edit @totals.lost_by_group, other.totals.lost_by_group)
  @totals.at_risk += other.totals.at_risk
  @totals.successes += other.totals.successes
  @totals.successes_growing += other.totals.successes_growing
  add_each(edit @totals.successes_before, other.totals.successes_before)
  @crops = proof_only(range_list(0, @crops.size).map(k => @crops[k] + other.crops[k]))
  @crops_before = proof_only(range_list(0, 3).map(k => @crops_before[k] + other.crops_before[k]))
}

fn add_each(edit sums: [Int], more: [Int]) {
  require more.size == sums.size
  claim every k in 0..sums.size { sums[k] == (old sums)[k] + more[k] }

  for k, count in more { sums[k] += count }
}
