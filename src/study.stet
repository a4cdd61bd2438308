// What the librarian wants to know.
import ./plan { Count, Plan }
import ./share { Share }

// One named trait, or several that are alike.
pub data TraitGroup { name: Text, count: Count, frequency: Share }

// Whose traits the target is about: each garden by itself, or all of them together.
pub table Scope | phrase: Str    | holder: Str {
  grower        | "every grower" | "a grower"
  library       | "the library"  | "the library"
}

pub data Target {
  scope: Scope,
  traits: Share,
  trials: Share,

  // The names of the groups whose traits all have to be kept, in the order that they were given.
  must_keep: List<Text> = [],
}

// How the growers keep their seed.
pub data Practice { selfing: Share, plan: Plan }

pub data Study {
  growers: Count,
  years: Count,
  plantings: List<Count>,
  selfing_rates: List<Share>,
  plans: List<Plan>,
  groups: List<TraitGroup>,
  chromosomes: Count,
  crossover: Share,

  // A trait is at risk if it's still there, but in no more than this many plants.
  at_risk: Count,
  target: Target,
}

pub fn Study.trait_count(self) -> Size {
  claim result == @all_traits()

  @groups.sum(group => group.count)
}

pub spec fn Study.all_traits(self) -> Int { @groups.sum(group => group.count) }

// Returns each plan at the first selfing rate, then each at the second, and so on.
pub fn Study.practices(self) -> List<Practice> {
  claim result.size == @selfing_rates.size * @plans.size
  claim every k, practice in result {
    practice.selfing == @selfing_rates[k / @plans.size] and practice.plan == @plans[k % @plans.size]
  }

  List.filled_by(@selfing_rates.size * @plans.size, k => {
    Practice { selfing: @selfing_rates[k / @plans.size], plan: @plans[k % @plans.size] }
  })
}

// Returns each trait's starting frequency, in order.
pub fn Study.frequencies(self) -> List<Share> {
  @groups.flat_map(group => List.filled(group.count, group.frequency))
}

// Returns whether each trait must be kept, in the same order.
pub fn Study.named_traits(self) -> List<Bool> {
  claim result.size == @all_traits()
  claim every position, is_named in result { is_named == @is_named(position) }

  names = Set.of(@target.must_keep)
  var named = List<Bool>()
  for k, group in @groups {
    invariant named.size == @traits_before(k)

    named.grow_by(group.count, names.has(group.name))
  }

  named
}

// The trait at this position is in a group that the target names.
pub spec fn Study.is_named(self, position: Int) -> Bool {
  any k in 0..@groups.size {
    @target.must_keep.has(@groups[k].name) and 0 <= position - @traits_before(k) < @groups[k].count
  }
}

// The position of group k's first trait.
spec fn Study.traits_before(self, k: Int) -> Int {
  require 0 <= k <= @groups.size

  @groups[..k].sum(group => group.count)
}

// Returns the years in which losses are counted: each decade, and the last. A long study skips
// decades, so that there are no more than five.
pub fn Study.census_years(self) -> List<Count> {
  claim result.size > 0 and result[result.size - 1] == @years
  claim every k in 1..result.size { result[k - 1] < result[k] }

  step = 10 * @years.ceil_div(50)
  List.filled_by(@years.ceil_div(step), k => Count(min((k + 1) * step, @years)))
}
