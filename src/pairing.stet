// Chooses the parents of each of next year's plants.
import random { Rng }
import ./genes { Mating }
import ./plan { Count, Plan, Route }
import ./share { Share }

// Every grower has a garden of the same size, and the gardens' plants are stored end to end.
pub data Layout { growers: Count, plants: Count } where i128(growers) * plants <= plan.max_count

pub fn Layout.size(self) -> Size { @growers * @plants }

pub spec fn Layout.garden_of(self, position: Int) -> Int { position / @plants }

// How the growers keep their seed.
pub data Practice { layout: Layout, selfing: Share, plan: Plan }

// The seed for this position has both parents in one garden. That's the grower's own, or else one
// that the plan lets them have seed from this year.
pub spec fn Practice.allows(self, year: Int, position: Int, mating: Mating) -> Bool {
  grower = @layout.garden_of(position)
  source = @layout.garden_of(mating.mother)
  @layout.garden_of(mating.father) == source
    and (source == grower or @plan.sends(year, @layout.growers, source, grower))
}

pub fn Practice.choose_parents(self, year: Count, edit rng: Rng, edit matings: [Mating]) {
  require matings.size == @layout.size()
  claim every i in 0..matings.size { @allows(year, i, matings[i]) }

  swap = @plan.swap_in(year)
  for grower in 0..@layout.growers {
    for seed in 0..@layout.plants {
      var source = grower
      if swap is some(due) and happens(due.chance, edit rng) {
        source = choose_donor(due.route, @layout.growers, grower, edit rng)
      }

      first = source * @layout.plants
      mother = rng.below(@layout.plants)
      other = choose_other(@layout.plants, mother, edit rng)
      father = if happens(@selfing, edit rng) { mother } else { other }
      matings[grower * @layout.plants + seed] = Mating {
        mother: u32(first + mother),
        father: u32(first + father),
      }
    }
  }
}

fn choose_donor(route: Route, growers: Count, grower: Size, edit rng: Rng) -> Int {
  match route {
    :ring => if grower + 1 == growers { 0 } else { grower + 1 }
    :pool => choose_other(growers, grower, edit rng)
  }
}

// Returns a number below `count` other than `own`, unless there's no other.
inline fn choose_other(count: Count, own: Size, edit rng: Rng) -> Int {
  if count == 1 { return own }
  other = rng.below(count - 1)
  other + Int(other >= own)
}

inline fn happens(chance: Share, edit rng: Rng) -> Bool { rng.below(share.whole) < chance }
