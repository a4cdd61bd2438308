// Chooses the parents of each of next year's plants.
import random { Rng }
import ./plan { Count, Plan, Route }
import ./share { Share }

// Every grower has a garden of the same size, and the gardens' plants are stored end to end.
pub data Layout { growers: Count, plants: Count } where i128(growers) * plants <= plan.max_count

pub fn Layout.size(self) -> Size { @growers * @plants }

pub spec fn Layout.garden_of(self, position: Int) -> Int { position / @plants }

// The parents of each seed under one plan, at every selfing rate.
pub type Pairing {
  pub readonly layout: Layout,
  pub readonly plan: Plan,
  rng: Rng,

  // A seed's father is its mother's partner, unless its draw is below the selfing rate.
  pub readonly mothers: List<u32>,
  partners: List<u32>,
  selfing_draws: List<u32>,
}
  claim @mothers.size == @layout.size()
  claim @partners.size == @mothers.size and @selfing_draws.size == @mothers.size

pub fn Pairing.new(layout: Layout, plan: Plan, rng: Rng) -> Pairing {
  blank = List.filled(layout.size(), u32(0))
  Pairing { layout, plan, rng, mothers: blank, partners: blank, selfing_draws: blank }
}

// The seed for this position has both parents in one garden. That's the grower's own, or else one
// that the plan lets them have seed from this year.
pub spec fn Pairing.is_allowed(self, year: Int, seed: Int, selfing: Int) -> Bool {
  grower = @layout.garden_of(seed)
  source = @layout.garden_of(@mothers[seed])
  @layout.garden_of(@father(seed, selfing)) == source
    and (source == grower or @plan.sends(year, @layout.growers, source, grower))
}

pub spec fn Pairing.father(self, seed: Int, selfing: Int) -> Int {
  if @selfing_draws[seed] < selfing { @mothers[seed] } else { @partners[seed] }
}

pub fn Pairing.choose(edit self, year: Count) {
  tested claim @layout == old @layout and @plan == old @plan

  // At 0% every father is the partner, and at any other rate it's that or the mother.
  tested claim every seed in 0..@mothers.size { @is_allowed(year, seed, 0) }

  swap = @plan.swap_in(year)
  Layout { growers, plants } = @layout
  for grower in 0..growers {
    for seed in grower * plants..(grower + 1) * plants {
      var source = grower
      if swap is some(due) and @rng.below(share.whole) < due.chance {
        source = choose_donor(due.route, growers, grower, edit @rng)
      }

      mother = @rng.below(plants)
      @mothers[seed] = u32(source * plants + mother)
      @partners[seed] = u32(source * plants + choose_other(plants, mother, edit @rng))
      @selfing_draws[seed] = u32(@rng.below(share.whole))
    }
  }
}

pub simd fn Pairing.find_fathers(self, selfing: Share, edit fathers: [u32]) {
  require fathers.size == @mothers.size
  tested claim every seed in 0..fathers.size { fathers[seed] == @father(seed, selfing) }

  (partners, draws) = (@partners[..fathers.size], @selfing_draws[..fathers.size])
  for seed, mother in @mothers {
    fathers[seed] = if draws[seed] < u32(selfing) { mother } else { partners[seed] }
  }
}

fn choose_donor(route: Route, growers: Count, grower: Size, edit rng: Rng) -> Int {
  match route {
    :ring => if grower + 1 == growers { 0 } else { grower + 1 }
    :pool => choose_other(growers, grower, edit rng)
  }
}

// Returns a number below `count` other than `own`, unless there's no other.
inline fn choose_other(count: Count, own: Size, edit rng: Rng) -> Int {
  if count == 1 { return own }
  other = rng.below(count - 1)
  other + Int(other >= own)
}
