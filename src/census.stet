// Counts the traits that the gardens have lost.
part proofs/census

import ./crop { Crop, Fate }
import ./genes { has, word_bits }
import ./genome { trait_bits }
import ./plan { Count }
import ./stock { Nursery }
import ./study { Scope }
import ./tally { Tally, carriers, is_carrier }

// The first is summed over the gardens.
pub data Losses { by_growers: Int = 0, by_library: Int = 0 }

// For each column, calls `on_lost` with its index and the traits that each grower has lost, and
// then with those that the library has.
pub fn Losses.of<width>(
  nursery: Nursery<width>,
  stock: Size,
  traits: Size,
  on_lost: fn(Scope, Size, [u64; width]),
) -> Losses {
  require stock < nursery.stocks.size
  require nursery.stocks[stock].columns.size == traits.ceil_div(word_bits * width)
  spec crop = Crop.of(nursery, stock, traits)
  claim result.by_growers == crop.lost(:grower) and result.by_library == crop.lost(:library)

  layout = nursery.layout
  var losses = Losses {}
  for k, plants in nursery.stocks[stock].columns {
    spec done = min(traits, 64 * width * k)

    invariant losses.by_growers == lost_by_first(crop, layout.growers, done)
    invariant losses.by_library == crop.lost_in(:library, 0, done)

    spec next = min(traits, 64 * width * (k + 1))
    spec before = losses.by_growers
    var everywhere = trait_bits<width>(k, traits)
    for garden in 0..layout.growers {
      invariant losses.by_growers
        == before + lost_by_first(crop, garden, next) - lost_by_first(crop, garden, done)
      invariant marks<width>(everywhere, k, crop, 0, garden * layout.plants, 0, 0)

      lost = tally_garden<width>(
        plants,
        garden * layout.plants,
        layout.plants,
        0,
        k,
        traits,
        proof_only(crop),
      ).lost
      proof count_marks<width>(lost, k, crop, :grower, garden, :lost)
      losses.by_growers += count_traits<width>(lost)
      on_lost(:grower, k, lost)
      proof carriers_add_up(crop, garden * layout.plants, layout.plants)
      everywhere = in_both<width>(everywhere, lost)
    }

    gone = except<width>(everywhere, in_reserve(nursery, stock, k, traits))
    proof count_marks<width>(gone, k, crop, :library, 0, :lost)
    losses.by_library += count_traits<width>(gone)
    on_lost(:library, k, gone)
  }

  losses
}

// Where a census looks for each trait. The library's gardens count as one.
pub table Holdings    | scope: Scope {
  each_garden         | :grower
  all_gardens         | :library
  gardens_and_reserve | :library
}

// Returns all that the scope has. Stored seed is the library's, and no grower's.
pub table Holdings.of(scope: Scope) -> Holdings {
  :grower  => :each_garden
  :library => :gardens_and_reserve
}

pub spec fn Holdings.part_of(self, crop: Crop) -> Crop {
  if self is :all_gardens { crop.growing() } else { crop }
}

// What a census looks for.
pub data Checklist {
  traits: Size,

  // A trait is at risk if it's kept, but in no more than this many growing plants.
  at_risk: Count,

  // These words have a 1 for each trait that must be kept.
  named: List<u64>,
}

// The state of some holdings: either each garden by itself, or all of them as one.
pub data Census {
  // This is summed over the gardens.
  at_risk: Int = 0,

  // The most traits that any one garden has lost.
  worst: Int = 0,

  // No garden has lost a trait that must be kept.
  keeps_named: Bool = true,
}

pub fn Census.of<width>(
  nursery: Nursery<width>,
  stock: Size,
  holdings: Holdings,
  checklist: Checklist,
) -> Census {
  require stock < nursery.stocks.size
  require nursery.stocks[stock].columns.size == checklist.traits.ceil_div(word_bits * width)
  require checklist.named.size == checklist.traits.ceil_div(word_bits)
  spec crop = holdings.part_of(Crop.of(nursery, stock, checklist.traits))
  spec scope = holdings.scope
  claim result.at_risk == crop.at_risk(scope, checklist.at_risk)
  claim every garden in 0..crop.gardens(scope) {
    crop.lost_in(scope, garden, crop.traits) <= result.worst
  }

  claim any garden in 0..crop.gardens(scope) {
    crop.lost_in(scope, garden, crop.traits) == result.worst
  }

  claim result.keeps_named == every position in 0..crop.traits {
    if has(checklist.named[position / 64], position % 64) { crop.keeps(scope, position) }
  }

  Checklist { traits, at_risk, named } = checklist
  (gardens, garden_size) = match holdings.scope {
    :grower => (Size(nursery.layout.growers), Size(nursery.layout.plants))
    :library => (Size(1), nursery.layout.size())
  }

  var census = Census {}
  for garden in 0..gardens {
    invariant census.at_risk
      == range_list(0, garden).sum(g => crop.at_risk_in(scope, g, traits, at_risk))
    invariant if garden == 0 {
      census.worst == 0
    } else {
      any g in 0..garden { crop.lost_in(scope, g, traits) == census.worst }
    }

    invariant census.keeps_named
      == every g in 0..garden { keeps_named_in(crop, scope, g, named, traits) }

    spec others_keep = census.keeps_named
    var lost_here = 0, at_risk_here = 0
    for k, plants in nursery.stocks[stock].columns {
      spec done = min(traits, 64 * width * k)

      invariant lost_here == crop.lost_in(scope, garden, done)
      invariant at_risk_here == crop.at_risk_in(scope, garden, done, at_risk)
      invariant census.keeps_named
        == (others_keep and keeps_named_in(crop, scope, garden, named, done))

      var found = tally_garden<width>(
        plants,
        garden * garden_size,
        garden_size,
        u32(at_risk),
        k,
        traits,
        proof_only(crop),
      )
      if holdings is :gardens_and_reserve {
        found = found.with_reserve(in_reserve(nursery, stock, k, traits))
      }

      proof count_marks<width>(found.lost, k, crop, scope, garden, :lost)
      proof count_marks<width>(found.at_risk, k, crop, scope, garden, :at_risk(at_risk))
      lost_here += count_traits<width>(found.lost)
      at_risk_here += count_traits<width>(found.at_risk)
      for word in 0..min(width, traits.ceil_div(word_bits) - k * width) {
        spec checked = min(traits, 64 * (width * k + word))

        invariant census.keeps_named
          == (others_keep and keeps_named_in(crop, scope, garden, named, checked))

        proof keeps_named_word(found.lost[word], k * width + word, named, crop, scope, garden)
        if found.lost[word] & named[k * width + word] != 0 { census.keeps_named = false }
      }
    }

    census.at_risk += at_risk_here
    census.worst = max(census.worst, lost_here)
  }

  census
}

// One garden's traits in one column. A bit that stands for no trait is 0.
data Found<width> { lost: [u64; width], at_risk: [u64; width] }

// A trait that's only in reserve isn't lost, but it's at risk.
inline fn Found.with_reserve<width>(self, reserve: [u64; width]) -> Found<width> {
  Found {
    lost: except<width>(@lost, reserve),
    at_risk: in_either<width>(@at_risk, in_both<width>(@lost, reserve)),
  }
}

// Returns the traits of column `k` that the stock has in a reserve which could be sown next year.
inline fn in_reserve<width>(
  nursery: Nursery<width>,
  stock: Size,
  k: Size,
  traits: Size,
) -> [u64; width] {
  require stock < nursery.stocks.size
  spec crop = Crop.of(nursery, stock, traits)
  claim every word in 0..width {
    every at in 0..64 {
      position = 64 * (width * k + word) + at
      has(result[word], at) == (position < traits and crop.has_in_reserve(position))
    }
  }

  reserve = nursery.stocks[stock].practice.plan.reserve else return [0; width]
  if not reserve.can_be_sown_in(nursery.year + 1) { return [0; width] }

  parents = nursery.stocks[stock].stored[k]
  found = tally_garden<width>(
    parents,
    0,
    nursery.layout.size(),
    0,
    k,
    traits,
    proof_only(crop.reserve_parents()),
  )
  except<width>(trait_bits<width>(k, traits), found.lost)
}

// Tallies the `size` plants that start at `first`, in the crop's column `k`.
inline fn tally_garden<width>(
  plants: [u64],
  first: Size,
  size: Size,
  limit: u32,
  k: Size,
  traits: Size,
  crop: ProofOnly<Crop>,
) -> Found<width> {
  proved require crop.width == width,
    crop.traits == traits,
    k < crop.columns.size,
    crop.columns[k] == plants
  claim marks<width>(result.lost, k, crop, first, size, 0, 0)
  claim marks<width>(result.at_risk, k, crop, first, size, 1, limit)

  garden = plants[2 * width * first..][..2 * width * size]
  tally = Tally.of<width>(garden, size, limit)
  prove every word in 0..width {
    every at in 0..64 {
      carriers(garden, width, size, word, at)
        == crop.carriers(first, size, 64 * (width * k + word) + at)
    }
  } by {
    same_carriers<width>(crop, k, garden, first, size, word, at)
  }

  bits = trait_bits<width>(k, traits)
  Found {
    lost: in_both<width>(bits, tally.lost),
    at_risk: in_both<width>(bits, except<width>(tally.scarce, tally.lost)),
  }
}

inline fn in_both<width>(a: [u64; width], b: [u64; width]) -> [u64; width] {
  claim every word in 0..width {
    every at in 0..64 {
      has(result[word], at) == (has(a[word], at) and has(b[word], at))
    }
  }

  var both = a
  for word in 0..width { both[word] &= b[word] }
  both
}

inline fn in_either<width>(a: [u64; width], b: [u64; width]) -> [u64; width] {
  claim every word in 0..width {
    every at in 0..64 {
      has(result[word], at) == (has(a[word], at) or has(b[word], at))
    }
  }

  var either = a
  for word in 0..width { either[word] |= b[word] }
  either
}

inline fn except<width>(a: [u64; width], b: [u64; width]) -> [u64; width] {
  claim every word in 0..width {
    every at in 0..64 {
      has(result[word], at) == (has(a[word], at) and not has(b[word], at))
    }
  }

  var rest = a
  for word in 0..width { rest[word] &= ~b[word] }
  rest
}

inline fn count_traits<width>(words: [u64; width]) -> Int {
  claim result == ones_in<width>(words, width)

  var count = 0
  for word in 0..width { count += words[word].count_ones() }
  count
}
