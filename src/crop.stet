// What the figures mean, one plant and one trait at a time. Only claims use this.
import ./pairing { Layout }
import ./stock { Nursery }
import ./study { Practice, Scope }
import ./tally { is_carrier }

// The plants of one stock in one year, and how they were grown.
pub spec data Crop {
  layout: Layout,
  practice: Practice,
  year: Int,
  traits: Int,
  width: Int,
  columns: List<List<u64>>,

  // The columns of the plants that its reserve's seed is from.
  stored: List<List<u64>>,
}

// The plants that this stock has now.
pub spec fn Crop.of<width>(nursery: Nursery<width>, stock: Int, traits: Int) -> Crop {
  require 0 <= stock < nursery.stocks.size

  Crop {
    layout: nursery.layout,
    practice: nursery.stocks[stock].practice,
    year: nursery.year,
    traits,
    width,
    columns: nursery.stocks[stock].columns,
    stored: nursery.stocks[stock].stored,
  }
}

// The plant has a copy of the trait at this position.
pub spec fn Crop.carries(self, plant: Int, position: Int) -> Bool {
  opaque
  word = position / 64
  @width > 0
    and @columns.get(word / @width) is some(column)
    and is_carrier(column, @width, plant, word % @width, position % 64)
}

// How many of the `size` plants that start at `first` carry the trait.
pub spec fn Crop.carriers(self, first: Int, size: Int, position: Int) -> Int {
  opaque

  claim result >= 0

  range_list(0, size).count(i => @carries(first + i, position))
}

// A scope judges each grower's garden by itself, or all of them as one garden.
pub spec fn Crop.gardens(self, scope: Scope) -> Int {
  if scope is :grower { @layout.growers } else { 1 }
}

pub spec fn Crop.garden_size(self, scope: Scope) -> Int {
  if scope is :grower { @layout.plants } else { @layout.growers * @layout.plants }
}

// The same plants, with no stored seed.
pub spec fn Crop.growing(self) -> Crop {
  claim every position in 0..@traits { not result.has_in_reserve(position) }

  Crop { ..self, stored: [] }
}

pub spec fn Crop.reserve_parents(self) -> Crop { Crop { ..self, columns: @stored } }

// There's a reserve that could be sown next year, and one of its parents carries the trait.
pub spec fn Crop.has_in_reserve(self, position: Int) -> Bool {
  @practice.plan.has_live_reserve(@year + 1)
    and @reserve_parents().carriers(0, @layout.growers * @layout.plants, position) > 0
}

pub spec type Fate = lost | at_risk(limit: Int)

// A garden keeps what its plants carry, and the library also keeps what it has in reserve. A trait
// is at risk if it's kept, but in no more than `limit` growing plants.
pub spec fn Crop.has_fate(self, scope: Scope, garden: Int, position: Int, fate: Fate) -> Bool {
  growing = @carriers(garden * @garden_size(scope), @garden_size(scope), position)
  is_kept = growing > 0 or (scope is :library and @has_in_reserve(position))
  match fate {
    :lost => not is_kept
    :at_risk(limit) => is_kept and growing <= limit
  }
}

// How many of the first `traits` traits have this fate in the garden.
pub spec fn Crop.traits_with(self, scope: Scope, garden: Int, traits: Int, fate: Fate) -> Int {
  opaque
  range_list(0, traits).count(position => @has_fate(scope, garden, position, fate))
}

pub spec fn Crop.lost_in(self, scope: Scope, garden: Int, traits: Int) -> Int {
  @traits_with(scope, garden, traits, :lost)
}

pub spec fn Crop.at_risk_in(self, scope: Scope, garden: Int, traits: Int, limit: Int) -> Int {
  @traits_with(scope, garden, traits, :at_risk(limit))
}

// None of the scope's gardens has lost the trait.
pub spec fn Crop.keeps(self, scope: Scope, position: Int) -> Bool {
  every garden in 0..@gardens(scope) { not @has_fate(scope, garden, position, :lost) }
}

// These two are summed over the scope's gardens.
pub spec fn Crop.lost(self, scope: Scope) -> Int {
  range_list(0, @gardens(scope)).sum(garden => @lost_in(scope, garden, @traits))
}

pub spec fn Crop.at_risk(self, scope: Scope, limit: Int) -> Int {
  range_list(0, @gardens(scope)).sum(garden => @at_risk_in(scope, garden, @traits, limit))
}
