// What the figures mean, one plant and one trait at a time. Only claims use this.
import ./pairing { Layout }
import ./stock { Nursery }
import ./study { Practice, Scope }
import ./tally { is_carrier }

// The plants of one stock in one year, and how they were grown.
pub spec data Crop {
  layout: Layout,
  practice: Practice,
  year: Int,
  traits: Int,
  width: Int,
  columns: List<List<u64>>,
}

// The plants that this stock has now.
pub spec fn Crop.of<width>(nursery: Nursery<width>, stock: Int, traits: Int) -> Crop {
  require 0 <= stock < nursery.stocks.size

  Crop {
    layout: nursery.layout,
    practice: nursery.stocks[stock].practice,
    year: nursery.year,
    traits,
    width,
    columns: nursery.stocks[stock].columns,
  }
}

// The plant has a copy of the trait at this position.
pub spec fn Crop.carries(self, plant: Int, position: Int) -> Bool {
  opaque
  word = position / 64
  @width > 0
    and @columns.get(word / @width) is some(column)
    and is_carrier(column, @width, plant, word % @width, position % 64)
}

// How many of the `size` plants that start at `first` carry the trait.
pub spec fn Crop.carriers(self, first: Int, size: Int, position: Int) -> Int {
  opaque
  range_list(0, size).count(i => @carries(first + i, position))
}

// A scope judges each grower's garden by itself, or all of them as one garden.
pub spec fn Crop.gardens(self, scope: Scope) -> Int {
  if scope is :grower { @layout.growers } else { 1 }
}

pub spec fn Crop.garden_size(self, scope: Scope) -> Int {
  if scope is :grower { @layout.plants } else { @layout.growers * @layout.plants }
}

// How many of the first `traits` traits have from `low` to `high` carriers among those plants.
pub spec fn Crop.traits_with(self, first: Int, size: Int, traits: Int, low: Int, high: Int) -> Int {
  opaque
  range_list(0, traits).count(position => low <= @carriers(first, size, position) <= high)
}

// How many of the first `traits` traits no plant in the garden carries.
pub spec fn Crop.lost_in(self, scope: Scope, garden: Int, traits: Int) -> Int {
  @traits_with(garden * @garden_size(scope), @garden_size(scope), traits, 0, 0)
}

// How many of them are there, but in no more than `limit` plants.
pub spec fn Crop.at_risk_in(self, scope: Scope, garden: Int, traits: Int, limit: Int) -> Int {
  @traits_with(garden * @garden_size(scope), @garden_size(scope), traits, 1, limit)
}

// These two are summed over the scope's gardens.
pub spec fn Crop.lost(self, scope: Scope) -> Int {
  range_list(0, @gardens(scope)).sum(garden => @lost_in(scope, garden, @traits))
}

pub spec fn Crop.at_risk(self, scope: Scope, limit: Int) -> Int {
  range_list(0, @gardens(scope)).sum(garden => @at_risk_in(scope, garden, @traits, limit))
}
