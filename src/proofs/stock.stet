// The stages of sowing and growing, and what follows from a year's breeding.
part of stock

spec fn Stock.is_for<width>(self, practice: Practice, pairings: [Pairing]) -> Bool {
  @practice == practice and @pairing < pairings.size and pairings[@pairing].plan == practice.plan
}

// Column `k` has the children of the plants that were there, and nothing else has changed.
spec fn Stock.has_bred<width>(
  self,
  before: Stock<width>,
  k: Int,
  pairing: Pairing,
  masks: [u64],
) -> Bool {
  @practice == before.practice
    and @pairing == before.pairing
    and @stored == before.stored
    and @columns.size == before.columns.size
    and 0 <= k < @columns.size
    and @columns[k].size == before.columns[k].size
    and (every c in 0..@columns.size { c == k or @columns[c] == before.columns[c] })
    and are_children<width>(
      @columns[k],
      before.columns[k],
      before.stored_column(k),
      pairing,
      before.practice.selfing,
      masks,
    )
}

spec fn are_children<width>(
  seeds: [u64],
  growing: [u64],
  stored: [u64],
  pairing: Pairing,
  selfing: Share,
  masks: [u64],
) -> Bool {
  opaque
  every i in 0..pairing.layout.size() {
    parents = if pairing.is_drawn(i) { stored } else { growing }
    (mother, father) = (pairing.mothers[i], pairing.father(i, selfing))
    is_child<width>(seeds, i, parents, mother, father)
      and is_spliced<width>(seeds, i, parents, mother, father, masks)
  }
}

proof fn proper_parents_bring_nothing_new<width>(
  stock: Stock<width>,
  before: Stock<width>,
  pairing: Pairing,
  year: Int,
) {
  require stock.has_proper_parents(before, pairing, year)
  claim stock.has_nothing_new(before, pairing.layout, year)
}

proof fn library_regains_nothing<width>(
  stock: Stock<width>,
  before: Stock<width>,
  layout: Layout,
  year: Int,
) {
  require stock.has_nothing_new(before, layout, year)
  require stock.practice == before.practice, stock.is_renewed_on_time(before, year)
  claim stock.holds_nothing_new(before, layout, year)
}

proof fn garden_regains_nothing<width>(
  stock: Stock<width>,
  before: Stock<width>,
  layout: Layout,
  year: Int,
  grower: Int,
) {
  require stock.has_nothing_new(before, layout, year), 0 <= grower < layout.growers
  claim stock.regains_only_in_refills(before, layout, year, grower)
}
