// What the stream and each reader of the tape have in common, for the proof of `Pairing.choose`.
part of pairing

// The tape can be read for this layout, and each home is the start of the seed's own garden.
spec fn has_homes(layout: Layout, homes: [u32]) -> Bool {
  layout.plants > 1
    and homes.size == layout.size() + batch
    and every seed in 0..layout.size() { homes[seed] == layout.garden_of(seed) * layout.plants }
}

// Only the parents and the source may differ.
spec fn Pairing.is_set_up_as(self, before: Pairing) -> Bool {
  @layout == before.layout and @plan == before.plan and @homes == before.homes
}

// The route by which seed can come in under this swap, if any can.
spec fn open_route(swap: Swap?) -> Route? {
  if swap is some(due) and due.chance > 0 { due.route } else { none }
}

// A reserve reaches the same gardens as a pool does: the seed's own, and all of the others.
spec fn any_garden() -> Route? { Route.pool }

spec fn Pairing.differs_only_if_drawn(self, before: Pairing) -> Bool {
  @layout == before.layout and every seed in 0..@layout.size() {
    @is_drawn(seed)
      or (@mothers[seed] == before.mothers[seed] and @partners[seed] == before.partners[seed])
  }
}

// The mother and her partner grow in one garden, which is the seed's own or one on this route. They
// aren't the same plant, unless it's the only one there.
spec fn is_match(layout: Layout, route: Route?, seed: Int, mother: Int, partner: Int) -> Bool {
  opaque
  garden = layout.garden_of(mother)
  layout.garden_of(partner) == garden
    and (partner != mother or layout.plants == 1)
    and is_supplier(layout, route, garden, layout.garden_of(seed))
}

spec fn is_supplier(layout: Layout, route: Route?, garden: Int, grower: Int) -> Bool {
  0 <= garden < layout.growers and match route {
    none => garden == grower
    some(:ring) => garden == grower
      or garden == if grower + 1 == layout.growers { 0 } else { grower + 1 }
    some(:pool) => true
  }
}

// This many seeds have been given parents that match.
spec fn Pairing.has_matched(self, route: Route?, seeds: Int) -> Bool {
  seeds <= @layout.size() and every seed in 0..seeds {
    is_match(@layout, route, seed, @mothers[seed], @partners[seed])
  }
}

// Both are among the plants that start at `first`.
spec fn is_couple(layout: Layout, first: Int, mother: Int, partner: Int) -> Bool {
  first <= mother < first + layout.plants
    and first <= partner < first + layout.plants
    and (partner != mother or layout.plants == 1)
}
