// The plain version, which counts one trait at a time.
fn plain_at_most(plants: [Pair], limit: u32) -> u64 {
  var traits = u64(0)
  for at in 0..64 {
    bit = u64(1) << at
    carriers = plants.count(plant => plant.maternal & bit != 0 or plant.paternal & bit != 0)
    if carriers <= limit { traits |= bit }
  }

  traits
}

test "it agrees with counting one trait at a time" (plants: List<Pair>, any_limit: u32) {
  tally = Tally.of(plants)
  expect tally.at_most(any_limit) == plain_at_most(plants, any_limit)
  for limit in 0..=plants.size {
    expect tally.at_most(u32(limit)) == plain_at_most(plants, u32(limit))
  }
}

test "a plant with two copies is one carrier" {
  expect Tally.of([Pair { maternal: 1, paternal: 1 }]).at_most(1) == u64.max_value()
}

test "counts carry into the high slices" {
  size = each(0, 255, 256, 257, 65_535, 65_536, 65_539)
  tally = Tally.of(List.filled(size, Pair { maternal: 1, paternal: 1 << 63 }))
  expect tally.at_most(u32(size)) == u64.max_value()
  if size > 0 { expect ~tally.at_most(u32(size - 1)) == 1 | (1 << 63) }
}
