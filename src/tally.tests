import ./genes { Pair }

// The plain version, which counts one trait at a time.
fn plain_at_most(plants: [Pair], limit: u32) -> u64 {
  var traits = u64(0)
  for at in 0..64 {
    bit = u64(1) << at
    carriers = plants.count(plant => plant.maternal & bit != 0 or plant.paternal & bit != 0)
    if carriers <= limit { traits |= bit }
  }

  traits
}

fn narrow_tally(plants: [Pair], limit: u32) -> Tally<1> {
  words = List.filled_by(2 * plants.size, i => {
    if i % 2 == 0 { plants[i / 2].maternal } else { plants[i / 2].paternal }
  })

  Tally.of<1>(words, plants.size, limit)
}

test "it agrees with counting one trait at a time" (plants: List<Pair>, any_limit: u32) {
  for limit in List.filled_by(plants.size + 1, i => u32(i)) + [any_limit] {
    expect narrow_tally(plants, limit)
      == Tally { lost: [plain_at_most(plants, 0)], scarce: [plain_at_most(plants, limit)] }
  }
}

test "each word of a wide column is counted by itself" (plants: List<[u64; 8]>, limit: u8) {
  words = List.filled_by(8 * plants.size, i => plants[i / 8][i % 8])
  tally = Tally.of<4>(words, plants.size, limit % 10)
  for word in 0..4 {
    pairs = plants.map(plant => Pair { maternal: plant[word], paternal: plant[4 + word] })
    expect tally.lost[word] == plain_at_most(pairs, 0)
    expect tally.scarce[word] == plain_at_most(pairs, limit % 10)
  }
}

test "a plant with two copies is one carrier" {
  expect narrow_tally([Pair { maternal: 1, paternal: 1 }], 1).scarce == [u64.max_value()]
}

test "counts carry into the high slices" {
  size = each(0, 255, 256, 257, 65_535, 65_536, 65_539)
  plants = List.filled(size, Pair { maternal: 1, paternal: 1 << 63 })
  expect narrow_tally(plants, u32(size)).scarce == [u64.max_value()]
  if size > 0 {
    others = ~(u64(1) | (1 << 63))
    expect narrow_tally(plants, u32(each(0, size - 1)))
      == Tally { lost: [others], scarce: [others] }
  }
}
