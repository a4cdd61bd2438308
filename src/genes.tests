test "a mask changes strings at each crossover" {
  expect crossover_mask(0, 0) == 0
  expect crossover_mask(0b0010_0100, 0) == 0b0001_1100
  expect crossover_mask(1, 0) == u64.max_value()
}

test "a mask carries on from the word before" {
  expect crossover_mask(0b1000, 1 << 63) == 0b0111
  expect crossover_mask(0, (1 << 63) - 1) == 0
}

test "the egg is spliced from the mother, and the pollen from the father" {
  parents = [Pair { maternal: 0x11, paternal: 0x22 }, Pair { maternal: 0x44, paternal: 0x88 }]
  var seeds = [Pair { maternal: 0, paternal: 0 }; 2]
  breed(parents, [1, 0], [0, 0], [0x0f, 0x00], [0xf0, 0xff], edit seeds)
  expect seeds == [Pair { maternal: 0x48, paternal: 0x21 }, Pair { maternal: 0x11, paternal: 0x22 }]
}
