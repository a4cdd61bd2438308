test "a mask changes strings at each crossover" {
  expect crossover_mask(0, 0) == 0
  expect crossover_mask(0b0010_0100, 0) == 0b0001_1100
  expect crossover_mask(1, 0) == u64.max_value()
}

test "a mask carries on from the word before" {
  expect crossover_mask(0b1000, 1 << 63) == 0b0111
  expect crossover_mask(0, (1 << 63) - 1) == 0
}
