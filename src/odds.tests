import random

fn samples(chances: [Share], count: Size) -> List<u64> {
  var rng = random.new(1), words = List.filled(count, u64(0))
  var dice = Dice(edit rng)
  Odds(chances).fill(edit dice, edit words)
  words
}

// True if the words that have all of these bits are within five standard deviations of the chance.
fn has_rate(words: [u64], bits: u64, chance: F64) -> Bool {
  expected = chance * F64(words.size)
  found = F64(words.count(word => word & bits == bits))
  (found - expected).abs() <= 5.0 * (expected * (1.0 - chance)).sqrt()
}

test "0% never happens, 100% always does, and unused bits stay 0" {
  expect samples([0, share.whole, 0, share.whole], 101).all(word => word == 0b1010)
}

test "each bit comes up at its own rate" {
  chances = List.filled_by(64, at => Share(1000 + at * at * 250))
  words = samples(chances, 20_000)
  for at, chance in chances { expect has_rate(words, u64(1) << at, F64(chance) / 1e6) }
}

test "bits are independent, within a word and between words" {
  words = samples([300_000, 300_000, 500_000], 20_000)
  expect has_rate(words, 0b011, 0.09) and has_rate(words, 0b110, 0.15)

  distance = each(1, 4, 8, 16)
  both = List.filled_by(words.size - distance, i => words[i] & words[i + distance])
  expect has_rate(both, 0b100, 0.25)
}

test "a chance that's too small for the usual places still comes up at its rate" {
  // This is below 2^-12. The mean is 256, with a standard deviation of 16.
  ones = samples(List.filled(64, Share(200)), 20_000).sum(word => word.count_ones())
  expect 176 <= ones <= 336
}

test "the words after the last whole row are filled too" {
  expect samples(List.filled(64, Share(500_000)), each(1, 7, 9)).all(word => word != 0)
}
