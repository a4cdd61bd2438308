// The numbers that bit-sliced counters stand for.
part of tally

spec fn bit(word: u64, at: Int) -> Int {
  if has(word, at) { 1 } else { 0 }
}

// What a trait's bit is worth in the slice at this place.
spec fn worth(word: u64, at: Int, place: Int) -> Int {
  if place >= 0 and has(word, at) { 1 << place } else { 0 }
}

// The part of a trait's count that's in the slices from `low` up to `high`.
spec fn count_in<width>(slices: Slices<width>, low: Int, high: Int, word: Int, at: Int) -> Int {
  decreases high
  claim result >= 0

  if high <= max(low, 0) or high > count_bits or not (0 <= word < width) { return 0 }
  count_in<width>(slices, low, high - 1, word, at) + worth(slices[high - 1][word], at, high - 1)
}

proof fn zeros_count_nothing<width>(slices: Slices<width>, high: Int) {
  require every k in 0..count_bits {
    every w in 0..width { slices[k][w] == 0 }
  }

  claim every w in 0..width {
    every at in 0..64 { count_in<width>(slices, 2, high, w, at) == 0 }
  }
}

proof fn same_slices_count_alike<width>(a: Slices<width>, b: Slices<width>, low: Int, high: Int) {
  require 0 <= low <= high <= count_bits, every k in low..high { a[k] == b[k] }
  claim every w in 0..width {
    every at in 0..64 {
      count_in<width>(a, low, high, w, at) == count_in<width>(b, low, high, w, at)
    }
  }
}

proof fn lowest_two_add_on<width>(slices: Slices<width>, high: Int) {
  require 2 <= high <= count_bits
  claim every w in 0..width {
    every at in 0..64 {
      count_in<width>(slices, 0, high, w, at)
        == bit(slices[0][w], at)
          + 2 * bit(slices[1][w], at)
          + count_in<width>(slices, 2, high, w, at)
    }
  }
}

spec fn low_part(limit: u32, bits: Int) -> Int {
  opaque

  require bits >= 0

  Int(limit) % (1 << bits)
}

proof fn next_bit_of(limit: u32, k: Int) {
  require 0 <= k < count_bits
  claim 0 <= low_part(limit, k) < 1 << k and 1 << (k + 1) == 2 * (1 << k)
  claim low_part(limit, k + 1)
    == low_part(limit, k) + if (limit >> k) & 1 == 1 { 1 << k } else { 0 }
}

proof fn whole_of(limit: u32, bits: Int) {
  require bits >= 0, limit < 1 << bits
  claim low_part(limit, bits) == limit
}

spec fn one_if(is_true: Bool) -> Int {
  if is_true { 1 } else { 0 }
}

proof fn four_more(plants: [u64], width: Int, first: Int, count: Int, word: Int, at: Int) {
  require 0 <= first < count
  claim carriers(plants, width, min(first + 4, count), word, at)
    == carriers(plants, width, first, word, at)
      + one_if(is_carrier(plants, width, first, word, at))
      + one_if(first + 1 < count and is_carrier(plants, width, first + 1, word, at))
      + one_if(first + 2 < count and is_carrier(plants, width, first + 2, word, at))
      + one_if(first + 3 < count and is_carrier(plants, width, first + 3, word, at))

  // There's a step for each of the four plants.
  one_more(plants, width, first, word, at)
  one_more(plants, width, first + 1, word, at)
  one_more(plants, width, first + 2, word, at)
  one_more(plants, width, first + 3, word, at)
}

proof fn one_more(plants: [u64], width: Int, count: Int, word: Int, at: Int) {
  require 0 <= count
  claim carriers(plants, width, count + 1, word, at)
    == carriers(plants, width, count, word, at) + one_if(is_carrier(plants, width, count, word, at))
}
