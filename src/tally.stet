// Bit-sliced counters, which count the plants that carry each of a column's traits at once.
part proofs/tally

import ./column { pair_at, pair_in }
import ./genes { carries, has }

const count_bits = 32

// A bit for each of a column's traits.
type Traits<width> = [u64; width]

// Bit t of slices[k] is bit k of trait t's count.
type Slices<width> = [Traits<width>; count_bits]

pub data Tally<width> {
  // The traits that no plant carries.
  lost: Traits<width>,

  // Those that no more than the limit do, including the lost ones.
  scarce: Traits<width>,
}

// Whether a plant has a copy of the trait at this bit of this word, in a column of this width.
pub spec fn is_carrier(column: [u64], width: Int, plant: Int, word: Int, at: Int) -> Bool {
  carries(pair_in(column, width, plant, word), at)
}

// How many of the column's first `count` plants do.
pub spec fn carriers(column: [u64], width: Int, count: Int, word: Int, at: Int) -> Int {
  range_list(0, count).count(plant => is_carrier(column, width, plant, word, at))
}

// Counts these `count` plants, which are part of a column.
pub simd fn Tally.of<width>(plants: [u64], count: Size, limit: u32) -> Tally<width> {
  require plants.size == 2 * width * count
  claim every word in 0..width {
    every at in 0..64 {
      has(result.lost[word], at) == not any i in 0..count { is_carrier(plants, width, i, word, at) }
    }
  }

  claim every word in 0..width {
    every at in 0..64 {
      found = carriers(plants, width, count, word, at)
      has(result.lost[word], at) == (found == 0)
        and has(result.scarce[word], at) == (found <= limit)
    }
  }

  // There are only as many slices as the limit needs, and a trait whose count outgrows them is
  // `common`. The two lowest stay in registers, and take four plants at a time, so a carry only
  // ripples through the others once for every four.
  depth = max(2, limit.bit_width())
  prove limit < 1 << depth
  var slices = [[u64(0); width]; count_bits], common = [u64(0); width]
  var ones = [u64(0); width], twos = [u64(0); width]
  proof zeros_count_nothing<width>(slices, depth)
  var first: Size = 0
  while first < count {
    invariant every w in 0..width {
      every at in 0..64 {
        found = carriers(plants, width, min(first, count), w, at)
        if has(common[w], at) {
          found >= 1 << depth
        } else {
          found
            == bit(ones[w], at) + 2 * bit(twos[w], at) + count_in<width>(slices, 2, depth, w, at)
        }
      }
    }

    var four = [[u64(0); width]; 4]
    for i in 0..4 {
      if first + i < count { four[i] = carried<width>(plants, first + i) }
    }

    prove every w in 0..width {
      every at in 0..64 {
        carriers(plants, width, min(first + 4, count), w, at)
          == carriers(plants, width, first, w, at)
            + bit(four[0][w], at)
            + bit(four[1][w], at)
            + bit(four[2][w], at)
            + bit(four[3][w], at)
      }
    } by {
      four_more(plants, width, first, count, w, at)
    }

    fours = add_four<width>(four, edit ones, edit twos)
    overflow = ripple<width>(fours, depth, edit slices)
    for w in 0..width { common[w] |= overflow[w] }
    first += 4
  }

  spec upper = slices
  (slices[0], slices[1]) = (ones, twos)
  proof same_slices_count_alike<width>(upper, slices, 2, depth)
  proof lowest_two_add_on<width>(slices, depth)
  Tally {
    lost: at_most<width>(0, slices, depth, common),
    scarce: at_most<width>(limit, slices, depth, common),
  }
}

inline fn carried<width>(plants: [u64], plant: Size) -> Traits<width> {
  claim every w in 0..width {
    every at in 0..64 {
      has(result[w], at) == is_carrier(plants, width, plant, w, at)
    }
  }

  var traits = [u64(0); width]
  for word in 0..width { traits[word] = pair_at<width>(plants, plant, word).carried() }
  traits
}

// Adds four plants to the two lowest slices, and returns the carries.
inline fn add_four<width>(
  four: [Traits<width>; 4],
  edit ones: Traits<width>,
  edit twos: Traits<width>,
) -> Traits<width> {
  claim every w in 0..width {
    every at in 0..64 {
      bit(ones[w], at) + 2 * bit(twos[w], at) + 4 * bit(result[w], at)
        == bit((old ones)[w], at)
          + 2 * bit((old twos)[w], at)
          + bit(four[0][w], at)
          + bit(four[1][w], at)
          + bit(four[2][w], at)
          + bit(four[3][w], at)
    }
  }

  var carry = [u64(0); width]
  for w in 0..width {
    (partial, first_carry) = full_add(ones[w], four[0][w], four[1][w])
    (sum, second_carry) = full_add(partial, four[2][w], four[3][w])
    ones[w] = sum
    (twos[w], carry[w]) = full_add(twos[w], first_carry, second_carry)
  }

  carry
}

// Adds three bits at each position, and returns the sums' low bits and their carries.
inline fn full_add(a: u64, b: u64, c: u64) -> (u64, u64) {
  claim every at in 0..64 {
    bit(result.0, at) + 2 * bit(result.1, at) == bit(a, at) + bit(b, at) + bit(c, at)
  } by bits

  (a ^ b ^ c, (a & b) | (c & (a ^ b)))
}

// Adds 4 to the count of each of these traits, and returns those whose counts outgrew the slices.
inline fn ripple<width>(
  fours: Traits<width>,
  depth: Size,
  edit slices: Slices<width>,
) -> Traits<width> {
  proved require 2 <= depth <= count_bits
  claim every w in 0..width {
    every at in 0..64 {
      count_in<width>(slices, 2, depth, w, at) + worth(result[w], at, depth)
        == count_in<width>(old slices, 2, depth, w, at) + 4 * bit(fours[w], at)
    }
  }

  var carry = fours
  for k in 2..depth {
    invariant every w in 0..width {
      every at in 0..64 {
        count_in<width>(slices, 2, k, w, at) + worth(carry[w], at, k)
          == count_in<width>(old slices, 2, k, w, at) + 4 * bit(fours[w], at)
      }
    }

    spec (before, carried_in) = (slices, carry)
    var slice = slices[k]
    for w in 0..width { (slice[w], carry[w]) = full_add(slice[w], carry[w], 0) }

    slices[k] = slice
    prove every w in 0..width {
      every at in 0..64 {
        worth(slices[k][w], at, k) + worth(carry[w], at, k + 1)
          == worth(before[k][w], at, k) + worth(carried_in[w], at, k)
      }
    }
  }

  carry
}

// Returns the traits that aren't common, and whose counts are no more than the limit.
inline fn at_most<width>(
  limit: u32,
  slices: Slices<width>,
  depth: Size,
  common: Traits<width>,
) -> Traits<width> {
  proved require depth <= count_bits, limit < 1 << depth
  claim every w in 0..width {
    every at in 0..64 {
      has(result[w], at)
        == (not has(common[w], at) and count_in<width>(slices, 0, depth, w, at) <= limit)
    }
  }

  // A higher bit that differs from the limit's overrules the lower ones.
  var within = [u64.max_value(); width]
  for k in 0..depth {
    invariant every w in 0..width {
      every at in 0..64 {
        count_in<width>(slices, 0, k, w, at) < 1 << k
          and has(within[w], at) == (count_in<width>(slices, 0, k, w, at) <= low_part(limit, k))
      }
    }

    proof next_bit_of(limit, k)
    for w in 0..width {
      within[w] = compare_bit(within[w], slices[k][w], (limit >> k) & 1 == 1)
    }
  }

  proof whole_of(limit, depth)
  for w in 0..width { within[w] = compare_bit(within[w], common[w], false) }
  within
}

// `within` has the traits whose lower bits are within the limit's. This takes in the next bit.
inline fn compare_bit(within: u64, slice: u64, limit_has_bit: Bool) -> u64 {
  claim every at in 0..64 {
    has(result, at) == if has(slice, at) == limit_has_bit { has(within, at) } else { limit_has_bit }
  } by bits

  if limit_has_bit { within | ~slice } else { within & ~slice }
}
