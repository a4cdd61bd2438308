// Bit-sliced counters, which count the plants that carry each of a column's traits at once.
import ./column { pair_at }
import ./genes { carries, has }

const count_bits = 32

// A bit for each of a column's traits.
type Traits<width> = [u64; width]

pub data Tally<width> {
  // The traits that no plant carries.
  lost: Traits<width>,

  // Those that no more than the limit do, including the lost ones.
  scarce: Traits<width>,
}

// Counts these `count` plants, which are part of a column.
pub simd fn Tally.of<width>(plants: [u64], count: Size, limit: u32) -> Tally<width> {
  require plants.size == 2 * width * count
  tested claim every word in 0..width {
    every at in 0..64 {
      has(result.lost[word], at)
        == not any i in 0..count { carries(pair_at<width>(plants, i, word), at) }
    }
  }

  // Bit t of slices[k] is bit k of trait t's count. There are only as many as the limit needs, and
  // a trait whose count outgrows them is `common`. The two lowest stay in registers, and take four
  // plants at a time, so a carry only ripples through the others once for every four.
  depth = max(2, limit.bit_width())
  var slices = [[u64(0); width]; count_bits], common = [u64(0); width]
  var ones = [u64(0); width], twos = [u64(0); width]
  for first in 0..count by 4 {
    var carriers = [[u64(0); width]; 4], carry = [u64(0); width]
    for i in 0..4 {
      if first + i < count { carriers[i] = carried<width>(plants, first + i) }
    }

    for w in 0..width {
      (partial, first_carry) = full_add(ones[w], carriers[0][w], carriers[1][w])
      (sum, second_carry) = full_add(partial, carriers[2][w], carriers[3][w])
      ones[w] = sum
      (twos[w], carry[w]) = full_add(twos[w], first_carry, second_carry)
    }

    for k in 2..depth {
      var slice = slices[k]
      for w in 0..width {
        (slice[w], carry[w]) = (slice[w] ^ carry[w], slice[w] & carry[w])
      }

      slices[k] = slice
    }

    for w in 0..width { common[w] |= carry[w] }
  }

  (slices[0], slices[1]) = (ones, twos)

  // A higher bit that differs from the limit's overrules the lower ones.
  var lost = [u64.max_value(); width], scarce = [u64.max_value(); width]
  for k in 0..depth {
    for w in 0..width {
      lost[w] &= ~slices[k][w]
      scarce[w] = if (limit >> k) & 1 == 1 {
        scarce[w] | ~slices[k][w]
      } else {
        scarce[w] & ~slices[k][w]
      }
    }
  }

  for w in 0..width {
    (lost[w], scarce[w]) = (lost[w] & ~common[w], scarce[w] & ~common[w])
  }

  Tally { lost, scarce }
}

inline fn carried<width>(plants: [u64], plant: Size) -> Traits<width> {
  var traits = [u64(0); width]
  for word in 0..width { traits[word] = pair_at<width>(plants, plant, word).carried() }
  traits
}

// Adds three bits at each position, and returns the sums' low bits and their carries.
inline fn full_add(a: u64, b: u64, c: u64) -> (u64, u64) { (a ^ b ^ c, (a & b) | (c & (a ^ b))) }
