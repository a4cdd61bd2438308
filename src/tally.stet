// Bit-sliced counters, which count the plants that carry each of a word's 64 traits at once.
import ./genes { Pair }

const count_bits = 32

// Bit t of slices[k] is bit k of trait t's count.
pub type Tally { slices: [u64; count_bits] }

pub fn Tally.of(plants: [Pair]) -> Tally {
  require plants.size < 1 << count_bits

  // The two lowest slices stay in registers, and take four plants at a time, so a carry only
  // ripples through the others once for every four.
  var tally = Tally { slices: [0; count_bits] }, ones = u64(0), twos = u64(0)
  grouped = plants.size.round_down(4)
  for i in 0..grouped by 4 {
    (partial, first_carry) = full_add(ones, plants[i].carried(), plants[i + 1].carried())
    (sum, second_carry) = full_add(partial, plants[i + 2].carried(), plants[i + 3].carried())
    (next_twos, fours) = full_add(twos, first_carry, second_carry)
    (ones, twos) = (sum, next_twos)
    tally.add_at(2, fours)
  }

  tally.slices[0] = ones
  tally.slices[1] = twos
  for plant in plants[grouped..] { tally.add_at(0, plant.carried()) }
  tally
}

// Returns the traits that no more than `limit` plants carry.
pub fn Tally.at_most(self, limit: u32) -> u64 {
  // A higher bit that differs from the limit's overrules the lower ones.
  var within = u64.max_value()
  for k, slice in @slices {
    within = if (limit >> k) & 1 == 1 { within | ~slice } else { within & ~slice }
  }

  within
}

// Adds 2 to the power of `place` to the count of each of these traits.
inline fn Tally.add_at(edit self, place: Size, traits: u64) {
  var carry = traits, k = place
  while carry != 0 {
    (@slices[k], carry) = (@slices[k] ^ carry, @slices[k] & carry)
    k += 1
  }
}

// Adds three bits at each position, and returns the sums' low bits and their carries.
inline fn full_add(a: u64, b: u64, c: u64) -> (u64, u64) { (a ^ b ^ c, (a & b) | (c & (a ^ b))) }
