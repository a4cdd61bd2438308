// Bit-sliced counters, which count the plants that carry each of a word's 64 traits at once.
import ./genes { Pair, carries, has }

const count_bits = 32

// Bit t of slices[k] is bit k of trait t's count.
pub type Tally { slices: [u64; count_bits] }

pub fn Tally.of(plants: [Pair]) -> Tally {
  require plants.size < 1 << count_bits
  claim every at in 0..64 {
    result.has_counted(at) == plants.any(plant => carries(plant, at))
  }

  // The two lowest slices stay in registers, and take four plants at a time, so a carry only
  // ripples through the others once for every four.
  var tally = Tally { slices: [0; count_bits] }, ones = u64(0), twos = u64(0)
  var i: Size = 0
  while i + 4 <= plants.size {
    invariant every at in 0..64 {
      (tally.has_counted(at) or has(ones, at) or has(twos, at))
        == plants[..i].any(plant => carries(plant, at))
    }

    invariant tally.slices[0] == 0 and tally.slices[1] == 0

    (partial, first_carry) = full_add(ones, plants[i].carried(), plants[i + 1].carried())
    (sum, second_carry) = full_add(partial, plants[i + 2].carried(), plants[i + 3].carried())
    (next_twos, fours) = full_add(twos, first_carry, second_carry)
    (ones, twos) = (sum, next_twos)
    tally.add_at(2, fours)
    i += 4
  }

  tally.slices[0] = ones
  tally.slices[1] = twos
  for last in i..plants.size {
    invariant every at in 0..64 {
      tally.has_counted(at) == plants[..last].any(plant => carries(plant, at))
    }

    tally.add_at(0, plants[last].carried())
  }

  tally
}

// Returns the traits that no more than `limit` plants carry.
pub fn Tally.at_most(self, limit: u32) -> u64 {
  claim if limit == 0 {
    every at in 0..64 { has(result, at) == not @has_counted(at) }
  }

  // A higher bit that differs from the limit's overrules the lower ones.
  var within = u64.max_value()
  for k, slice in @slices {
    invariant if limit == 0 {
      every at in 0..64 {
        has(within, at) == every low in 0..k { not has(@slices[low], at) }
      }
    }

    within = if (limit >> k) & 1 == 1 { within | ~slice } else { within & ~slice }
  }

  within
}

// Adds 2 to the power of `place` to the count of each of these traits.
inline fn Tally.add_at(edit self, place: Size, traits: u64) {
  claim every at in 0..64 {
    @has_counted(at) == ((old self).has_counted(at) or has(traits, at))
  }

  claim every k in 0..min(place, count_bits) { @slices[k] == (old @slices)[k] }

  var carry = traits, k = place
  while carry != 0 {
    invariant every at in 0..64 {
      (@has_counted(at) or has(carry, at)) == ((old self).has_counted(at) or has(traits, at))
    }

    (@slices[k], carry) = (@slices[k] ^ carry, @slices[k] & carry)
    k += 1
  }
}

// Adds three bits at each position, and returns the sums' low bits and their carries.
inline fn full_add(a: u64, b: u64, c: u64) -> (u64, u64) { (a ^ b ^ c, (a & b) | (c & (a ^ b))) }

// A trait is counted as lost when no plant carries it, and only then.
pub proof fn lost_means_no_carrier(plants: [Pair], at: Int) {
  require plants.size < 1 << count_bits, 0 <= at < 64
  claim if Tally.of(plants) returns tally {
    has(tally.at_most(0), at) == not plants.any(plant => carries(plant, at))
  }
}

// The trait's count isn't 0.
pub spec fn Tally.has_counted(self, at: Int) -> Bool {
  any k in 0..count_bits { has(@slices[k], at) }
}
