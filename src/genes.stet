// Genes packed into words. A plant is two bit strings, with one position for each trait, and a 1
// means that the string carries the trait. This module works on one word of those strings.

pub const word_bits = 64

// The same word of a plant's two strings: the one that its mother gave it, and its father's.
pub data Pair { maternal: u64, paternal: u64 }

// Returns the traits that the plant has at least one copy of.
pub inline fn Pair.carried(self) -> u64 {
  claim every at in 0..64 { has(result, at) == carries(self, at) } by bits

  @maternal | @paternal
}

// Returns a mask that changes value at each 1 in `crossovers`. It carries on from `previous`, which
// is the mask for the word before, or 0 for the first word.
pub inline fn crossover_mask(crossovers: u64, previous: u64) -> u64 {
  claim is_mask(result, crossovers, previous) by bits

  // Each step doubles the span that a bit holds the parity of.
  var mask = crossovers ^ (previous >> 63)
  mask ^= mask <<% 1
  mask ^= mask <<% 2
  mask ^= mask <<% 4
  mask ^= mask <<% 8
  mask ^= mask <<% 16
  mask ^ (mask <<% 32)
}

// Returns a word of an egg or a pollen grain. It copies the parent's paternal string where the mask
// has a 1, and its maternal string elsewhere.
pub inline fn splice(parent: Pair, mask: u64) -> u64 {
  claim is_splice(result, parent, mask) by bits
  claim comes_from(result, parent) by bits

  parent.maternal ^ ((parent.maternal ^ parent.paternal) & mask)
}

// The mask starts as `previous` ended, and changes value at each crossover and nowhere else.
pub spec fn is_mask(mask: u64, crossovers: u64, previous: u64) -> Bool {
  opaque
  has(mask, 0) == (has(previous, 63) != has(crossovers, 0))
    and every at in 1..64 { has(mask, at) == (has(mask, at - 1) != has(crossovers, at)) }
}

// Each bit of the word is from the string that the mask names there.
pub spec fn is_splice(word: u64, parent: Pair, mask: u64) -> Bool {
  every at in 0..64 {
    has(word, at) == has(if has(mask, at) { parent.paternal } else { parent.maternal }, at)
  }
}

// Every bit of the word is at the same position in one of the parent's strings.
pub spec fn comes_from(word: u64, parent: Pair) -> Bool {
  every at in 0..64 {
    has(word, at) == has(parent.maternal, at) or has(word, at) == has(parent.paternal, at)
  }
}

pub spec fn carries(plant: Pair, at: Int) -> Bool {
  has(plant.maternal, at) or has(plant.paternal, at)
}

pub spec fn has(word: u64, at: Int) -> Bool { 0 <= at < 64 and (word >> at) & 1 == 1 }
