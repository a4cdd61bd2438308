// Where the traits lie on the chromosomes, and how common each is in the library's first seed.
import ./genes { has, word_bits }
import ./odds { Odds }
import ./plan { Count }
import ./share { Share }

// One word's worth of traits.
pub data Segment {
  frequencies: Odds,

  // The chance of changing strings just before each trait.
  crossovers: Odds,
}

// The traits are laid out in order, and divided among the chromosomes as evenly as they can be.
// `crossover` is the chance of one between two neighbors on a chromosome.
pub fn segments(frequencies: [Share], chromosomes: Count, crossover: Share) -> List<Segment> {
  // A chromosome is as likely to start from either string, whatever the one before it did.
  chances = List.filled_by(frequencies.size, at => {
    if starts_chromosome(at, frequencies.size, chromosomes) {
      Share(share.whole / 2)
    } else {
      crossover
    }
  })

  List.filled_by(frequencies.size.ceil_div(word_bits), word => {
    start = word * word_bits
    end = min(start + word_bits, frequencies.size)
    Segment { frequencies: Odds(frequencies[start..end]), crossovers: Odds(chances[start..end]) }
  })
}

// Returns the bits of column `k` that stand for one of this many traits.
pub inline fn trait_bits<width>(k: Size, traits: Size) -> [u64; width] {
  claim every word in 0..width {
    every at in 0..64 {
      has(result[word], at) == (64 * (width * k + word) + at < traits)
    }
  }

  var bits = [u64(0); width]
  for word in 0..width {
    left = traits - word_bits * (width * k + word)
    if left > 0 { bits[word] = low_bits(min(left, word_bits)) }
  }

  bits
}

// Returns words that have a bit for each trait, which is 1 if the trait is chosen.
pub fn pack(chosen: [Bool]) -> List<u64> {
  claim result.size == chosen.size.ceil_div(64)
  claim every position, is_chosen in chosen {
    has(result[position / 64], position % 64) == is_chosen
  }

  var words = List.filled(chosen.size.ceil_div(word_bits), u64(0))
  for position, is_chosen in chosen {
    if is_chosen {
      words[position / word_bits] |= u64(1) << (position % word_bits)
    }
  }

  words
}

// The traits that one group has in one word.
pub data GroupPart { group: Size, traits: u64 }

// Returns the parts in each word, for groups of these sizes.
pub fn group_parts(counts: [Count]) -> List<List<GroupPart>> {
  var words = List<List<GroupPart>>(), at = 0
  for group, count in counts {
    end = at + count
    while at < end {
      if at % word_bits == 0 { words.push([]) }
      bits = min(end - at, word_bits - at % word_bits)
      words[at / word_bits].push(GroupPart { group, traits: low_bits(bits) << (at % word_bits) })
      at += bits
    }
  }

  words
}

inline fn low_bits(count: Int) -> u64 {
  require 1 <= count <= word_bits
  claim every at in 0..64 { has(result, at) == (at < count) } by bits

  u64.max_value() >> (word_bits - count)
}

fn starts_chromosome(at: Size, traits: Size, chromosomes: Count) -> Bool {
  at == 0 or i128(at) * chromosomes / traits != i128(at - 1) * chromosomes / traits
}
