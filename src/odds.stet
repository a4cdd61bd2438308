// Random words in which each bit has its own chance of being 1.
//
// A bit is 1 if a random fraction is below its chance. All 64 fractions are drawn together, a
// binary place at a time, and a bit is settled at the first place where the two differ. Half of the
// bits are settled by each random word, so a whole word takes about eight.
import random { Rng }
import ./genes { word_bits }
import ./share { Share }

// A chance is rounded down to this many binary places, which is far finer than a Share.
const places = 32

pub type Odds {
  certain: u64,
  uncertain: u64,

  // digits[k] has the digit at binary place k + 1 of each uncertain bit's chance.
  digits: [u64; places],
}

// Bit i gets chances[i]. Any bits beyond those are always 0.
pub fn Odds.new(chances: [Share]) -> Odds {
  require chances.size <= word_bits

  var odds = Odds { certain: 0, uncertain: 0, digits: [0; places] }
  for at, chance in chances {
    bit = u64(1) << at
    if chance == share.whole {
      odds.certain |= bit
    } else if chance > 0 {
      odds.uncertain |= bit
      fraction = (chance << places) / share.whole
      for k in 0..places {
        if (fraction >> (places - 1 - k)) & 1 == 1 { odds.digits[k] |= bit }
      }
    }
  }

  odds
}

// Replaces each word with an independent draw.
pub fn Odds.fill(self, edit rng: Rng, edit words: [u64]) {
  for edit word in words {
    var unsettled = @uncertain
    word = @certain
    for digit in @digits {
      if unsettled == 0 { break }
      differing = unsettled & rng.next()
      word |= differing & digit
      unsettled ^= differing
    }
  }
}
