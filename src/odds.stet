// Random words in which each bit has its own chance of being 1.
//
// A bit is 1 if a random fraction is below its chance. All 64 fractions are rolled together, a
// binary place at a time, and a bit is settled at the first place where the two differ. Half of the
// bits are settled by each random word, so few of the places are ever needed.
import ./dice { Dice, Row, lanes }
import ./genes { word_bits }
import ./share { Share }

// A chance is rounded down to this many binary places, which is far finer than a Share.
const places = 32

// This many places settle a whole row seven times in eight. Rolling them all is quicker than
// stopping as soon as possible, at a point that the processor can't predict.
const usual_places = 12

pub type Odds {
  certain: u64,
  uncertain: u64,

  // digits[k] has the digit at binary place k + 1 of each bit's chance, where 100% is 0.111…
  digits: [u64; places],
}

// Bit i gets chances[i]. Any bits beyond those are always 0.
pub fn Odds.new(chances: [Share]) -> Odds {
  require chances.size <= word_bits

  var odds = Odds { certain: 0, uncertain: 0, digits: [0; places] }
  for at, chance in chances {
    bit = u64(1) << at
    if chance == share.whole {
      odds.certain |= bit
      for edit digit in odds.digits { digit |= bit }
    } else if chance > 0 {
      odds.uncertain |= bit
      fraction = (chance << places) / share.whole
      for k in 0..places {
        if (fraction >> (places - 1 - k)) & 1 == 1 { odds.digits[k] |= bit }
      }
    }
  }

  odds
}

// Replaces each word with an independent sample.
pub simd fn Odds.fill(self, edit dice: Dice, edit words: [u64]) {
  var at: Size = 0
  while at + lanes <= words.size {
    row = @sample(edit dice)
    for k in 0..lanes { words[at + k] = row[k] }
    at += lanes
  }

  if at < words.size { words[at..].copy_from(@sample(edit dice)[..words.size - at]) }
}

// A roll has a 1 where the random fraction's digit isn't the chance's. At the first such place, the
// fraction is the smaller if the chance's digit is 1.
inline fn Odds.sample(self, edit dice: Dice) -> Row {
  var rolls = [[u64(0); lanes]; usual_places], settled = [~@uncertain; lanes]
  for place in 0..usual_places { rolls[place] = dice.roll() }
  for pair in 0..usual_places / 2 {
    for k in 0..lanes {
      settled[k] = settled[k] | rolls[2 * pair][k] | rolls[2 * pair + 1][k]
    }
  }

  // Going backward lets an earlier place overrule a later one, in one instruction.
  var row = [@certain; lanes]
  for step in 1..=usual_places {
    place = usual_places - step
    for k in 0..lanes {
      row[k] = (rolls[place][k] & @digits[place]) | (~rolls[place][k] & row[k])
    }
  }

  for place in usual_places..places {
    if is_full(settled) { break }
    roll = dice.roll()
    for k in 0..lanes {
      row[k] |= ~settled[k] & roll[k] & @digits[place]
      settled[k] |= roll[k]
    }
  }

  row
}

inline fn is_full(row: Row) -> Bool {
  var gaps = u32(0)
  for k in 0..lanes {
    gaps |= if row[k] != u64.max_value() { u32(1) << k } else { 0 }
  }

  gaps == 0
}
