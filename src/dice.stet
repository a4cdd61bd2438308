// Eight random number generators that run side by side, one in each lane of a vector.
//
// Each is Blackman and Vigna's xoshiro256++. It has no multiplication, which vectors are slow at.
import random { Rng }

pub const lanes = 8
pub type Row = [u64; lanes]

// The published state is a, b, c and d. Keeping the next b in place of c saves an instruction.
pub type Dice { a: Row, b: Row, next_b: Row, d: Row }

pub fn Dice.new(edit rng: Rng) -> Dice {
  Dice.of(seed_row(edit rng), seed_row(edit rng), seed_row(edit rng), seed_row(edit rng))
}

fn Dice.of(a: Row, b: Row, c: Row, d: Row) -> Dice {
  var next_b = b
  for k in 0..lanes { next_b[k] ^= a[k] ^ c[k] }
  Dice { a, b, next_b, d }
}

// Returns 64 random bits in each lane.
pub inline fn Dice.roll(edit self) -> Row {
  var row = [u64(0); lanes]
  for k in 0..lanes {
    row[k] = (@a[k] +% @d[k]).rotate_left(23) +% @a[k]
    mixed = @b[k] ^ @d[k]
    @a[k] ^= mixed
    @d[k] = mixed.rotate_left(45)
    (@b[k], @next_b[k]) = (@next_b[k], @a[k] ^ @b[k] ^ (@b[k] <<% 17))
  }

  row
}

fn seed_row(edit rng: Rng) -> Row {
  var row = [u64(0); lanes]
  for edit word in row { word = rng.next() }
  row
}
