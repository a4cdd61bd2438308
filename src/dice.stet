// Eight random number generators that run side by side, one in each lane of a vector.
//
// Each is Blackman and Vigna's xoshiro256++. It has no multiplication, which vectors are slow at.
import random { Rng }

pub const lanes = 8
pub type Row = [u64; lanes]

pub type Dice { a: Row, b: Row, c: Row, d: Row }

pub fn Dice.new(edit rng: Rng) -> Dice {
  Dice {
    a: seed_row(edit rng),
    b: seed_row(edit rng),
    c: seed_row(edit rng),
    d: seed_row(edit rng),
  }
}

// Returns 64 random bits in each lane.
pub inline fn Dice.roll(edit self) -> Row {
  var row = [u64(0); lanes]
  for k in 0..lanes {
    row[k] = (@a[k] +% @d[k]).rotate_left(23) +% @a[k]
    shifted = @b[k] <<% 17
    @c[k] ^= @a[k]
    @d[k] ^= @b[k]
    @b[k] ^= @c[k]
    @a[k] ^= @d[k]
    @c[k] ^= shifted
    @d[k] = @d[k].rotate_left(45)
  }

  row
}

fn seed_row(edit rng: Rng) -> Row {
  var row = [u64(0); lanes]
  for edit word in row { word = rng.next() }
  row
}
