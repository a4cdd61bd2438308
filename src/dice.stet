// Eight random number generators that run side by side, one in each lane of a vector.
//
// Each is Blackman and Vigna's xoshiro256++. It has no multiplication, which vectors are slow at.
import random { Rng }

pub const lanes = 8
pub type Row = [u64; lanes]

// How many rolls `Dice.new` takes.
pub const seed_rolls = 4 * lanes

// The published state is a, b, c and d. Keeping the next b in place of c saves an instruction.
pub type Dice { a: Row, b: Row, next_b: Row, d: Row }

pub fn Dice.new(edit rng: Rng) -> Dice {
  Dice.of(seed_row(edit rng), seed_row(edit rng), seed_row(edit rng), seed_row(edit rng))
}

fn Dice.of(a: Row, b: Row, c: Row, d: Row) -> Dice {
  var next_b = b
  for k in 0..lanes { next_b[k] ^= a[k] ^ c[k] }
  Dice { a, b, next_b, d }
}

// Returns dice with this generator's state in every lane.
pub fn Dice.in_step(rng: Rng) -> Dice {
  (a, b, c, d) = rng.stand_in()
  Dice.of([a; lanes], [b; lanes], [c; lanes], [d; lanes])
}

// Returns a generator with one lane's state.
pub fn Dice.rng(self, k: Size) -> Rng {
  c = @next_b[k] ^ @a[k] ^ @b[k]
  Rng.from_stand_in((@a[k], @b[k], c, @d[k])) else panic("a generator never steps to all 0s")
}

// Returns 64 random bits in each lane.
pub inline fn Dice.roll(edit self) -> Row {
  var row = [u64(0); lanes]
  for k in 0..lanes { row[k] = (@a[k] +% @d[k]).rotate_left(23) +% @a[k] }
  @step()
  row
}

// Returns what `Rng.next` would in each lane. That's xoshiro256**, which takes the same steps.
pub inline fn Dice.roll_as_rng(edit self) -> Row {
  var row = [u64(0); lanes]
  for k in 0..lanes {
    turned = (@b[k] +% (@b[k] <<% 2)).rotate_left(7)
    row[k] = turned +% (turned <<% 3)
  }

  @step()
  row
}

// Takes a step for each term, and adds up the states that the terms let through, without carries.
pub inline fn Dice.sum_of_states(edit self, terms: [Row]) -> Dice {
  var sum = Dice { a: [0; lanes], b: [0; lanes], next_b: [0; lanes], d: [0; lanes] }
  for term in terms {
    for k in 0..lanes {
      sum.a[k] ^= @a[k] & term[k]
      sum.b[k] ^= @b[k] & term[k]
      sum.next_b[k] ^= @next_b[k] & term[k]
      sum.d[k] ^= @d[k] & term[k]
    }

    @step()
  }

  sum
}

inline fn Dice.step(edit self) {
  for k in 0..lanes {
    mixed = @b[k] ^ @d[k]
    @a[k] ^= mixed
    @d[k] = mixed.rotate_left(45)
    (@b[k], @next_b[k]) = (@next_b[k], @a[k] ^ @b[k] ^ (@b[k] <<% 17))
  }
}

fn seed_row(edit rng: Rng) -> Row {
  var row = [u64(0); lanes]
  for edit word in row { word = rng.next() }
  row
}
