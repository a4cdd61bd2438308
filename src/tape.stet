// The start of a trial's random stream, rolled in advance. Every planting and plan chooses its
// parents from that same stream, so it's only rolled once, and eight stretches at a time.
//
// One random number is a roll. A draw is always of seed from a reserve.
import random { Rng }
import ./dice { Dice, Row, lanes }
import ./share { Share }

// The rolls that each lane makes between one store and the next.
const stride = 16

// The stream's step is a linear map, and this is its characteristic polynomial, without the x^256.
const step_polynomial: [u64; 4] = [
  0x9d11_6f2b_b0f0_f001, 0x0280_002b_cefd_1a5e, 0x04b4_edcf_2625_9f85, 0x0003_c03c_3f3e_cb19,
]

// How a tape is divided among the lanes.
pub type Spacing {
  lane_size: Size,

  // Lane k starts at the sum of the stream's first states, for each i where terms[i][k] is all 1s.
  terms: List<Row>,
}

// The tape will have at least this many rolls.
pub fn Spacing.new(rolls: Size) -> Spacing {
  lane_size = rolls.ceil_div(lanes).round_up(stride)
  var terms = List.filled(min(256, lanes * lane_size), [u64(0); lanes])

  // Taking n steps is the same as applying x^n, modulo the step's polynomial.
  var power: [u64; 4] = [1, 0, 0, 0]
  for k in 0..lanes {
    for i, edit term in terms {
      if (power[i / 64] >> (i % 64)) & 1 == 1 { term[k] = u64.max_value() }
    }

    for _ in 0..lane_size { power = times_x(power) }
  }

  Spacing { lane_size, terms }
}

fn times_x(power: [u64; 4]) -> [u64; 4] {
  var next = [u64(0); 4]
  for i in 0..4 {
    carry = if i == 0 { 0 } else { power[i - 1] >> 63 }
    next[i] = ((power[i] <<% 1) | carry) ^ (step_polynomial[i] * (power[3] >> 63))
  }

  next
}

pub type Tape {
  spacing: Spacing,
  starts: Dice,
  recorded: List<u32>,

  // `Rng.below` skips about one roll in 30 trillion when it's asked for a share. If there may be
  // such a roll on the tape, none of it is used.
  is_usable: Bool,
}

// Returns a tape with nothing on it yet.
pub fn Tape.new(spacing: Spacing) -> Tape {
  recorded = List.filled(lanes * spacing.lane_size, u32(0))
  Tape { spacing, starts: Dice.in_step(random.new(0)), recorded, is_usable: false }
}

// Each is a roll of the stream, shortened as `shorten` says.
pub fn Tape.rolls(self) -> [u32] {
  @recorded[..if @is_usable { @recorded.size } else { 0 }]
}

// Replaces what was on the tape.
pub simd fn Tape.record(edit self, stream: Rng) {
  if @recorded.is_empty() { return }

  var origin = Dice.in_step(stream)
  @starts = origin.sum_of_states(@spacing.terms)

  lane_size = @spacing.lane_size
  var dice = copy @starts, least = [u64.max_value(); lanes]
  for at in 0..lane_size by stride {
    var rows = [[u32(0); lanes]; stride]
    for step in 0..stride {
      rolls = dice.roll_as_rng()
      for k in 0..lanes {
        least[k] = min(least[k], rolls[k] *% share.whole)
        rows[step][k] = shorten(rolls[k])
      }
    }

    for k in 0..lanes {
      edit part = @recorded[k * lane_size + at..][..stride]
      for step in 0..stride { part[step] = rows[step][k] }
    }
  }

  @is_usable = least.all(remainder => remainder >= share.whole)
}

// Returns the stream as it is after this many rolls.
pub fn Tape.stream_at(self, position: Size) -> Rng {
  require position < @rolls().size

  var rng = @starts.rng(position / @spacing.lane_size)
  for _ in 0..position % @spacing.lane_size { _ = rng.next() }
  rng
}

// Returns a roll's top 32 bits. They're rounded up if they'd otherwise stand for a smaller share
// than the whole roll does.
inline fn shorten(roll: u64) -> u32 {
  claim scale(result, share.whole) == roll.mul_high(share.whole)
  claim (roll >> 32) <= result <= (roll >> 32) + 1

  is_carried = roll *% share.whole < (roll & 0xffff_ffff) *% share.whole
  u32((roll >> 32) + if is_carried { 1 } else { 0 })
}

// Returns what `Rng.below(count)` makes of a shortened roll. That's exact for a share, and for any
// other count unless the roll `is_doubtful`.
pub inline fn scale(roll: u32, count: u32) -> u32 {
  claim result < count or count == 0

  u32((u64(roll) * u64(count)) >> 32)
}

// Returns the least shortened roll that stands for this share.
pub inline fn least_roll(part: Share) -> u32 {
  require part < share.whole
  claim every roll: u32 { (roll < result) == (scale(roll, share.whole) < part) }

  u32((part << 32).ceil_div(share.whole))
}

// Returns how far past the last boundary between two results a roll is, give or take `count`.
pub inline fn margin(roll: u32, count: u32) -> u32 { roll *% count +% count }

// The roll is so near a boundary that the bits which were dropped could change the result.
pub inline fn is_doubtful(margin: u32, count: u32) -> Bool { u64(margin) <= 2 * u64(count) }
