// Returns a tape of the stream's start, of at least this size.
pub fn recording(stream: Rng, size: i128) -> Tape {
  var tape = Tape(Spacing(Size(size)))
  tape.record(stream)
  tape
}

test "a tape has the stream's own shares, in order" {
  size = each(0, 1, 128, 129, 300, 5000)
  var rng = random.new(each(1, 2))
  tape = recording(rng, size)
  expect tape.rolls().size >= size
  for roll in tape.rolls() { expect scale(roll, share.whole) == rng.below(share.whole) }
}

test "the stream can be picked up anywhere on the tape" {
  var rng = random.new(1)
  tape = recording(rng, 600)
  for position in 0..tape.rolls().size {
    expect tape.stream_at(position).stand_in() == rng.stand_in()
    _ = rng.next()
  }
}

test "a tape isn't used if the stream would skip one of its rolls" {
  // This stream's first roll is 0.
  stream = Rng.from_stand_in((1, 0, 2, 3)) else panic("that's a valid state")
  var tape = recording(stream, 100)
  expect tape.rolls().is_empty()
  tape.record(random.new(1))
  expect not tape.rolls().is_empty()
}

// Returns a roll that's `offset` from the first one whose result is `value`.
fn near_boundary(value: u32, count: u32, offset: Int) -> u64 {
  u64.wrap(((i128(value % count) << 64) + count - 1) / count + offset)
}

test "a shortened roll keeps its share, even beside a boundary" (value: u32, any_offset: i32) {
  for offset in [-1, 0, 1, Int(any_offset)] {
    roll = near_boundary(value, share.whole, offset)
    expect scale(shorten(roll), share.whole) == roll.mul_high(share.whole)
  }
}

test "a roll is doubtful if it was changed by shortening, or would be skipped" (
  value: u32,
  any_count: u32,
  any_offset: i32,
) {
  for count in [1, 2, 200, share.whole, max(1, any_count)] {
    for offset in [-1, 0, 1, Int(any_offset), 3 * Int(any_offset), 1 << 32, -(1 << 32)] {
      roll = near_boundary(value, count, offset)
      if is_doubtful(margin(shorten(roll), count), count) { continue }
      expect scale(shorten(roll), count) == roll.mul_high(count)
      expect roll *% count >= count
    }
  }
}
