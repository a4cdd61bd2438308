// What the stages of `from_runs` have done.
part of column

// Lane `k` of these rows has the string whose draws are at `draw` in each run.
spec fn is_lane<width>(
  rows: [Row; width],
  k: Int,
  runs: [u64],
  plants: Size,
  draw: Int,
  last: u64,
  convert: fn(u64, u64) -> u64,
) -> Bool {
  every word in 0..width {
    rows[word][k] == convert(
      runs[run_start(plants, word) + draw],
      if word > 0 { rows[word - 1][k] } else { last },
    )
  }
}

// The column has both of this plant's strings at `position`, in place of what `before` had there.
spec fn is_converted<width>(
  column: [u64],
  position: Int,
  plant: Int,
  runs: [u64],
  plants: Size,
  carries_on: Bool,
  before: [u64],
  convert: fn(u64, u64) -> u64,
) -> Bool {
  every side in 0..2 {
    every word in 0..width {
      first = 2 * width * position + width * side
      previous = if word > 0 {
        column[first + word - 1]
      } else if carries_on {
        before[first + width - 1]
      } else {
        0
      }

      column[first + word]
        == convert(runs[run_start(plants, word) + side * plants + plant], previous)
    }
  }
}
