// What the stages of `from_runs` have done.
part of column

// Lane `k` of these rows has the string whose words are at `offset` in each run.
spec fn is_lane<width>(
  rows: [Row; width],
  k: Int,
  runs: [u64],
  plants: Size,
  offset: Int,
  last: u64,
  convert: fn(u64, u64) -> u64,
) -> Bool {
  every word in 0..width {
    rows[word][k] == convert(
      runs[run_start(plants, word) + offset],
      if word > 0 { rows[word - 1][k] } else { last },
    )
  }
}

// The column has both of this plant's strings at `position`, in place of what `before` had there.
spec fn is_converted<width>(
  column: [u64],
  position: Int,
  plant: Int,
  runs: [u64],
  plants: Size,
  carries_on: Bool,
  before: [u64],
  convert: fn(u64, u64) -> u64,
) -> Bool {
  every side in 0..2 {
    every word in 0..width {
      first = 2 * width * position + width * side
      previous = if word > 0 {
        column[first + word - 1]
      } else if carries_on {
        before[first + width - 1]
      } else {
        0
      }

      column[first + word]
        == convert(runs[run_start(plants, word) + side * plants + plant], previous)
    }
  }
}

proof fn converted_are_masks<width>(
  masks: [u64],
  seed: Size,
  crossovers: [u64],
  plants: Size,
  is_first: Bool,
  before: [u64],
) {
  require seed < plants <= plan.max_count, crossovers.size == length<width>(plants)
  require masks.size == crossovers.size, before.size == masks.size
  require is_converted<width>(
    masks,
    seed,
    seed,
    crossovers,
    plants,
    not is_first,
    before,
    (word, previous) => crossover_mask(word, previous),
  )
  claim has_masks<width>(
    masks,
    seed,
    crossovers,
    plants,
    if is_first { none } else { some(before) },
  )

  // Each word of the egg's mask, and then of the pollen's.
  prove every word in 0..width {
    is_mask(
      masks[2 * width * seed + word],
      crossovers[word * (crossovers.size / width) + seed],
      if word > 0 {
        masks[2 * width * seed + word - 1]
      } else if is_first {
        0
      } else {
        before[2 * width * seed + width - 1]
      },
    )
  }

  prove every word in 0..width {
    is_mask(
      masks[2 * width * seed + width + word],
      crossovers[word * (crossovers.size / width) + plants + seed],
      if word > 0 {
        masks[2 * width * seed + width + word - 1]
      } else if is_first {
        0
      } else {
        before[2 * width * seed + 2 * width - 1]
      },
    )
  } by {
    cases word
  }
}
