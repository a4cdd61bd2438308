// How the words of a tally add up to a count of single traits.
part of census

// The bits of column `k` are set for just the traits with from `low` to `high` carriers among
// the `size` plants that start at `first`.
spec fn marks<width>(
  words: [u64; width],
  k: Int,
  crop: Crop,
  first: Int,
  size: Int,
  low: Int,
  high: Int,
) -> Bool {
  every word in 0..width {
    every at in 0..64 {
      position = 64 * (width * k + word) + at
      has(words[word], at)
        == (position < crop.traits and low <= crop.carriers(first, size, position) <= high)
    }
  }
}

// They're set for just the traits that have this fate in the garden.
spec fn marks_fate<width>(
  words: [u64; width],
  k: Int,
  crop: Crop,
  scope: Scope,
  garden: Int,
  fate: Fate,
) -> Bool {
  every word in 0..width {
    every at in 0..64 {
      position = 64 * (width * k + word) + at
      has(words[word], at)
        == (position < crop.traits and crop.has_fate(scope, garden, position, fate))
    }
  }
}

spec fn ones_in<width>(words: [u64; width], count: Int) -> Int {
  decreases count

  if 0 < count <= width {
    ones_in<width>(words, count - 1) + words[count - 1].count_ones()
  } else {
    0
  }
}

spec fn lost_by_first(crop: Crop, growers: Int, traits: Int) -> Int {
  range_list(0, growers).sum(garden => crop.lost_in(:grower, garden, traits))
}

spec fn ones_below(word: u64, bits: Int) -> Int {
  decreases bits

  if bits <= 0 {
    0
  } else {
    ones_below(word, bits - 1) + if has(word, bits - 1) { 1 } else { 0 }
  }
}

proof fn ones_are_counted(word: u64) { claim word.count_ones() == ones_below(word, 64) }

proof fn count_bits(
  word: u64,
  bits: Int,
  start: Int,
  crop: Crop,
  scope: Scope,
  garden: Int,
  fate: Fate,
) {
  require 0 <= start, 0 <= bits <= 64
  require every at in 0..64 {
    has(word, at) == (start + at < crop.traits and crop.has_fate(scope, garden, start + at, fate))
  }

  decreases bits
  claim crop.traits_with(scope, garden, min(crop.traits, start + bits), fate)
    == crop.traits_with(scope, garden, min(crop.traits, start), fate) + ones_below(word, bits)

  if bits > 0 { count_bits(word, bits - 1, start, crop, scope, garden, fate) }
}

proof fn count_words<width>(
  words: [u64; width],
  count: Int,
  k: Int,
  crop: Crop,
  scope: Scope,
  garden: Int,
  fate: Fate,
) {
  require 0 <= k, 0 <= count <= width, marks_fate<width>(words, k, crop, scope, garden, fate)
  decreases count
  claim crop.traits_with(scope, garden, min(crop.traits, 64 * (width * k + count)), fate)
    == crop.traits_with(scope, garden, min(crop.traits, 64 * width * k), fate)
      + ones_in<width>(words, count)

  if count > 0 {
    count_words<width>(words, count - 1, k, crop, scope, garden, fate)
    count_bits(words[count - 1], 64, 64 * (width * k + count - 1), crop, scope, garden, fate)
    ones_are_counted(words[count - 1])
  }
}

proof fn count_marks<width>(
  words: [u64; width],
  k: Int,
  crop: Crop,
  scope: Scope,
  garden: Int,
  fate: Fate,
) {
  require 0 <= k, marks_fate<width>(words, k, crop, scope, garden, fate)
  claim crop.traits_with(scope, garden, min(crop.traits, 64 * width * (k + 1)), fate)
    == crop.traits_with(scope, garden, min(crop.traits, 64 * width * k), fate)
      + ones_in<width>(words, width)

  count_words<width>(words, width, k, crop, scope, garden, fate)
}

proof fn same_carriers<width>(
  crop: Crop,
  k: Int,
  garden: [u64],
  first: Int,
  size: Int,
  word: Int,
  at: Int,
) {
  require crop.width == width, 0 <= k < crop.columns.size, 0 <= word < width, 0 <= at < 64
  require 0 <= first, 0 <= size, 2 * width * (first + size) <= crop.columns[k].size
  require garden == crop.columns[k][2 * width * first..2 * width * (first + size)]

  spec position = 64 * (width * k + word) + at
  claim carriers(garden, width, size, word, at) == crop.carriers(first, size, position)

  prove position / 64 == width * k + word and position % 64 == at
  prove every i in 0..size {
    is_carrier(garden, width, i, word, at) == crop.carries(first + i, position)
  }
}

proof fn carriers_add_up(crop: Crop, first: Int, size: Int) {
  require 0 <= first, 0 <= size
  claim every position in 0..crop.traits {
    (crop.carriers(0, first + size, position) == 0)
      == (crop.carriers(0, first, position) == 0 and crop.carriers(first, size, position) == 0)
  }
}

// The garden hasn't lost any of the first `traits` traits that has a 1 in `named`.
spec fn keeps_named_in(crop: Crop, scope: Scope, garden: Int, named: [u64], traits: Int) -> Bool {
  require traits <= 64 * named.size

  every position in 0..traits {
    if has(named[position / 64], position % 64) {
      not crop.has_fate(scope, garden, position, :lost)
    }
  }
}

proof fn keeps_named_word(
  lost: u64,
  word: Int,
  named: [u64],
  crop: Crop,
  scope: Scope,
  garden: Int,
) {
  require 0 <= word < named.size
  require every at in 0..64 {
    has(lost, at)
      == (64 * word + at < crop.traits and crop.has_fate(scope, garden, 64 * word + at, :lost))
  }

  claim keeps_named_in(crop, scope, garden, named, min(crop.traits, 64 * (word + 1)))
    == (keeps_named_in(crop, scope, garden, named, min(crop.traits, 64 * word))
      and lost & named[word] == 0)
}
