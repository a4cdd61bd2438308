// A column has `width` words of every plant's two strings: first the maternal words of a plant, and
// then its paternal ones. At a width of 4, that's one cache line and one vector for each plant.
part proofs/column

import ./dice { Row, lanes }
import ./genes { Pair, comes_from, crossover_mask, is_mask, is_splice, splice }
import ./plan
import ./share { Share }

// A column has room for a whole number of rows of plants.
pub fn length<width>(plants: Size) -> Size { 2 * width * plants.round_up(lanes) }

pub inline fn pair_at<width>(column: [u64], plant: Size, word: Size) -> Pair {
  first = 2 * width * plant
  Pair { maternal: column[first + word], paternal: column[first + width + word] }
}

// Keeps the columns that one planting has finished with, for the next.
pub type Shed { columns: List<List<u64>> = [] }

pub fn Shed.new() -> Shed { Shed {} }

// Returns a column that may hold anything.
pub fn Shed.take_column<width>(edit self, plants: Size) -> List<u64> {
  var column = @columns.pop() else []
  column.truncate(length<width>(plants))
  column.grow_to(length<width>(plants), 0)
  column
}

pub fn Shed.put_away(edit self, take column: List<u64>) { @columns.push(column) }

// Random words are rolled in runs, each of which has one word for every egg and then one for every
// pollen grain. This returns where a run starts, in a list that's as long as a column.
pub fn run_start(plants: Size, word: Size) -> Size { 2 * word * plants.round_up(lanes) }

// Makes a column whose plants have the eggs' words and the pollen's, just as they were rolled.
pub simd fn gather<width>(runs: [u64], plants: Size, edit column: [u64]) {
  from_runs<width>(runs, plants, false, edit column, (word, _) => word)
}

// Makes the masks for a column of eggs and pollen, from runs of crossovers. Unless it's the first
// column, they carry on from the masks that were there.
pub simd fn make_masks<width>(crossovers: [u64], plants: Size, is_first: Bool, edit masks: [u64]) {
  claim every i in 0..plants {
    has_masks<width>(masks, i, crossovers, plants, if is_first { none } else { some(old masks) })
  }

  from_runs<width>(crossovers, plants, not is_first, edit masks, (word, previous) => {
    crossover_mask(word, previous)
  })

  // Without this step, the proof takes the long search.
  prove every i in 0..plants {
    has_masks<width>(masks, i, crossovers, plants, if is_first { none } else { some(old masks) })
  } by {
    converted_are_masks<width>(masks, i, crossovers, plants, is_first, old masks)
  }
}

// `convert` gets each word of a string, and what it made of the one before.
inline fn from_runs<width>(
  runs: [u64],
  plants: Size,
  carries_on: Bool,
  edit column: [u64],
  convert: fn(u64, u64) -> u64,
) {
  require plants <= plan.max_count, runs.size == length<width>(plants), column.size == runs.size
  spec before = old column
  claim every i in 0..plants {
    is_converted<width>(column, i, i, runs, plants, carries_on, before, convert)
  }

  rows_of_plants = plants.ceil_div(lanes)
  prove plants.round_up(lanes) == lanes * rows_of_plants
  for at in 0..rows_of_plants {
    invariant every i in 0..lanes * at {
      is_converted<width>(column, i, i, runs, plants, carries_on, before, convert)
    }

    invariant every j in 2 * width * lanes * at..column.size { column[j] == before[j] }

    (start, end) = (2 * width * lanes * at, 2 * width * lanes * (at + 1))
    spec earlier = column[start..end]
    convert_tile<width>(runs, plants, lanes * at, carries_on, edit column[start..end], convert)
    prove every i in lanes * at..lanes * at + lanes {
      is_converted<width>(column, i, i, runs, plants, carries_on, before, convert)
    } by {
      prove is_converted<width>(
        column[start..end],
        i - lanes * at,
        i,
        runs,
        plants,
        carries_on,
        earlier,
        convert,
      )
    }
  }
}

// A tile has a row of plants, starting with the one at `first`.
inline fn convert_tile<width>(
  runs: [u64],
  plants: Size,
  first: Size,
  carries_on: Bool,
  edit tile: [u64],
  convert: fn(u64, u64) -> u64,
) {
  proved require tile.size == 2 * width * lanes
  proved require runs.size == length<width>(plants), first + lanes <= plants.round_up(lanes)
  claim every k in 0..lanes {
    is_converted<width>(tile, k, first + k, runs, plants, carries_on, old tile, convert)
  }

  (last_eggs, last_pollen) = if carries_on {
    (last_words<width>(tile, 0), last_words<width>(tile, 1))
  } else {
    ([u64(0); lanes], [u64(0); lanes])
  }

  eggs = convert_rows<width>(runs, plants, first, last_eggs, convert)
  pollen = convert_rows<width>(runs, plants, plants + first, last_pollen, convert)
  store_rows<width>([eggs, pollen], edit tile)
  prove every k in 0..lanes {
    every word in 0..width {
      tile[2 * width * k + word] == eggs[word][k]
        and tile[2 * width * k + width + word] == pollen[word][k]
    }
  }
}

// Returns the last word of one string, for each plant in the tile.
inline fn last_words<width>(tile: [u64], side: Size) -> Row {
  claim every k in 0..lanes { result[k] == tile[2 * width * k + width * side + width - 1] }

  var row = [u64(0); lanes]
  for k in 0..lanes { row[k] = tile[2 * width * k + width * side + width - 1] }
  row
}

// Returns a row for each word of the strings that start at `first` in each run.
inline fn convert_rows<width>(
  runs: [u64],
  plants: Size,
  first: Size,
  last: Row,
  convert: fn(u64, u64) -> u64,
) -> [Row; width] {
  claim every k in 0..lanes {
    is_lane<width>(result, k, runs, plants, first + k, last[k], convert)
  }

  var rows = [[u64(0); lanes]; width], row = last
  for word in 0..width {
    invariant row == if word > 0 { rows[word - 1] } else { last }
    invariant every done in 0..word {
      every k in 0..lanes {
        rows[done][k] == convert(
          runs[run_start(plants, done) + first + k],
          if done > 0 { rows[done - 1][k] } else { last[k] },
        )
      }
    }

    start = run_start(plants, word) + first
    spec previous = row
    for k in 0..lanes {
      // The lanes before this one are converted, and the rest are untouched.
      invariant every done in 0..k { row[done] == convert(runs[start + done], previous[done]) }
      invariant every later in k..lanes { row[later] == previous[later] }

      row[k] = convert(runs[start + k], row[k])
    }

    rows[word] = row
  }

  rows
}

inline fn store_rows<width>(rows: [[Row; width]; 2], edit tile: [u64]) {
  claim every k in 0..lanes {
    every side in 0..2 {
      every word in 0..width {
        tile[2 * width * k + width * side + word] == rows[side][word][k]
      }
    }
  }

  for k in 0..lanes {
    for word in 0..2 * width {
      tile[2 * width * k + word] = rows[word / width][word % width][k]
    }
  }
}

// Copies a column, but gives a plant its maternal string twice if its roll is below `inbreeding`.
pub simd fn inbreed<width>(mixed: [u64], rolls: [u32], inbreeding: Share, edit column: [u64]) {
  require mixed.size >= 2 * width * rolls.size, column.size == mixed.size

  for i, roll in rolls {
    plant = plant_at<width>(mixed, rolls.size, i)
    mask = u64.max_value() * u64(Int(roll >= inbreeding))
    var maternal = [u64(0); 2 * width]
    for k in 0..2 * width { maternal[k] = plant[k % width] }
    for k in 0..2 * width {
      column[2 * width * i + k] = splice(Pair { maternal: maternal[k], paternal: plant[k] }, mask)
    }
  }
}

// Fills in a column of seeds, from the same column of their parents.
pub simd fn breed<width>(
  parents: [u64],
  mothers: [u32],
  fathers: [u32],
  masks: [u64],
  edit seeds: [u64],
) {
  require fathers.size == mothers.size, parents.size >= 2 * width * mothers.size
  require masks.size == parents.size, seeds.size == parents.size
  claim every i in 0..mothers.size { is_child<width>(seeds, i, parents, mothers[i], fathers[i]) }
  claim every i in 0..mothers.size {
    is_spliced<width>(seeds, i, parents, mothers[i], fathers[i], masks)
  }

  for i in 0..mothers.size {
    invariant every done in 0..i {
      is_child<width>(seeds, done, parents, mothers[done], fathers[done])
        and is_spliced<width>(seeds, done, parents, mothers[done], fathers[done], masks)
    }

    breed_one<width>(parents, mothers, fathers, masks, i, edit seeds)
  }
}

// Does the same for just the seeds at these positions.
pub simd fn breed_some<width>(
  parents: [u64],
  mothers: [u32],
  fathers: [u32],
  masks: [u64],
  positions: [u32],
  edit seeds: [u64],
) {
  require fathers.size == mothers.size, parents.size >= 2 * width * mothers.size
  require masks.size == parents.size, seeds.size == parents.size
  claim every i in positions {
    i < mothers.size
      and is_child<width>(seeds, i, parents, mothers[i], fathers[i])
      and is_spliced<width>(seeds, i, parents, mothers[i], fathers[i], masks)
  }

  claim are_same_except<width>(seeds, old seeds, mothers.size, positions)

  for position in positions {
    breed_one<width>(parents, mothers, fathers, masks, position, edit seeds)
  }
}

inline fn breed_one<width>(
  parents: [u64],
  mothers: [u32],
  fathers: [u32],
  masks: [u64],
  i: Size,
  edit seeds: [u64],
) {
  proved require parents.size >= 2 * width * mothers.size
  proved require masks.size == parents.size, seeds.size == parents.size

  mother = plant_at<width>(parents, mothers.size, mothers[i])
  father = plant_at<width>(parents, mothers.size, fathers[i])
  var maternal = [u64(0); 2 * width], paternal = [u64(0); 2 * width]
  for k in 0..2 * width {
    maternal[k] = if k < width { mother[k] } else { father[k - width] }
  }

  for k in 0..2 * width {
    paternal[k] = if k < width { mother[k + width] } else { father[k] }
  }

  for k in 0..2 * width {
    at = 2 * width * i + k
    seeds[at] = splice(Pair { maternal: maternal[k], paternal: paternal[k] }, masks[at])
  }
}

inline fn plant_at<width>(column: [u64], plants: Size, position: Size) -> [u64; 2 * width] {
  require position < plants
  proved require column.size >= 2 * width * plants

  var words = [u64(0); 2 * width]
  for k in 0..2 * width { words[k] = column[2 * width * position + k] }
  words
}

// One word of a plant's strings, as the claims see it. They don't share `pair_at` with the code.
pub spec fn pair_in(column: [u64], width: Int, plant: Int, word: Int) -> Pair {
  first = 2 * width * plant
  Pair { maternal: word_in(column, first + word), paternal: word_in(column, first + width + word) }
}

spec fn word_in(words: [u64], at: Int) -> u64 {
  if 0 <= at < words.size { words[at] } else { 0 }
}

spec fn are_same_except<width>(now: [u64], before: [u64], plants: Int, positions: [u32]) -> Bool {
  every i in 0..plants {
    (any position in positions { position == i }) or every word in 0..width {
      pair_in(now, width, i, word) == pair_in(before, width, i, word)
    }
  }
}

pub spec fn is_child<width>(
  seeds: [u64],
  seed: Int,
  parents: [u64],
  mother: Int,
  father: Int,
) -> Bool {
  every word in 0..width {
    child = pair_in(seeds, width, seed, word)
    comes_from(child.maternal, pair_in(parents, width, mother, word))
      and comes_from(child.paternal, pair_in(parents, width, father, word))
  }
}

// The seed's strings are its mother's and its father's, each spliced by the seed's own mask.
pub spec fn is_spliced<width>(
  seeds: [u64],
  seed: Int,
  parents: [u64],
  mother: Int,
  father: Int,
  masks: [u64],
) -> Bool {
  every word in 0..width {
    (child, mask) = (pair_in(seeds, width, seed, word), pair_in(masks, width, seed, word))
    is_splice(child.maternal, pair_in(parents, width, mother, word), mask.maternal)
      and is_splice(child.paternal, pair_in(parents, width, father, word), mask.paternal)
  }
}

// The masks for this seed's egg and pollen follow its own crossovers. Each word carries on from the
// one before it, which for the first word is in the masks of the column before, if there is one.
pub spec fn has_masks<width>(
  masks: [u64],
  seed: Int,
  crossovers: [u64],
  plants: Int,
  column_before: [u64]?,
) -> Bool {
  every word in 0..width {
    previous = if word > 0 {
      pair_in(masks, width, seed, word - 1)
    } else if column_before is some(before) {
      pair_in(before, width, seed, width - 1)
    } else {
      Pair { maternal: 0, paternal: 0 }
    }

    (mask, run) = (pair_in(masks, width, seed, word), word * (crossovers.size / width))
    is_mask(mask.maternal, word_in(crossovers, run + seed), previous.maternal)
      and is_mask(mask.paternal, word_in(crossovers, run + plants + seed), previous.paternal)
  }
}
