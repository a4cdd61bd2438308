// A column has `width` words of every plant's two strings: first the maternal words of a plant, and
// then its paternal ones. At a width of 4, that's one cache line and one vector for each plant.
import ./dice { lanes }
import ./genes { Pair, comes_from, crossover_mask, splice }
import ./plan
import ./share { Share }

// A column has room for a whole number of rows of plants.
pub fn length<width>(plants: Size) -> Size { 2 * width * plants.round_up(lanes) }

pub inline fn pair_at<width>(column: [u64], plant: Size, word: Size) -> Pair {
  first = 2 * width * plant
  Pair { maternal: column[first + word], paternal: column[first + width + word] }
}

// Keeps the columns that one planting has finished with, for the next.
pub type Shed { columns: List<List<u64>> = [] }

pub fn Shed.new() -> Shed { Shed {} }

// Returns a column that may hold anything.
pub fn Shed.take_column<width>(edit self, plants: Size) -> List<u64> {
  var column = @columns.pop() else []
  column.truncate(length<width>(plants))
  column.grow_to(length<width>(plants), 0)
  column
}

pub fn Shed.put_away(edit self, take column: List<u64>) { @columns.push(column) }

// Random words are drawn in runs, each of which has one word for every egg and then one for every
// pollen grain. This returns where a run starts, in a list that's as long as a column.
pub fn run_start(plants: Size, word: Size) -> Size { 2 * word * plants.round_up(lanes) }

// Makes a column whose plants have the eggs' words and the pollen's, just as they were drawn.
pub simd fn gather<width>(runs: [u64], plants: Size, edit column: [u64]) {
  from_runs<width>(runs, plants, false, edit column, (word, _) => word)
}

// Makes the masks for a column of eggs and pollen, from runs of crossovers. Unless it's the first
// column, they carry on from the masks that were there.
pub simd fn make_masks<width>(crossovers: [u64], plants: Size, is_first: Bool, edit masks: [u64]) {
  from_runs<width>(crossovers, plants, not is_first, edit masks, (word, previous) => {
    crossover_mask(word, previous)
  })
}

// `convert` gets each word of a string, and what it made of the one before.
inline fn from_runs<width>(
  runs: [u64],
  plants: Size,
  carries_on: Bool,
  edit column: [u64],
  convert: fn(u64, u64) -> u64,
) {
  require plants <= plan.max_count, runs.size == length<width>(plants), column.size == runs.size

  rows_of_plants = plants.ceil_div(lanes)
  for at in 0..rows_of_plants {
    edit tile = column[2 * width * lanes * at..][..2 * width * lanes]
    var rows = [[u64(0); lanes]; 2 * width]
    for side in 0..2 {
      var row = [u64(0); lanes]
      if carries_on {
        for k in 0..lanes { row[k] = tile[2 * width * k + width * side + width - 1] }
      }

      for word in 0..width {
        start = 2 * word * lanes * rows_of_plants + side * plants + lanes * at
        for k in 0..lanes { row[k] = convert(runs[start + k], row[k]) }
        rows[width * side + word] = row
      }
    }

    for k in 0..lanes {
      for word in 0..2 * width { tile[2 * width * k + word] = rows[word][k] }
    }
  }
}

// Copies a column, but gives a plant its maternal string twice if its draw is below `inbreeding`.
pub simd fn inbreed<width>(drawn: [u64], draws: [u32], inbreeding: Share, edit column: [u64]) {
  require drawn.size >= 2 * width * draws.size, column.size == drawn.size

  for i, draw in draws {
    plant = plant_at<width>(drawn, draws.size, i)
    mask = u64.max_value() * u64(Int(draw >= inbreeding))
    var maternal = [u64(0); 2 * width]
    for k in 0..2 * width { maternal[k] = plant[k % width] }
    for k in 0..2 * width {
      column[2 * width * i + k] = splice(Pair { maternal: maternal[k], paternal: plant[k] }, mask)
    }
  }
}

// Fills in a column of seeds, from the same column of their parents.
pub simd fn breed<width>(
  parents: [u64],
  mothers: [u32],
  fathers: [u32],
  masks: [u64],
  edit seeds: [u64],
) {
  require fathers.size == mothers.size, parents.size >= 2 * width * mothers.size
  require masks.size == parents.size, seeds.size == parents.size
  claim every i in 0..mothers.size { is_child<width>(seeds, i, parents, mothers[i], fathers[i]) }

  for i in 0..mothers.size {
    mother = plant_at<width>(parents, mothers.size, mothers[i])
    father = plant_at<width>(parents, mothers.size, fathers[i])
    var maternal = [u64(0); 2 * width], paternal = [u64(0); 2 * width]
    for k in 0..2 * width {
      maternal[k] = if k < width { mother[k] } else { father[k - width] }
    }

    for k in 0..2 * width {
      paternal[k] = if k < width { mother[k + width] } else { father[k] }
    }

    for k in 0..2 * width {
      at = 2 * width * i + k
      seeds[at] = splice(Pair { maternal: maternal[k], paternal: paternal[k] }, masks[at])
    }
  }
}

inline fn plant_at<width>(column: [u64], plants: Size, position: Size) -> [u64; 2 * width] {
  require position < plants
  proved require column.size >= 2 * width * plants

  var words = [u64(0); 2 * width]
  for k in 0..2 * width { words[k] = column[2 * width * position + k] }
  words
}

pub spec fn is_child<width>(
  seeds: [u64],
  seed: Size,
  parents: [u64],
  mother: Size,
  father: Size,
) -> Bool {
  every word in 0..width {
    child = pair_at<width>(seeds, seed, word)
    comes_from(child.maternal, pair_at<width>(parents, mother, word))
      and comes_from(child.paternal, pair_at<width>(parents, father, word))
  }
}
