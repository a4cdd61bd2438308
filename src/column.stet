// A column has `width` words of every plant's two strings: first the maternal words of a plant, and
// then its paternal ones. At a width of 4, that's one cache line and one vector for each plant.
import ./dice { lanes }
import ./genes { Pair, comes_from, crossover_mask, splice }

// Returns a column of 0s. It has room for a whole number of rows of plants.
pub fn blank<width>(plants: Size) -> List<u64> { List.filled(length<width>(plants), u64(0)) }

pub fn length<width>(plants: Size) -> Size { 2 * width * plants.round_up(lanes) }

pub inline fn pair_at<width>(column: [u64], plant: Size, word: Size) -> Pair {
  first = 2 * width * plant
  Pair { maternal: column[first + word], paternal: column[first + width + word] }
}

// Random words are drawn in runs, each of which has one word for every egg and then one for every
// pollen grain. This returns where a run starts, in a list that's as long as a column.
pub fn run_start(plants: Size, word: Size) -> Size { 2 * word * plants.round_up(lanes) }

// Makes the masks for a column of eggs and pollen, from runs of crossovers. Unless it's the first
// column, they carry on from the masks that were there.
pub simd fn make_masks<width>(crossovers: [u64], plants: Size, is_first: Bool, edit masks: [u64]) {
  run_size = run_start(plants, 1)
  for first in 0..plants by lanes {
    edit tile = masks[2 * width * first..][..2 * width * lanes]
    var rows = [[u64(0); lanes]; 2 * width]
    for side in 0..2 {
      var row = [u64(0); lanes]
      if not is_first {
        for k in 0..lanes { row[k] = tile[2 * width * k + width * side + width - 1] }
      }

      for word in 0..width {
        changes = crossovers[word * run_size + side * plants + first..][..lanes]
        for k in 0..lanes { row[k] = crossover_mask(changes[k], row[k]) }
        rows[width * side + word] = row
      }
    }

    for k in 0..lanes {
      for word in 0..2 * width { tile[2 * width * k + word] = rows[word][k] }
    }
  }
}

// Fills in a column of seeds, from the same column of their parents.
pub simd fn breed<width>(
  parents: [u64],
  mothers: [u32],
  fathers: [u32],
  masks: [u64],
  edit seeds: [u64],
) {
  require fathers.size == mothers.size, parents.size >= 2 * width * mothers.size
  require masks.size == parents.size, seeds.size == parents.size
  tested claim every i in 0..mothers.size {
    is_child<width>(seeds, i, parents, mothers[i], fathers[i])
  }

  for i in 0..mothers.size {
    mother = plant_at<width>(parents, mothers.size, mothers[i])
    father = plant_at<width>(parents, mothers.size, fathers[i])
    var maternal = [u64(0); 2 * width], paternal = [u64(0); 2 * width]
    for k in 0..2 * width {
      maternal[k] = if k < width { mother[k] } else { father[k - width] }
    }

    for k in 0..2 * width {
      paternal[k] = if k < width { mother[k + width] } else { father[k] }
    }

    for k in 0..2 * width {
      at = 2 * width * i + k
      seeds[at] = splice(Pair { maternal: maternal[k], paternal: paternal[k] }, masks[at])
    }
  }
}

inline fn plant_at<width>(column: [u64], plants: Size, position: Size) -> [u64; 2 * width] {
  require position < plants, column.size >= 2 * width * plants

  var words = [u64(0); 2 * width]
  for k in 0..2 * width { words[k] = column[2 * width * position + k] }
  words
}

pub spec fn is_child<width>(
  seeds: [u64],
  seed: Size,
  parents: [u64],
  mother: Size,
  father: Size,
) -> Bool {
  every word in 0..width {
    child = pair_at<width>(seeds, seed, word)
    comes_from(child.maternal, pair_at<width>(parents, mother, word))
      and comes_from(child.paternal, pair_at<width>(parents, father, word))
  }
}
