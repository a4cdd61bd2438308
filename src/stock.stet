// The plants in all of the gardens, from one year to the next.
import random { Rng }
import ./dice { Dice }
import ./genes { Mating, Pair, carries, is_child }
import ./genome { Segment }
import ./pairing { Practice }
import ./plan { Count }
import ./share { Share }

pub type Stock {
  pub readonly practice: Practice,

  // columns[w][i] is word w of plant i's two strings, so that work on a word runs down one list.
  pub readonly columns: List<List<Pair>>,

  // The parents of the plants that are growing now. They mean nothing in year 0.
  pub readonly matings: List<Mating>,

  dice: Dice,

  // These are only kept so that a year doesn't have to allocate. The last two have a word for each
  // egg, and then one for each pollen grain.
  seeds: List<Pair>,
  crossovers: List<u64>,
  masks: List<u64>,
}
  claim @matings.size == @practice.layout.size() and @seeds.size == @matings.size
  claim every column in @columns { column.size == @matings.size }

// Sows every garden from the library's first seed, which is year 0.
pub fn Stock.sow(genome: [Segment], practice: Practice, edit rng: Rng) -> Stock {
  size = practice.layout.size()
  inbreeding = settled_inbreeding(practice.selfing)
  is_inbred = List.filled_by(size, _ => rng.below(share.whole) < inbreeding)
  var dice = Dice(edit rng)
  var columns = List<List<Pair>>(), words = List.filled(2 * size, u64(0))
  for segment in genome {
    segment.frequencies.fill(edit dice, edit words)
    columns.push(List.filled_by(size, i => {
      Pair { maternal: words[i], paternal: if is_inbred[i] { words[i] } else { words[size + i] } }
    }))
  }

  Stock {
    practice,
    columns,
    matings: List.filled(size, Mating { mother: 0, father: 0 }),
    dice,
    seeds: List.filled(size, Pair { maternal: 0, paternal: 0 }),
    crossovers: words,
    masks: List.filled(2 * size, u64(0)),
  }
}

// A crop that has long selfed at a rate of s has two identical copies of a gene with a chance of
// s / (2 - s). Starting it fully mixed would give a small planting more copies than it really has.
fn settled_inbreeding(selfing: Share) -> Share {
  selfing * share.whole / (2 * share.whole - selfing)
}

// Replaces every plant with one that's grown from saved or swapped seed.
pub fn Stock.grow(edit self, genome: [Segment], year: Count, edit rng: Rng) {
  require genome.size == @columns.size
  claim @practice == old @practice and @columns.size == (old @columns).size

  // Every bit comes from the proper parent, at the same position.
  claim every i in 0..@matings.size { @practice.allows(year, i, @matings[i]) }
  claim every word in 0..@columns.size {
    every i in 0..@matings.size {
      is_child(@columns[word][i], (old @columns)[word], @matings[i])
    }
  }

  // No trait appears from nowhere. A plant has one only if last year it was in the same garden, or
  // in one that the plan has sending seed there this year.
  claim every word in 0..@columns.size {
    every i in 0..@matings.size {
      every at in 0..64 {
        if carries(@columns[word][i], at) {
          was_within_reach((old @columns)[word], at, @practice, year, @practice.layout.garden_of(i))
        }
      }
    }
  }

  size = @matings.size
  @practice.choose_parents(year, edit rng, edit @matings)
  @masks.fill(0)
  for word, segment in genome {
    segment.crossovers.fill(edit @dice, edit @crossovers)
    for i, edit mask in @masks { mask = genes.crossover_mask(@crossovers[i], mask) }
    genes.breed(@columns[word], @matings, @masks[..size], @masks[size..], edit @seeds)
    swap(edit @columns[word], edit @seeds)
  }
}

// Some plant carried the trait, in the grower's own garden or in one that may send them seed.
spec fn was_within_reach(
  plants: [Pair],
  at: Int,
  practice: Practice,
  year: Int,
  grower: Int,
) -> Bool {
  any i in 0..plants.size {
    garden = practice.layout.garden_of(i)
    carries(plants[i], at)
      and (garden == grower or practice.plan.sends(year, practice.layout.growers, garden, grower))
  }
}
