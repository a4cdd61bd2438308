// The plants in all of the gardens, from one year to the next.
import random { Rng }
import ./dice { Dice }
import ./genes { Pair, carries, is_child }
import ./genome { Segment }
import ./pairing { Layout, Pairing }
import ./plan { Count }
import ./share { Share }
import ./study { Practice }

// The plants that are grown under one practice.
pub data Stock {
  selfing: Share,

  // The position of its plan in the nursery's pairings.
  pairing: Size,

  // columns[w][i] is word w of plant i's two strings, so that work on a word runs down one list.
  columns: List<List<Pair>>,
}

// One trial of one planting, with a stock for each practice. A trial's crossovers are the same
// under every practice, and drawing them is most of the work, so the stocks grow side by side.
pub type Nursery {
  pub readonly layout: Layout,
  pub readonly stocks: List<Stock>,

  // One for each plan, with the parents of the plants that are growing now.
  pub readonly pairings: List<Pairing>,

  dice: Dice,

  // These are only kept so that a year doesn't have to allocate. The last two have a word for each
  // egg, and then one for each pollen grain.
  fathers: List<u32>,
  seeds: List<Pair>,
  crossovers: List<u64>,
  masks: List<u64>,
}
  claim @fathers.size == @layout.size() and @seeds.size == @fathers.size
  claim every pairing in @pairings { pairing.layout == @layout }
  claim every stock in @stocks {
    stock.pairing < @pairings.size and stock.columns.all(column => column.size == @seeds.size)
  }

// Sows every garden from the library's first seed, which is year 0.
pub fn Nursery.sow(
  genome: [Segment],
  layout: Layout,
  practices: [Practice],
  stream: Rng,
) -> Nursery {
  var rng = stream
  size = layout.size()
  inbreeding_draws = List.filled_by(size, _ => u32(rng.below(share.whole)))
  var dice = Dice(edit rng), pairings = List<Pairing>(), stocks = List<Stock>()
  for Practice { selfing, plan } in practices {
    pairing = pairings.find_where(known => known.plan == plan) else pairings.size
    if pairing == pairings.size { pairings.push(Pairing(layout, plan, rng)) }
    stocks.push(Stock { selfing, pairing, columns: [] })
  }

  var words = List.filled(2 * size, u64(0))
  for segment in genome {
    segment.frequencies.fill(edit dice, edit words)
    for edit stock in stocks {
      inbreeding = settled_inbreeding(stock.selfing)
      stock.columns.push(List.filled_by(size, i => {
        is_inbred = inbreeding_draws[i] < inbreeding
        Pair { maternal: words[i], paternal: if is_inbred { words[i] } else { words[size + i] } }
      }))
    }
  }

  Nursery {
    layout,
    stocks,
    pairings,
    dice,
    fathers: inbreeding_draws,
    seeds: List.filled(size, Pair { maternal: 0, paternal: 0 }),
    crossovers: words,
    masks: List.filled(2 * size, u64(0)),
  }
}

// A crop that has long selfed at a rate of s has two identical copies of a gene with a chance of
// s / (2 - s). Starting it fully mixed would give a small planting more copies than it really has.
fn settled_inbreeding(selfing: Share) -> Share {
  selfing * share.whole / (2 * share.whole - selfing)
}

// Replaces every plant with one that's grown from saved or swapped seed.
pub fn Nursery.grow(edit self, genome: [Segment], year: Count) {
  require @stocks.all(stock => stock.columns.size == genome.size)
  tested claim every k in 0..@stocks.size {
    @stocks[k].has_proper_parents((old @stocks)[k], @pairings[@stocks[k].pairing], year)
  }

  tested claim every k in 0..@stocks.size {
    @stocks[k].has_nothing_new((old @stocks)[k], @pairings[@stocks[k].pairing], year)
  }

  size = @layout.size()
  for edit pairing in @pairings { pairing.choose(year) }
  @masks.fill(0)
  for word, segment in genome {
    segment.crossovers.fill(edit @dice, edit @crossovers)
    for i, edit mask in @masks { mask = genes.crossover_mask(@crossovers[i], mask) }
    for edit stock in @stocks {
      pairing = @pairings[stock.pairing]
      pairing.find_fathers(stock.selfing, edit @fathers)
      edit column = stock.columns[word]
      genes.breed(column, pairing.mothers, @fathers, @masks[..size], @masks[size..], edit @seeds)
      swap(edit column, edit @seeds)
    }
  }
}

// Every bit comes from the proper parent, at the same position.
spec fn Stock.has_proper_parents(self, before: Stock, pairing: Pairing, year: Int) -> Bool {
  @columns.size == before.columns.size and every i in 0..pairing.layout.size() {
    pairing.is_allowed(year, i, before.selfing) and every word in 0..@columns.size {
      father = pairing.father(i, before.selfing)
      is_child(@columns[word][i], before.columns[word], pairing.mothers[i], father)
    }
  }
}

// No trait appears from nowhere. A plant has one only if last year it was in the same garden, or in
// one that the plan has sending seed there this year.
spec fn Stock.has_nothing_new(self, before: Stock, pairing: Pairing, year: Int) -> Bool {
  every word in 0..@columns.size {
    every i in 0..pairing.layout.size() {
      every at in 0..64 {
        if carries(@columns[word][i], at) {
          was_within_reach(before.columns[word], at, pairing, year, pairing.layout.garden_of(i))
        }
      }
    }
  }
}

// Some plant carried the trait, in the grower's own garden or in one that may send them seed.
spec fn was_within_reach(
  plants: [Pair],
  at: Int,
  pairing: Pairing,
  year: Int,
  grower: Int,
) -> Bool {
  any i in 0..plants.size {
    garden = pairing.layout.garden_of(i)
    carries(plants[i], at)
      and (garden == grower or pairing.plan.sends(year, pairing.layout.growers, garden, grower))
  }
}
