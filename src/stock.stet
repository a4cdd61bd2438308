// The plants in all of the gardens, from one year to the next.
import random { Rng }
import ./column { Shed, is_child, pair_at, run_start }
import ./dice { Dice, seed_draws }
import ./genes { carries }
import ./genome { Segment }
import ./pairing { Layout, Pairing }
import ./plan { Count }
import ./share { Share }
import ./study { Practice }
import ./tape { Tape }

// The plants that are grown under one practice.
pub data Stock<width> {
  selfing: Share,

  // The position of its plan in the nursery's pairings.
  pairing: Size,

  // One for each `width` words of the strings. Any words beyond the last trait mean nothing.
  columns: List<List<u64>>,
}

// One trial of one planting, with a stock for each practice. A trial's crossovers are the same
// under every practice, and drawing them is most of the work, so the stocks grow side by side.
pub type Nursery<width> {
  pub readonly layout: Layout,
  pub readonly stocks: List<Stock<width>>,

  // One for each plan, with the parents of the plants that are growing now.
  pub readonly pairings: List<Pairing>,

  dice: Dice,

  // These are only kept so that a year doesn't have to allocate. The spare column takes the runs of
  // crossovers, and then each stock's seeds.
  fathers: List<u32>,
  masks: List<u64>,
  spare: List<u64>,
}
  claim @fathers.size == @layout.size()
  claim @spare.size == column.length<width>(@layout.size()) and @masks.size == @spare.size
  claim every pairing in @pairings { pairing.layout == @layout }
  claim every stock in @stocks {
    stock.pairing < @pairings.size and stock.columns.all(plants => plants.size == @spare.size)
  }

// Sows every garden from the library's first seed, which is year 0. The tape has a recording of the
// same stream.
pub fn Nursery.sow<width>(
  genome: [Segment],
  layout: Layout,
  practices: [Practice],
  stream: Rng,
  tape: Tape,
  edit shed: Shed,
) -> Nursery<width> {
  var rng = stream
  size = layout.size()
  inbreeding_draws = List.filled_by(size, _ => u32(rng.below(share.whole)))
  var dice = Dice(edit rng), pairings = List<Pairing>(), stocks = List<Stock<width>>()
  for Practice { selfing, plan } in practices {
    pairing = pairings.find_where(known => known.plan == plan) else pairings.size
    if pairing == pairings.size {
      pairings.push(Pairing(layout, plan, tape, size + seed_draws, rng))
    }

    stocks.push(Stock { selfing, pairing, columns: [] })
  }

  var runs = shed.take_column<width>(size), drawn = shed.take_column<width>(size)
  for segments in genome.chunks(width) {
    for word, segment in segments {
      segment.frequencies.fill(edit dice, edit runs[run_start(size, word)..][..2 * size])
    }

    column.gather<width>(runs, size, edit drawn)
    for edit stock in stocks {
      var plants = shed.take_column<width>(size)
      column.inbreed<width>(drawn, inbreeding_draws, settled_inbreeding(stock.selfing), edit plants)
      stock.columns.push(plants)
    }
  }

  Nursery { layout, stocks, pairings, dice, fathers: inbreeding_draws, masks: drawn, spare: runs }
}

pub fn Nursery.clear_away<width>(take self, edit shed: Shed) {
  shed.put_away(@masks)
  shed.put_away(@spare)
  for stock in take @stocks {
    for plants in take stock.columns { shed.put_away(plants) }
  }
}

// A crop that has long selfed at a rate of s has two identical copies of a gene with a chance of
// s / (2 - s). Starting it fully mixed would give a small planting more copies than it really has.
fn settled_inbreeding(selfing: Share) -> Share {
  selfing * share.whole / (2 * share.whole - selfing)
}

// Replaces every plant with one that's grown from saved or swapped seed.
pub fn Nursery.grow<width>(edit self, genome: [Segment], year: Count, tape: Tape) {
  require @stocks.all(stock => stock.columns.size == genome.size.ceil_div(width))
  tested claim every k in 0..@stocks.size {
    @stocks[k].has_proper_parents((old @stocks)[k], @pairings[@stocks[k].pairing], year)
  }

  tested claim every k in 0..@stocks.size {
    @stocks[k].has_nothing_new((old @stocks)[k], @pairings[@stocks[k].pairing], year)
  }

  size = @layout.size()
  for edit pairing in @pairings { pairing.choose(year, tape) }
  for k in 0..genome.size.ceil_div(width) {
    for word, segment in genome[k * width..].first_items(width) {
      segment.crossovers.fill(edit @dice, edit @spare[run_start(size, word)..][..2 * size])
    }

    column.make_masks<width>(@spare, size, k == 0, edit @masks)
    for edit stock in @stocks {
      pairing = @pairings[stock.pairing]
      pairing.find_fathers(stock.selfing, edit @fathers)
      column.breed<width>(stock.columns[k], pairing.mothers[..size], @fathers, @masks, edit @spare)
      swap(edit stock.columns[k], edit @spare)
    }
  }
}

// Every bit comes from the proper parent, at the same position.
spec fn Stock.has_proper_parents<width>(
  self,
  before: Stock<width>,
  pairing: Pairing,
  year: Int,
) -> Bool {
  @columns.size == before.columns.size and every i in 0..pairing.layout.size() {
    pairing.is_allowed(year, i, before.selfing) and every k in 0..@columns.size {
      father = pairing.father(i, before.selfing)
      is_child<width>(@columns[k], i, before.columns[k], pairing.mothers[i], father)
    }
  }
}

// No trait appears from nowhere. A plant has one only if last year it was in the same garden, or in
// one that the plan has sending seed there this year.
spec fn Stock.has_nothing_new<width>(
  self,
  before: Stock<width>,
  pairing: Pairing,
  year: Int,
) -> Bool {
  every k in 0..@columns.size {
    every i in 0..pairing.layout.size() {
      every word in 0..width {
        every at in 0..64 {
          if carries(pair_at<width>(@columns[k], i, word), at) {
            was_within_reach<width>(
              before.columns[k],
              word,
              at,
              pairing,
              year,
              pairing.layout.garden_of(i),
            )
          }
        }
      }
    }
  }
}

// Some plant carried the trait, in the grower's own garden or in one that may send them seed.
spec fn was_within_reach<width>(
  plants: [u64],
  word: Size,
  at: Int,
  pairing: Pairing,
  year: Int,
  grower: Int,
) -> Bool {
  any i in 0..pairing.layout.size() {
    garden = pairing.layout.garden_of(i)
    carries(pair_at<width>(plants, i, word), at)
      and (garden == grower or pairing.plan.sends(year, pairing.layout.growers, garden, grower))
  }
}
