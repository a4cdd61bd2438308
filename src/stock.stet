// The plants in all of the gardens, from one year to the next.
part proofs/stock

import random { Rng }
import ./column { Shed, has_masks, is_child, is_spliced, pair_in, run_start }
import ./dice { Dice, seed_rolls }
import ./genes { carries }
import ./genome { Segment }
import ./pairing { Layout, Pairing }
import ./plan { Plan }
import ./share { Share }
import ./study { Practice }
import ./tape { Tape }

// The plants that are grown under one practice.
pub data Stock<width> {
  practice: Practice,

  // The position of its plan in the nursery's pairings.
  pairing: Size,

  // One for each `width` words of the strings. Any words beyond the last trait mean nothing.
  columns: List<List<u64>>,

  // The columns of the plants that its reserve's seed is from, if it has a reserve. That never runs
  // out, so a seed is only bred from them when it's drawn.
  stored: List<List<u64>> = [],
}

// One column's crossovers in one year, and the masks that were made of them.
spec data Splicing { crossovers: List<u64>, masks: List<u64> }

// The first planting is year 0.
type Year = Int where 0 <= it <= plan.max_count

// One trial of one planting, with a stock for each practice. A trial's crossovers are the same
// under every practice, and rolling them is most of the work, so the stocks grow side by side.
pub type Nursery<width> {
  pub readonly layout: Layout,
  pub readonly stocks: List<Stock<width>>,

  // The year of the plants that are growing now.
  pub readonly year: Year,

  // One for each plan, with the parents of the plants that are growing now.
  pub readonly pairings: List<Pairing>,

  // This year's, for each column.
  splicings: ProofOnly<List<Splicing>>,
  dice: Dice,

  // These are only kept so that a year doesn't have to allocate. The spare column takes the runs of
  // crossovers, and then each stock's seeds.
  fathers: List<u32>,
  masks: List<u64>,
  spare: List<u64>,
}
  claim @fathers.size == @layout.size()
  claim @spare.size == column.length<width>(@layout.size()) and @masks.size == @spare.size
  claim every pairing in @pairings { pairing.layout == @layout }
  claim every stock in @stocks {
    stock.pairing < @pairings.size and stock.columns.all(plants => plants.size == @spare.size)
  }
  claim every stock in @stocks { @pairings[stock.pairing].plan == stock.practice.plan }

// Sows every garden from the library's first seed, which is year 0. The tape has a recording of the
// same stream.
pub fn Nursery.sow<width>(
  genome: [Segment],
  layout: Layout,
  practices: [Practice],
  stream: Rng,
  tape: Tape,
  edit shed: Shed,
) -> Nursery<width> {
  claim result.year == 0 and result.layout == layout and result.stocks.size == practices.size
  claim every k, stock in result.stocks {
    stock.practice == practices[k] and stock.columns.size == genome.size.ceil_div(width)
  }

  claim every stock in result.stocks {
    stock.practice.plan.reserve is none or stock.stored == stock.columns
  }

  var rng = stream
  size = layout.size()
  inbreeding_rolls = List.filled_by(size, _ => u32(rng.below(share.whole)))
  var dice = Dice(edit rng), pairings = List<Pairing>(), stocks = List<Stock<width>>()
  for practice in practices {
    pairing = pairings.find_where(known => known.plan == practice.plan) else pairings.size
    if pairing == pairings.size {
      pairings.push(Pairing(layout, practice.plan, tape, size + seed_rolls, rng))
    }

    stocks.push(Stock { practice, pairing, columns: [] })
  }

  var runs = shed.take_column<width>(size), founders = shed.take_column<width>(size)
  for k in 0..genome.size.ceil_div(width) {
    invariant stocks.size == practices.size and every s, stock in stocks {
      stock.is_for(practices[s], pairings)
        and stock.columns.size == k
        and (stock.practice.plan.reserve is none or stock.stored == stock.columns)
        and every plants in stock.columns { plants.size == runs.size }
    }

    for word, segment in genome[k * width..].first_items(width) {
      segment.frequencies.fill(edit dice, edit runs[run_start(size, word)..][..2 * size])
    }

    column.gather<width>(runs, size, edit founders)
    for edit stock in stocks {
      var plants = shed.take_column<width>(size)
      inbreeding = settled_inbreeding(stock.practice.selfing)
      column.inbreed<width>(founders, inbreeding_rolls, inbreeding, edit plants)
      if stock.practice.plan.reserve is not none {
        var stored = shed.take_column<width>(size)
        stored.copy_from(plants)
        stock.stored.push(stored)
      }

      stock.columns.push(plants)
    }
  }

  // Sowing has finished with its three working lists, and they're just the sizes that growing
  // needs. So they're reused to save allocating, and each year overwrites them before it reads
  // them.
  Nursery {
    layout,
    stocks,
    year: 0,
    pairings,
    splicings: proof_only([]),
    dice,
    fathers: inbreeding_rolls,
    masks: founders,
    spare: runs,
  }
}

pub fn Nursery.clear_away<width>(take self, edit shed: Shed) {
  shed.put_away(@masks)
  shed.put_away(@spare)
  for stock in take @stocks {
    for plants in take stock.columns { shed.put_away(plants) }
    for plants in take stock.stored { shed.put_away(plants) }
  }
}

// A crop that has long selfed at a rate of s has two identical copies of a gene with a chance of
// s / (2 - s). Starting it fully mixed would give a small planting more copies than it really has.
fn settled_inbreeding(selfing: Share) -> Share {
  selfing * share.whole / (2 * share.whole - selfing)
}

// Goes on to the next year, replacing every plant with one that's grown from saved, swapped or
// stored seed. Then it renews any reserves that are due.
pub fn Nursery.grow<width>(edit self, genome: [Segment], tape: Tape) {
  require @stocks.all(stock => stock.columns.size == genome.size.ceil_div(width))
  claim @year == old @year + 1 and @is_laid_out_as(old self)
  claim every k in 0..@stocks.size {
    @stocks[k].has_proper_parents((old @stocks)[k], @pairings[@stocks[k].pairing], @year)
  }

  claim every k in 0..@stocks.size { @stocks[k].has_nothing_new((old @stocks)[k], @layout, @year) }

  claim every k in 0..@stocks.size { @stocks[k].is_renewed_on_time((old @stocks)[k], @year) }

  // Whatever the plan means, a trait that the whole library has lost never returns, and nor does
  // one that a grower has lost, in a year with no swap or draw.
  claim every k in 0..@stocks.size {
    @stocks[k].holds_nothing_new((old @stocks)[k], @layout, @year)
  }

  claim every k in 0..@stocks.size {
    every grower in 0..@layout.growers {
      @stocks[k].regains_only_in_refills((old @stocks)[k], @layout, @year, grower)
    }
  }

  // Each seed has one mask for its egg and one for its pollen, which run the whole length of its
  // strings, and every stock's seeds are spliced by them.
  claim @splicings.size == genome.size.ceil_div(width)
    and are_joined<width>(@splicings, @layout.size())
  claim every k in 0..@stocks.size {
    @stocks[k].follows_masks((old @stocks)[k], @pairings[@stocks[k].pairing], @splicings)
  }

  @year += 1
  @splicings = proof_only([])
  @choose_parents(tape)
  spec chosen = @pairings
  for k in 0..genome.size.ceil_div(width) {
    // Every column is bred from the same parents.
    invariant @year == old @year + 1 and @is_laid_out_as(old self) and identical(@pairings, chosen)
    invariant @splicings.size == k and are_joined<width>(@splicings, @layout.size())
    invariant every s in 0..@stocks.size {
      every c in 0..@stocks[s].columns.size {
        (now, was) = (@stocks[s].columns[c], (old @stocks)[s].columns[c])
        if c < k {
          are_children<width>(
            now,
            was,
            (old @stocks)[s].stored_column(c),
            @pairings[@stocks[s].pairing],
            @stocks[s].practice.selfing,
            @splicings[c].masks,
          )
        } else {
          now == was
        }
      }
    }

    @roll_masks(genome, k)
    @breed_column(k)
  }

  @renew_reserves()

  prove every k in 0..@stocks.size {
    @stocks[k].has_proper_parents((old @stocks)[k], @pairings[@stocks[k].pairing], @year)
  }

  prove every k in 0..@stocks.size {
    @stocks[k].has_nothing_new((old @stocks)[k], @layout, @year)
  } by {
    proper_parents_bring_nothing_new<width>(
      @stocks[k],
      (old @stocks)[k],
      @pairings[@stocks[k].pairing],
      @year,
    )
  }

  prove every k in 0..@stocks.size {
    @stocks[k].holds_nothing_new((old @stocks)[k], @layout, @year)
  } by {
    library_regains_nothing<width>(@stocks[k], (old @stocks)[k], @layout, @year)
  }

  prove every k in 0..@stocks.size {
    every grower in 0..@layout.growers {
      @stocks[k].regains_only_in_refills((old @stocks)[k], @layout, @year, grower)
    }
  } by {
    garden_regains_nothing<width>(@stocks[k], (old @stocks)[k], @layout, @year, grower)
  }
}

inline fn Nursery.choose_parents<width>(edit self, tape: Tape) {
  require @year > 0
  claim @year == old @year and @layout == old @layout and identical(@stocks, old @stocks)
  claim every pairing in @pairings { pairing.follows_plan(@year) }

  for edit pairing in @pairings { pairing.choose(@year, tape) }
}

inline fn Nursery.roll_masks<width>(edit self, genome: [Segment], k: Size) {
  proved require @splicings.size == k and are_joined<width>(@splicings, @layout.size())
  proved require k == 0 or @splicings[k - 1].masks == @masks
  claim @splicings.size == k + 1 and are_joined<width>(@splicings, @layout.size())
  claim @splicings[k].masks == @masks
    and every c in 0..k { @splicings[c].masks == (old @splicings)[c].masks }

  size = @layout.size()
  for word, segment in genome[k * width..].first_items(width) {
    segment.crossovers.fill(edit @dice, edit @spare[run_start(size, word)..][..2 * size])
  }

  column.make_masks<width>(@spare, size, k == 0, edit @masks)
  @splicings = proof_only(@splicings + [Splicing { crossovers: @spare, masks: @masks }])
}

inline fn Nursery.breed_column<width>(edit self, k: Size) {
  claim @is_laid_out_as(old self)
  claim every s in 0..@stocks.size {
    @stocks[s].has_bred((old @stocks)[s], k, @pairings[(old @stocks)[s].pairing], @masks)
  }

  for edit stock in @stocks {
    stock.breed(k, @pairings[stock.pairing], @masks, edit @fathers, edit @spare)
  }
}

inline fn Stock.breed<width>(
  edit self,
  k: Size,
  pairing: Pairing,
  masks: [u64],
  edit fathers: [u32],
  edit spare: List<u64>,
) {
  claim @has_bred(old self, k, pairing, masks) and spare.size == (old spare).size

  pairing.find_fathers(@practice.selfing, edit fathers)
  mothers = pairing.mothers[..fathers.size]
  column.breed<width>(@columns[k], mothers, fathers, masks, edit spare)

  // Drawn seeds are bred over again, so that the first pass has no choice to make for each seed.
  if not pairing.drawn.is_empty() {
    column.breed_some<width>(@stored[k], mothers, fathers, masks, pairing.drawn, edit spare)
  }

  swap(edit @columns[k], edit spare)
}

inline fn Nursery.renew_reserves<width>(edit self) {
  require @year > 0
  claim @is_laid_out_as(old self) and @year == old @year
  claim identical(@pairings, old @pairings) and identical(@splicings, old @splicings)
  claim every s in 0..@stocks.size {
    @stocks[s].columns == (old @stocks)[s].columns
      and @stocks[s].is_renewed_on_time((old @stocks)[s], @year)
  }

  for edit stock in @stocks {
    if stock.practice.plan.renews_in(@year) { copy_columns(stock.columns, edit stock.stored) }
  }
}

fn copy_columns(from: [List<u64>], edit to: [List<u64>]) {
  require to.size == from.size
  claim to == from

  for k, edit plants in to { plants.copy_from(from[k]) }
}

// It has the same gardens, and the same stocks under the same practices.
pub spec fn Nursery.is_laid_out_as<width>(self, before: Nursery<width>) -> Bool {
  @layout == before.layout and @stocks.size == before.stocks.size and every k in 0..@stocks.size {
    @stocks[k].practice == before.stocks[k].practice
      and @stocks[k].pairing == before.stocks[k].pairing
      and @stocks[k].columns.size == before.stocks[k].columns.size
  }
}

// The reserve is from this year's plants if a renewal was due. Otherwise it has the same seed as
// before, which dates from the same year.
spec fn Stock.is_renewed_on_time<width>(self, before: Stock<width>, year: Int) -> Bool {
  reserve = before.practice.plan.reserve else return true
  if reserve.renewal is some(renewal) and year % renewal == 0 {
    @stored == @columns and reserve.year_stored(year) == year
  } else {
    @stored == before.stored and reserve.year_stored(year) == reserve.year_stored(year - 1)
  }
}

spec fn Stock.stored_column<width>(self, k: Int) -> [u64] {
  if 0 <= k < @stored.size { @stored[k] } else { [] }
}

// Column `k` of the plants that this seed's parents are among.
spec fn Stock.parents_of<width>(self, pairing: Pairing, seed: Int, k: Int) -> [u64] {
  require 0 <= k < @columns.size

  if pairing.is_drawn(seed) { @stored_column(k) } else { @columns[k] }
}

// Every bit comes from the proper parent, at the same position.
spec fn Stock.has_proper_parents<width>(
  self,
  before: Stock<width>,
  pairing: Pairing,
  year: Int,
) -> Bool {
  Practice { selfing, plan } = before.practice
  pairing.plan == plan
    and @columns.size == before.columns.size
    and every i in 0..pairing.layout.size() {
      pairing.is_allowed(year, i, selfing) and every k in 0..@columns.size {
        father = pairing.father(i, selfing)
        is_child<width>(
          @columns[k],
          i,
          before.parents_of(pairing, i, k),
          pairing.mothers[i],
          father,
        )
      }
    }
}

// In each column, every seed's masks follow its crossovers, and carry on from the column before.
spec fn are_joined<width>(splicings: [Splicing], seeds: Int) -> Bool {
  every k in 0..splicings.size {
    before = if k == 0 { none } else { some(splicings[k - 1].masks[..]) }
    every i in 0..seeds {
      has_masks<width>(splicings[k].masks, i, splicings[k].crossovers, seeds, before)
    }
  }
}

spec fn Stock.follows_masks<width>(
  self,
  before: Stock<width>,
  pairing: Pairing,
  splicings: [Splicing],
) -> Bool {
  @columns.size == splicings.size
    and before.columns.size == splicings.size
    and every k in 0..splicings.size {
      every i in 0..pairing.layout.size() {
        father = pairing.father(i, before.practice.selfing)
        is_spliced<width>(
          @columns[k],
          i,
          before.parents_of(pairing, i, k),
          pairing.mothers[i],
          father,
          splicings[k].masks,
        )
      }
    }
}

// No trait appears from nowhere. A plant has one only if last year it was in the same garden, or in
// one that the plan has sending seed there this year, or if it's in a reserve that may be drawn on.
spec fn Stock.has_nothing_new<width>(
  self,
  before: Stock<width>,
  layout: Layout,
  year: Int,
) -> Bool {
  opaque
  @columns.size == before.columns.size and every k in 0..@columns.size {
    every i in 0..layout.size() {
      every word in 0..width {
        every at in 0..64 {
          if carries(pair_in(@columns[k], width, i, word), at) {
            was_within_reach<width>(
              before.columns[k],
              word,
              at,
              layout,
              before.practice.plan,
              year,
              layout.garden_of(i),
            )
              or (before.practice.plan.may_draw(year)
                and is_carried<width>(before.stored_column(k), layout, word, at))
          }
        }
      }
    }
  }
}

spec fn Stock.regains_only_in_refills<width>(
  self,
  before: Stock<width>,
  layout: Layout,
  year: Int,
  grower: Int,
) -> Bool {
  (before.practice.plan.swap is some(swap) and swap.chance > 0 and year % swap.interval == 0)
    or before.practice.plan.may_draw(year)
    or @regains_nothing(before, grower * layout.plants, (grower + 1) * layout.plants)
}

// The library has no trait that it lacked the year before.
spec fn Stock.holds_nothing_new<width>(
  self,
  before: Stock<width>,
  layout: Layout,
  year: Int,
) -> Bool {
  opaque
  @columns.size == before.columns.size and every k in 0..@columns.size {
    every word in 0..width {
      every at in 0..64 {
        if @holds(layout, year, k, word, at) { before.holds(layout, year - 1, k, word, at) }
      }
    }
  }
}

// The library has the trait growing, or in a reserve that could be sown next year.
spec fn Stock.holds<width>(self, layout: Layout, year: Int, k: Int, word: Int, at: Int) -> Bool {
  require 0 <= k < @columns.size

  is_carried<width>(@columns[k], layout, word, at)
    or (@practice.plan.has_live_reserve(year + 1)
      and is_carried<width>(@stored_column(k), layout, word, at))
}

spec fn is_carried<width>(plants: [u64], layout: Layout, word: Int, at: Int) -> Bool {
  any i in 0..layout.size() { carries(pair_in(plants, width, i, word), at) }
}

// The plants from `first` up to `end` have no trait that they all lacked before.
spec fn Stock.regains_nothing<width>(self, before: Stock<width>, first: Int, end: Int) -> Bool {
  opaque
  @columns.size == before.columns.size and every k in 0..@columns.size {
    every word in 0..width {
      every at in 0..64 {
        every i in first..end {
          if carries(pair_in(@columns[k], width, i, word), at) {
            any j in first..end { carries(pair_in(before.columns[k], width, j, word), at) }
          }
        }
      }
    }
  }
}

// Some plant carried the trait, in the grower's own garden or in one that may send them seed.
spec fn was_within_reach<width>(
  plants: [u64],
  word: Int,
  at: Int,
  layout: Layout,
  plan: Plan,
  year: Int,
  grower: Int,
) -> Bool {
  any i in 0..layout.size() {
    garden = layout.garden_of(i)
    carries(pair_in(plants, width, i, word), at)
      and (garden == grower or plan.sends(year, layout.growers, garden, grower))
  }
}
