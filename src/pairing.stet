// Chooses the parents of each of next year's plants.
part proofs/pairing

import random { Rng }
import ./plan { Count, Plan, Route, Swap }
import ./share { Share }
import ./tape { Tape, is_doubtful, margin, scale }

// The tape is read for this many seeds at a time.
const batch = 16
type Batch = [u32; batch]

// A reader takes a whole batch even for the last seed. That's up to four rolls for each of its
// seeds, and a pool looks at four more, so the tape needs this many to spare, in whole batches.
const overrun_rolls = 5 * batch

// A pool's next batch can't be loaded until this one shows where it starts, so the tape is fetched
// this far ahead. Eight full batches, or 2 KB, gives it time to reach the cache.
const prefetch_rolls = 8 * 4 * batch

// Every grower has a garden of the same size, and the gardens' plants are stored end to end.
pub data Layout { growers: Count, plants: Count } where i128(growers) * plants <= plan.max_count

pub fn Layout.size(self) -> Size { @growers * @plants }

pub spec fn Layout.garden_of(self, position: Int) -> Int { position / @plants }

// Where the next random roll comes from. The parents are the same either way, but the tape is
// several times faster. A pairing leaves it for good at the first year that it can't settle.
type Source = tape(position: Size) | stream(Rng)

// The parents of each seed under one plan, at every selfing rate.
pub type Pairing {
  pub readonly layout: Layout,
  pub readonly plan: Plan,
  source: Source,

  // A seed's father is its mother's partner, unless its shortened roll stands for a share below the
  // selfing rate. These lists have room for a batch after the last seed.
  pub readonly mothers: List<u32>,
  partners: List<u32>,
  selfing_rolls: List<u32>,

  // The position of the first plant in each seed's own garden. Only reading the tape needs it.
  homes: List<u32>,

  // The seeds that are drawn from the reserve, whose parents are among the plants that it's from.
  pub readonly drawn: List<u32>,

  // The reserve has its own random numbers, so that it doesn't change the other seeds' parents.
  reserve_rng: Rng,
}
  claim @mothers.size == @layout.size() + batch
  claim @partners.size == @mothers.size and @selfing_rolls.size == @mothers.size
  claim if @source is :tape(_) { has_homes(@layout, @homes) }

// `rng` is the tape's stream, after `position` rolls.
pub fn Pairing.new(layout: Layout, plan: Plan, tape: Tape, position: Size, rng: Rng) -> Pairing {
  claim result.layout == layout and result.plan == plan

  var source = Source.stream(rng), homes = List<u32>()

  // A lone plant has no partner to choose, so its rolls aren't spaced as the tape's reader expects.
  if layout.plants > 1 and position + 3 * layout.size() < tape.rolls().size {
    source = :tape(position)
    homes.reserve(layout.size() + batch)
    for grower in 0..layout.growers { homes.grow_by(layout.plants, u32(grower * layout.plants)) }

    homes.grow_by(batch, 0)
  }

  blank = List.filled(layout.size() + batch, u32(0))
  Pairing {
    layout,
    plan,
    source,
    mothers: blank,
    partners: blank,
    selfing_rolls: blank,
    homes,
    drawn: [],
    reserve_rng: branch_from(rng),
  }
}

// Returns an unrelated stream, which is seeded by this one's next number.
fn branch_from(stream: Rng) -> Rng {
  var rng = copy stream
  random.new(rng.next())
}

// The tape is slower than the stream if most of each batch goes to waste.
pub fn gains_from_tape(layout: Layout, plan: Plan) -> Bool {
  if plan.swap is some(swap) and swap.route is :pool and swap.chance > share.whole / 2 {
    return false
  }

  layout.plants > 1 and layout.size() >= batch / 2
}

// Returns a number of rolls that will nearly always be enough for all of these years. Running out
// only costs time, since the stream takes over.
pub fn rolls_needed(layout: Layout, plan: Plan, years: Count) -> i128 {
  needed = 3 * i128(layout.size()) * years + overrun_rolls
  swap = plan.swap else return needed

  // In a swap's year each seed has one more roll, and in a pool each swapped seed has yet another.
  seeds = i128(layout.size()) * (years / swap.interval)
  match swap.route {
    :ring => needed + seeds
    :pool => {
      // Chance may swap more than the average, so allow for a 64th of the seeds and a batch more.
      allowance = seeds / 64 + batch
      needed + seeds + seeds * swap.chance / share.whole + allowance
    }
  }
}

// The seed for this position has both parents in one garden. That's the grower's own, or else one
// that the plan lets them have seed from this year. A drawn seed may be from any garden, but only
// if the plan has a draw this year, and the reserve is within its shelf life.
pub spec fn Pairing.is_allowed(self, year: Int, seed: Int, selfing: Int) -> Bool {
  grower = @layout.garden_of(seed)
  source = @layout.garden_of(@mothers[seed])
  @layout.garden_of(@father(seed, selfing)) == source
    and if @is_drawn(seed) {
      source < @layout.growers and @plan.may_draw(year)
    } else {
      source == grower or @plan.sends(year, @layout.growers, source, grower)
    }
}

pub spec fn Pairing.is_drawn(self, seed: Int) -> Bool {
  any position in @drawn { position == seed }
}

pub spec fn Pairing.follows_plan(self, year: Int) -> Bool {
  every seed in 0..@layout.size() {
    every selfing: Share { @is_allowed(year, seed, selfing) }
  }
}

pub spec fn Pairing.father(self, seed: Int, selfing: Int) -> Int {
  if scale(@selfing_rolls[seed], share.whole) < selfing { @mothers[seed] } else { @partners[seed] }
}

pub fn Pairing.choose(edit self, year: Count, tape: Tape) {
  claim @layout == old @layout and @plan == old @plan

  claim @follows_plan(year)

  // Nothing is selfed at 0% unless it's alone in its garden, and everything is at 100%.
  claim every seed in 0..@layout.size() {
    (@father(seed, 0) != @mothers[seed] or @layout.plants == 1)
      and @father(seed, share.whole) == @mothers[seed]
  }

  @choose_from_gardens(year, tape)
  @draw_from_reserve(@plan.draw_chance_in(year))
}

inline fn Pairing.choose_from_gardens(edit self, year: Count, tape: Tape) {
  claim @layout == old @layout and @plan == old @plan
  claim @has_matched(open_route(@plan.swap_in(year)), @layout.size())

  swap = @plan.swap_in(year)
  var rng = match @source {
    :stream(stream) => stream
    :tape(position) => {
      if @read_year(swap, tape.rolls()[position..]) is some(used) {
        @source = :tape(position + used)
        return
      }

      tape.stream_at(position)
    }
  }

  @roll_year(swap, edit rng)
  @source = :stream(rng)
}

// A drawn seed's parents keep the places that were chosen for them, but in any of the gardens.
fn Pairing.draw_from_reserve(edit self, chance: Share) {
  proved require @has_matched(any_garden(), @layout.size())
  claim @layout == old @layout and @plan == old @plan
  claim @has_matched(any_garden(), @layout.size()) and @differs_only_if_drawn(old self)
  claim chance > 0 or @drawn.size == 0

  @drawn.clear()
  if chance == 0 { return }

  Layout { growers, plants } = @layout
  var rng = @reserve_rng
  for seed in 0..@layout.size() {
    invariant @has_matched(any_garden(), @layout.size()) and @differs_only_if_drawn(old self)

    if rng.below(share.whole) >= chance { continue }
    first = rng.below(growers) * plants
    @mothers[seed] = u32(first + @mothers[seed] % plants)
    @partners[seed] = u32(first + @partners[seed] % plants)
    @drawn.push(u32(seed))
  }

  @reserve_rng = rng
}

pub simd fn Pairing.find_fathers(self, selfing: Share, edit fathers: [u32]) {
  require fathers.size == @layout.size()
  claim every seed in 0..fathers.size { fathers[seed] == @father(seed, selfing) }

  size = fathers.size
  (mothers, partners, rolls) = (@mothers[..size], @partners[..size], @selfing_rolls[..size])
  if selfing == share.whole { return fathers.copy_from(mothers) }

  limit = tape.least_roll(selfing)
  var seed: Size = 0
  while seed + batch <= size {
    var found = [u32(0); batch]
    for k in 0..batch {
      (mother, partner) = (mothers[seed + k], partners[seed + k])
      found[k] = if rolls[seed + k] < limit { mother } else { partner }
    }

    store(found, edit fathers[seed..seed + batch])
    seed += batch
  }

  for last in seed..size {
    (mother, partner) = (mothers[last], partners[last])
    fathers[last] = if rolls[last] < limit { mother } else { partner }
  }
}

fn Pairing.roll_year(edit self, swap: Swap?, edit stream: Rng) {
  claim @layout == old @layout and @plan == old @plan
  claim @has_matched(open_route(swap), @layout.size())

  Layout { growers, plants } = @layout
  var rng = stream
  for grower in 0..growers {
    // The earlier gardens' seeds have their parents.
    invariant @has_matched(open_route(swap), grower * plants)

    for seed in grower * plants..(grower + 1) * plants {
      invariant @has_matched(open_route(swap), seed)

      prove @layout.garden_of(seed) == grower
      var source = grower
      if swap is some(due) and rng.below(share.whole) < due.chance {
        source = choose_donor(due.route, growers, grower, edit rng)
      }

      mother = rng.below(plants)
      @mothers[seed] = u32(source * plants + mother)
      @partners[seed] = u32(source * plants + choose_other(plants, mother, edit rng))
      @selfing_rolls[seed] = tape.least_roll(rng.below(share.whole))
    }
  }

  stream = rng
}

inline fn choose_donor(route: Route, growers: Count, grower: Size, edit rng: Rng) -> Int {
  match route {
    :ring => if grower + 1 == growers { 0 } else { grower + 1 }
    :pool => choose_other(growers, grower, edit rng)
  }
}

// Returns a number below `count` other than `own`, unless there's no other.
inline fn choose_other(count: Count, own: Size, edit rng: Rng) -> Int {
  if count == 1 { return own }
  other = rng.below(count - 1)
  other + Int(other >= own)
}

// Does what `roll_year` does, and returns how many rolls it used. Returns none if they ran out, or
// if any was doubtful.
fn Pairing.read_year(edit self, swap: Swap?, rolls: [u32]) -> Size? {
  proved require has_homes(@layout, @homes)
  claim @is_set_up_as(old self)
  claim if result is not none { @has_matched(open_route(swap), @layout.size()) }

  due = swap else return @read_alone(rolls)

  if due.chance == share.whole { return none }  // It has no limit in 32 bits.

  limit = tape.least_roll(due.chance)
  match due.route {
    :ring => @read_ring(limit, rolls)
    :pool => @read_pool(limit, rolls)
  }
}

// Each seed has a roll for its mother, one for her partner and one for selfing.
simd fn Pairing.read_alone(edit self, rolls: [u32]) -> Size? {
  proved require has_homes(@layout, @homes)
  claim @is_set_up_as(old self)
  claim if result is not none { @has_matched(none, @layout.size()) }

  size = @layout.size()
  if rolls.size < 3 * (size + batch) { return none }

  var margins = [u32.max_value(); batch]
  for seed in 0..size by batch {
    invariant @is_set_up_as(old self) and @has_matched(none, seed)

    @read_batch<3>(seed, rolls[3 * seed..][..3 * batch], @homes_at(seed), edit margins)
  }

  if @has_doubt(margins) { none } else { 3 * size }
}

// Each seed first has a roll for whether it's swapped.
simd fn Pairing.read_ring(edit self, limit: u32, rolls: [u32]) -> Size? {
  proved require has_homes(@layout, @homes)
  spec route = if limit > 0 { some(Route.ring) } else { none }
  claim @is_set_up_as(old self)
  claim if result is not none { @has_matched(route, @layout.size()) }

  size = @layout.size()
  if rolls.size < 4 * (size + batch) { return none }

  (plants, last_home) = (u32(@layout.plants), u32(size - @layout.plants))
  var margins = [u32.max_value(); batch]
  for seed in 0..size by batch {
    invariant @is_set_up_as(old self) and @has_matched(route, seed)

    part = rolls[4 * seed..][..4 * batch]
    var gardens = @homes_at(seed)
    for k in 0..batch {
      next = if gardens[k] == last_home { 0 } else { gardens[k] + plants }
      gardens[k] = if part[4 * k] < limit { next } else { gardens[k] }
    }

    @read_batch<4>(seed, part, gardens, edit margins)
  }

  if @has_doubt(margins) { none } else { 4 * size }
}

// A swapped seed also has a roll for its donor, which shifts all of the later ones. So a batch is
// only right up to the next such seed, and the following batch starts there.
simd fn Pairing.read_pool(edit self, limit: u32, rolls: [u32]) -> Size? {
  proved require has_homes(@layout, @homes)
  spec route = if limit > 0 { some(Route.pool) } else { none }
  claim @is_set_up_as(old self)
  claim if result is not none { @has_matched(route, @layout.size()) }

  size = @layout.size()
  (plants, donors) = (u32(@layout.plants), u32(@layout.growers - 1))
  if donors == 0 or rolls.is_empty() { return none }

  var margins = [u32.max_value(); batch], donor_margin = u32.max_value()
  var seed: Size = 0, at: Size = 0, is_swapped = rolls[0] < limit
  while seed < size {
    invariant @is_set_up_as(old self) and @has_matched(route, seed)
    invariant limit > 0 or not is_swapped

    at += Int(is_swapped)
    if rolls.size - at < 4 * batch + 4 { return none }
    part = rolls[at..][..4 * batch + 4]
    for line in 0..3 { rolls.prefetch(at + prefetch_rolls + batch * line) }

    var gardens = @homes_at(seed)
    other = scale(part[0], donors) * plants
    donor = if other < gardens[0] { other } else { other + plants }
    first_garden = if is_swapped { donor } else { gardens[0] }
    for k in 0..batch {
      gardens[k] = if k == 0 { first_garden } else { gardens[k] }
    }

    donor_margin = min(donor_margin, margin(part[0], donors))
    @read_batch<4>(seed, part[..4 * batch], gardens, edit margins)

    var later_swaps = u32(0)
    for k in 0..batch {
      later_swaps |= if part[4 * k + 4] < limit { u32(1) << k } else { 0 }
    }

    count = min(later_swaps.trailing_zeros() + 1, min(batch, size - seed))
    (seed, at, is_swapped) = (seed + count, at + 4 * count, later_swaps != 0)
  }

  if @has_doubt(margins) or is_doubtful(donor_margin, donors) { none } else { at }
}

inline fn Pairing.homes_at(self, seed: Size) -> Batch {
  claim every k in 0..batch { result[k] == @homes[seed + k] }

  part = @homes[seed..][..batch]
  var homes = [u32(0); batch]
  for k in 0..batch { homes[k] = part[k] }
  homes
}

// Chooses a batch's parents in these gardens, from the last three of each seed's `spacing` rolls.
inline fn Pairing.read_batch<spacing>(
  edit self,
  seed: Size,
  rolls: [u32],
  gardens: Batch,
  edit margins: Batch,
) {
  require rolls.size == spacing * batch
  proved require @layout.plants > 1
  claim @is_set_up_as(old self)
  claim every i in 0..seed {
    @mothers[i] == (old @mothers)[i] and @partners[i] == (old @partners)[i]
  }

  claim every i in seed..seed + batch {
    is_couple(@layout, gardens[i - seed], @mothers[i], @partners[i])
  }

  plants = u32(@layout.plants)
  var rows = [[u32(0); batch]; spacing]
  for row in 0..spacing {
    for k in 0..batch { rows[row][k] = rolls[batch * row + k] }
  }

  var mothers = every_nth<spacing>(rows, spacing - 3)
  var partners = every_nth<spacing>(rows, spacing - 2)
  selfing = every_nth<spacing>(rows, spacing - 1)
  for k in 0..batch {
    margins[k] = min(margins[k], min(margin(mothers[k], plants), margin(partners[k], plants - 1)))
    (mother, other) = (scale(mothers[k], plants), scale(partners[k], plants - 1))
    mothers[k] = gardens[k] + mother
    partners[k] = gardens[k] + other + if other >= mother { 1 } else { 0 }
  }

  store(mothers, edit @mothers[seed..][..batch])
  store(partners, edit @partners[seed..][..batch])
  store(selfing, edit @selfing_rolls[seed..][..batch])
}

inline fn every_nth<n>(rows: [Batch; n], first: Size) -> Batch {
  var items = [u32(0); batch]
  for k in 0..batch {
    items[k] = rows[(n * k + first) / batch][(n * k + first) % batch]
  }

  items
}

inline fn store(values: Batch, edit list: [u32]) {
  for k in 0..batch { list[k] = values[k] }
}

inline fn Pairing.has_doubt(self, margins: Batch) -> Bool {
  var least = u32.max_value()
  for k in 0..batch { least = min(least, margins[k]) }
  is_doubtful(least, u32(@layout.plants))
}
