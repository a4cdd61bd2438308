// Plans for storing seed, and for swapping it among the growers, who are numbered from 0.
import ./share { Share }

// A number of growers, plants, traits, years or trials. A plant's position is kept in 32 bits.
pub const max_count = (1 << 32) - 1
pub type Count = Int where 1 <= it <= max_count

// In a ring, seed comes from the next grower along. In a pool, it comes from any other grower.
pub type Route = ring | pool

// In each year that's a multiple of `interval`, each seed has this chance of coming from elsewhere.
pub data Swap { route: Route, chance: Share, interval: Count }

// Seed that's stored from every garden's plants in year 0, and afresh in each multiple of
// `renewal`. In each year that's a multiple of `interval`, each seed has this chance of being drawn
// from it.
pub data Reserve { chance: Share, interval: Count, renewal: Count? = none, shelf_life: Count }

pub data Plan { swap: Swap? = none, reserve: Reserve? = none }

pub const alone = Plan {}

// The ways that seed comes into a garden. A restart is a draw whose seed is young enough, after one
// whose seed was too old.
pub type Refill = swap | draw | restart

// Returns the swap that takes place before this year's sowing, if there is one.
pub fn Plan.swap_in(self, year: Count) -> Swap? {
  match @swap {
    some(swap) if year % swap.interval == 0 => swap
    else => none
  }
}

// Returns the chance that each of this year's seeds is drawn from the reserve.
pub fn Plan.draw_chance_in(self, year: Count) -> Share {
  claim (result > 0) == @may_draw(year)

  match @reserve {
    some(reserve) if year % reserve.interval == 0 and reserve.can_be_sown_in(year) => reserve.chance
    else => 0
  }
}

// Returns true unless the seed is too old. A renewal in this year comes too late for its sowing.
pub fn Reserve.can_be_sown_in(self, year: Int) -> Bool {
  require year > 0
  claim result == (year <= @year_stored(year - 1) + @shelf_life)

  age = if @renewal is some(renewal) { (year - 1) % renewal + 1 } else { year }
  age <= @shelf_life
}

// Returns the first year of a study this long in which a draw is due, but the seed is too old.
pub fn Plan.first_stale_draw(self, years: Count) -> Count? {
  claim match result {
    some(first) => first <= years
      and @has_stale_draw(first)
      and every year in 1..first { not @has_stale_draw(year) }
    none => every year in 1..=years { not @has_stale_draw(year) }
  }

  reserve = try @reserve
  for year in 1..=years {
    if year % reserve.interval == 0 and not reserve.can_be_sown_in(year) { return year }
  }

  none
}

// Returns true if seed from this year's plants replaces the reserve.
pub fn Plan.renews_in(self, year: Count) -> Bool {
  @reserve is some(reserve) and reserve.renewal is some(renewal) and year % renewal == 0
}

// Returns the year before the last such refill in a study of this length, when the gardens have
// gone longest without one. There's none unless the plan has them, with years in between.
//
// Finding the last restart may look at every year, so don't call this once a year.
pub fn Plan.year_before_last(self, refill: Refill, years: Count) -> Count? {
  claim (result is not none) == @has_gap_before(refill, years)
  claim if result is some(year) {
    year < years and match refill {
      :swap => @swap is some(swap) and is_last_multiple(year + 1, swap.interval, years)
      :draw => @reserve is some(reserve) and is_last_multiple(year + 1, reserve.interval, years)
      :restart => @restarts_in(year + 1)
        and every later in year + 2..=years { not @restarts_in(later) }
    }
  }

  match refill {
    :swap => year_before_last_multiple(try @swap?.interval, years)
    :draw => year_before_last_multiple(try @reserve?.interval, years)
    :restart => @year_before_last_restart(years)
  }
}

fn year_before_last_multiple(interval: Count, years: Count) -> Count? {
  if 2 <= interval <= years { Count(years - years % interval - 1) } else { none }
}

fn Plan.year_before_last_restart(self, years: Count) -> Count? {
  reserve = try @reserve
  for before in reverse reserve.interval..years {
    year = before + 1
    if year % reserve.interval == 0
        and reserve.can_be_sown_in(year)
        and not reserve.can_be_sown_in(year - reserve.interval) {
      return before
    }
  }

  none
}

// Returns the plan as a study would give it.
pub fn Plan.describe(self) -> Text {
  swapping = match @swap {
    some(swap) => "{swap.route.name} {share.format(swap.chance)} {how_often(swap.interval)}"
    none => "alone"
  }

  reserve = @reserve else return swapping
  drawing = "{swapping} with reserve {share.format(reserve.chance)} {how_often(reserve.interval)}"
  renewal = reserve.renewal else return drawing
  "{drawing} renewed {how_often(renewal)}"
}

fn how_often(interval: Count) -> Text {
  if interval == 1 { "every year" } else { "every {interval} years" }
}

// The year of the plants that the seed is from, once any renewal in this year is done.
pub spec fn Reserve.year_stored(self, year: Int) -> Int {
  if @renewal is some(renewal) { year - year % renewal } else { 0 }
}

// There's a reserve, and it's within its shelf life at this year's sowing.
pub spec fn Plan.has_live_reserve(self, year: Int) -> Bool {
  @reserve is some(reserve) and year <= reserve.year_stored(year - 1) + reserve.shelf_life
}

// The plan lets seed be drawn from its reserve in this year.
pub spec fn Plan.may_draw(self, year: Int) -> Bool {
  @reserve is some(reserve)
    and year % reserve.interval == 0
    and reserve.chance > 0
    and @has_live_reserve(year)
}

spec fn Plan.has_stale_draw(self, year: Int) -> Bool {
  @reserve is some(reserve) and year % reserve.interval == 0 and not @has_live_reserve(year)
}

spec fn is_last_multiple(year: Int, interval: Count, years: Int) -> Bool {
  year % interval == 0 and years < year + interval
}

// A draw is due in this year and the seed is young enough, but it was too old for the draw before.
spec fn Plan.restarts_in(self, year: Int) -> Bool {
  @reserve is some(reserve)
    and year > reserve.interval
    and year % reserve.interval == 0
    and @has_live_reserve(year)
    and not @has_live_reserve(year - reserve.interval)
}

// A study of this length has such a refill, in a year that follows one without.
pub spec fn Plan.has_gap_before(self, refill: Refill, years: Int) -> Bool {
  match refill {
    :swap => @swap is some(swap) and 2 <= swap.interval <= years
    :draw => @reserve is some(reserve) and 2 <= reserve.interval <= years
    :restart => any year in 1..=years { @restarts_in(year) }
  }
}

// The plan lets `donor`, who is one of the other growers, send seed to `grower` in this year.
pub spec fn Plan.sends(self, year: Int, growers: Int, donor: Int, grower: Int) -> Bool {
  @swap is some(swap)
    and year % swap.interval == 0
    and swap.chance > 0
    and 0 <= donor < growers
    and donor != grower
    and (swap.route is :pool or donor == grower + 1 or (donor == 0 and grower == growers - 1))
}
