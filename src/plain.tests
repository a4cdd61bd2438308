// The plain version of the trials. It follows one plan at one selfing rate, a word at a time, on
// one core. It rolls the same random numbers as the program, so their totals have to be equal.
import random { Rng }
import ./ledger { Totals }
import ./plan { Plan }
import ./recheck { Recheck }
import ./study { Study }
import ./trials { Sampling }

// A word for each 64 traits.
type Plant { maternal: List<u64>, paternal: List<u64> }

// Eight xoshiro256++ generators, whose states are `lanes[k]`.
type Dice { lanes: [[u64; 4]; 8] }

fn Dice.new(edit rng: Rng) -> Dice {
  var lanes = [[u64(0); 4]; 8]
  for part in 0..4 {
    for edit state in lanes { state[part] = rng.next() }
  }

  Dice { lanes }
}

fn Dice.roll(edit self, lane: Int) -> u64 {
  [a, b, c, d] = @lanes[lane]
  @lanes[lane] = [a ^ b ^ d, a ^ b ^ c, a ^ c ^ (b <<% 17), (b ^ d).rotate_left(45)]
  (a +% d).rotate_left(23) +% a
}

// Returns `count` words, in which bit i is 1 with chances[i]. They're made eight at a time, from
// twelve rolls of the dice, and as many more as it takes to settle every bit.
fn Dice.sample(edit self, chances: [Int], count: Int) -> List<u64> {
  certain = bits_where(chances, chance => chance == 1_000_000)
  uncertain = bits_where(chances, chance => 0 < chance < 1_000_000)
  digits = List.filled_by(32, place => {
    bits_where(chances, chance => (chance << (place + 1)) / 1_000_000 % 2 == 1)
  })

  var words = List<u64>()
  while words.size < count {
    var row = [certain; 8], unsettled = [uncertain; 8]
    for place, digit in digits {
      if place >= 12 and unsettled == [0; 8] { break }
      for lane in 0..8 {
        roll = @roll(lane)
        row[lane] |= unsettled[lane] & roll & digit
        unsettled[lane] &= ~roll
      }
    }

    words.extend(row)
  }

  words
}

fn bits_where(chances: [Int], is_set: fn(Int) -> Bool) -> u64 {
  var bits = u64(0)
  for at, chance in chances {
    if is_set(chance) { bits |= u64(1) << at }
  }

  bits
}

fn sow(study: Study, size: Int, selfing: Int, edit rng: Rng) -> (List<Plant>, Dice) {
  inbreeding = selfing * 1_000_000 / (2_000_000 - selfing)
  is_inbred = List.filled_by(size, _ => rng.below(1_000_000) < inbreeding)
  var dice = Dice(edit rng), plants = List.filled(size, Plant { maternal: [], paternal: [] })
  frequencies = study.frequencies().map(frequency => Int(frequency))
  for chances in frequencies.chunks(64) {
    words = dice.sample(chances, 2 * size)
    for i, edit plant in plants {
      plant.maternal.push(words[i])
      plant.paternal.push(if is_inbred[i] { words[i] } else { words[size + i] })
    }
  }

  (plants, dice)
}

// Returns the positions of each seed's mother and father.
pub fn choose_parents(
  growers: Int,
  plants: Int,
  selfing: Int,
  plan: Plan,
  year: Int,
  edit rng: Rng,
) -> List<(Int, Int)> {
  List.filled_by(growers * plants, seed => {
    var source = seed / plants
    if plan.swap is some(swap)
        and year % swap.interval == 0
        and rng.below(1_000_000) < swap.chance {
      source = match swap.route {
        :ring => (source + 1) % growers
        :pool => another(growers, source, edit rng)
      }
    }

    mother = rng.below(plants)
    other = another(plants, mother, edit rng)
    father = if rng.below(1_000_000) < selfing { mother } else { other }
    (source * plants + mother, source * plants + father)
  })
}

// Gives each drawn seed parents in any garden of the stored plants, which are numbered after the
// growing ones.
fn draw_seeds(growers: Int, plants: Int, chance: Int, edit matings: [(Int, Int)], edit rng: Rng) {
  for edit mating in matings {
    if rng.below(1_000_000) < chance {
      first = (growers + rng.below(growers)) * plants
      mating = (first + mating.0 % plants, first + mating.1 % plants)
    }
  }
}

fn another(count: Int, own: Int, edit rng: Rng) -> Int {
  if count == 1 { return own }
  other = rng.below(count - 1)
  if other < own { other } else { other + 1 }
}

fn breed(study: Study, parents: [Plant], matings: [(Int, Int)], edit dice: Dice) -> List<Plant> {
  traits = study.trait_count()
  crossovers = List.filled_by(traits, at => {
    is_first = at == 0 or at * study.chromosomes / traits > (at - 1) * study.chromosomes / traits
    if is_first { 500_000 } else { Int(study.crossover) }
  })

  // All of the eggs come first, and then the pollen.
  sources = matings.map(mating => mating.0) + matings.map(mating => mating.1)
  var gametes = List.filled(sources.size, List<u64>()), masks = List.filled(sources.size, u64(0))
  for word in 0..traits.ceil_div(64) {
    changes = dice.sample(crossovers[64 * word..].first_items(64), sources.size)
    for i, source in sources {
      var mask = changes[i] ^ (masks[i] >> 63)
      for span in [1, 2, 4, 8, 16, 32] { mask ^= mask <<% span }
      parent = parents[source]
      gametes[i].push((parent.maternal[word] & ~mask) | (parent.paternal[word] & mask))
      masks[i] = mask
    }
  }

  List.filled_by(matings.size, i => {
    Plant { maternal: gametes[i], paternal: gametes[matings.size + i] }
  })
}

// Returns how many of these plants carry each trait.
fn carriers(study: Study, plants: [Plant]) -> List<Int> {
  List.filled_by(study.trait_count(), at => {
    plants.count(
      plant => ((plant.maternal[at / 64] | plant.paternal[at / 64]) >> (at % 64)) & 1 == 1
    )
  })
}

// Returns the last year in which draws start again, by aging the seed a year at a time.
pub fn last_restart(plan: Plan, years: Int) -> Int? {
  reserve = try plan.reserve
  var age = 0, was_too_old = false, last: Int? = none
  for year in 1..=years {
    age += 1
    if year % reserve.interval == 0 {
      is_too_old = age > reserve.shelf_life
      if was_too_old and not is_too_old { last = year }
      was_too_old = is_too_old
    }

    if reserve.renewal == age { age = 0 }
  }

  last
}

pub fn run(study: Study, plants: Int, selfing: Int, plan: Plan, sampling: Sampling) -> Totals {
  var totals = run_to_end(study, plants, selfing, plan, sampling)

  // The year before the last swap, or the last draw, is counted just as if the study had ended
  // then.
  for (recheck, given) in [
    (Recheck.before_swap, plan.swap?.interval),
    (Recheck.before_draw, plan.reserve?.interval),
  ] {
    interval = given else continue
    var last = 0
    while last + interval <= study.years { last += interval }
    if interval >= 2 and last > 0 {
      shorter = Study { ..study, years: last - 1 }
      totals.recheck_successes[Int(recheck)] =
        run_to_end(shorter, plants, selfing, plan, sampling).successes
    }
  }

  if last_restart(plan, study.years) is some(last) {
    shorter = Study { ..study, years: last - 1 }
    totals.recheck_successes[Int(Recheck.before_restart)] =
      run_to_end(shorter, plants, selfing, plan, sampling).successes
  }

  if study.target.scope is :library and plan.reserve is not none {
    totals.recheck_successes[Int(Recheck.growing_only)] =
      run_to_end(study, plants, selfing, plan, sampling, counts_reserve: false).successes
  }

  totals
}

pub fn run_to_end(
  study: Study,
  plants: Int,
  selfing: Int,
  plan: Plan,
  sampling: Sampling,
  counts_reserve: Bool = true,
) -> Totals {
  years = study.census_years()
  traits = study.trait_count()
  group_of = List.filled_by(study.groups.size, k => List.filled(study.groups[k].count, k)).join([])
  var totals = Totals {
    lost_by_growers: List.filled(years.size, 0),
    lost_by_library: List.filled(years.size, 0),
    lost_by_group: List.filled(study.groups.size, 0),
  }

  for trial in 0..sampling.trials {
    var rng = random.stream(sampling.seed, trial)
    (founders, first_dice) = sow(study, study.growers * plants, selfing, edit rng)
    var crop = founders, dice = copy first_dice
    var stored = founders, stored_in = 0, ahead = copy rng
    var reserve_rng = random.new(ahead.next())
    for year in 1..=study.years {
      var matings = choose_parents(study.growers, plants, selfing, plan, year, edit rng)
      if plan.reserve is some(reserve)
          and year % reserve.interval == 0
          and year <= stored_in + reserve.shelf_life {
        draw_seeds(study.growers, plants, reserve.chance, edit matings, edit reserve_rng)
      }

      crop = breed(study, crop + stored, matings, edit dice)
      if plan.reserve?.renewal is some(renewal) and year % renewal == 0 {
        (stored, stored_in) = (crop, year)
      }

      k = years.find(year) else continue
      gardens = crop.chunks(plants).map(garden => carriers(study, garden))
      library = List.filled(1, carriers(study, crop))
      lasts = plan.reserve is some(reserve) and year + 1 <= stored_in + reserve.shelf_life
      held = if lasts and counts_reserve { crop + stored } else { crop }
      with_reserve = List.filled(1, carriers(study, held))
      totals.lost_by_growers[k] += gardens.sum(counts => counts.count(count => count == 0))
      totals.lost_by_library[k] += with_reserve[0].count(count => count == 0)
      if year < study.years { continue }

      (judged, growing) = if study.target.scope is :grower {
        (gardens, gardens)
      } else {
        (with_reserve, library)
      }

      for at in 0..traits {
        totals.lost_by_group[group_of[at]] += judged.count(counts => counts[at] == 0)
        for garden, counts in judged {
          totals.at_risk += Int(counts[at] > 0 and growing[garden][at] <= study.at_risk)
        }
      }

      kept = judged.map(counts => counts.count(count => count > 0))
      var is_on_target = kept.all(count => count * 1_000_000 >= study.target.traits * traits)
      for at in 0..traits {
        is_named = study.target.must_keep.has(study.groups[group_of[at]].name)
        if is_named and judged.any(counts => counts[at] == 0) { is_on_target = false }
      }

      totals.successes += Int(is_on_target)
    }
  }

  totals
}
