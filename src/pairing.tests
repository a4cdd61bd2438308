import ./plain
import ./plan { Reserve, alone }
import ./tape { recording }

data Mating { mother: u32, father: u32 }

fn Pairing.matings(self, selfing: Share) -> List<Mating> {
  var fathers = List.filled(@layout.size(), u32(0))
  @find_fathers(selfing, edit fathers)
  List.filled_by(fathers.size, i => Mating { mother: @mothers[i], father: fathers[i] })
}

fn chosen_in(year: Count, layout: Layout, plan: Plan) -> Pairing {
  tape = recording(random.new(1), rolls_needed(layout, plan, year))
  var pairing = Pairing(layout, plan, tape, 0, random.new(1))
  pairing.choose(year, tape)
  pairing
}

fn matings_in(year: Count, layout: Layout, selfing: Share, plan: Plan) -> List<Mating> {
  chosen_in(year, layout, plan).matings(selfing)
}

// Returns how many of grower 3's 6,000 seeds came from each of the four gardens.
fn sources(year: Count, route: Route) -> List<Int> {
  swap = Swap { route, chance: 300_000, interval: 5 }
  layout = Layout { growers: 4, plants: 6000 }
  seeds = matings_in(year, layout, 0, Plan { swap })[18_000..]
  List.filled_by(4, garden => seeds.count(seed => seed.mother / 6000 == garden))
}

// True if a count is within five standard deviations of its mean.
fn is_near(count: Int, mean: Int) -> Bool { (count - mean).abs() <= 5 * mean.isqrt() }

test "plants are selfed at the given rate, and never by accident" {
  percent = each(0, 30, 100)
  layout = Layout { growers: 5000, plants: 2 }
  matings = matings_in(1, layout, percent * 10_000, alone)
  expect is_near(matings.count(seed => seed.mother == seed.father), percent * 100)
  expect is_near(matings.count(seed => seed.mother != seed.father), (100 - percent) * 100)
}

test "a lone plant pollinates itself" {
  layout = Layout { growers: 2, plants: 1 }
  expect matings_in(1, layout, 0, alone)
    == [Mating { mother: 0, father: 0 }, Mating { mother: 1, father: 1 }]
}

test "every two plants in a garden are equally likely to be crossed" {
  layout = Layout { growers: 4000, plants: 3 }
  matings = matings_in(1, layout, 0, alone)
  for (mother, father) in [(0, 1), (0, 2), (1, 0), (1, 2), (2, 0), (2, 1)] {
    expect is_near(
      matings.count(seed => seed.mother % 3 == mother and seed.father % 3 == father),
      2000,
    )
  }
}

test "in a ring, the last grower gets seed from the first" {
  counts = sources(10, :ring)
  expect is_near(counts[0], 1800) and counts[1] == 0 and counts[2] == 0
}

test "in a pool, seed comes evenly from all of the others" {
  expect sources(5, :pool)[..3].all(count => is_near(count, 600))
}

test "no seed moves between swaps" {
  expect sources(each(1, 4, 6), each(Route.all)) == [0, 0, 0, 6000]
}

test "seeds are drawn at the given rate, evenly from every garden, and selfed as usual" {
  swap = each(none, some(Swap { route: :ring, chance: share.whole, interval: 1 }))
  reserve = Reserve { chance: 400_000, interval: 1, shelf_life: 1 }
  pairing = chosen_in(1, Layout { growers: 4, plants: 6000 }, Plan { swap, reserve })
  matings = pairing.matings(250_000)
  drawn = pairing.drawn.filter(seed => seed >= 18_000).map(seed => matings[seed])
  expect is_near(drawn.size, 2400) and is_near(drawn.count(seed => seed.mother == seed.father), 600)
  for garden in 0..4 {
    expect is_near(
      drawn.count(seed => seed.mother / 6000 == garden and seed.father / 6000 == garden),
      600,
    )
  }
}

test "the seeds that aren't drawn have the parents that they'd have with no reserve" {
  (layout, plan) = (Layout { growers: 3, plants: 20 }, each_plan())
  reserve = Reserve { chance: 500_000, interval: 1, shelf_life: 2 }
  pairing = chosen_in(2, layout, Plan { ..plan, reserve })
  without = matings_in(2, layout, 400_000, plan)
  for seed, mating in pairing.matings(400_000) {
    expect mating == without[seed] or pairing.drawn.has(u32(seed))
  }
}

fn years_with_draws(interval: Count, renewal: Count?, shelf_life: Count) -> List<Int> {
  plan = Plan { reserve: Reserve { chance: share.whole, interval, renewal, shelf_life } }
  layout = Layout { growers: 1, plants: 3 }
  List.filled_by(12, k => k + 1).filter(year => not chosen_in(year, layout, plan).drawn.is_empty())
}

test "seed is drawn in multiples of the interval, unless it's too old" {
  expect years_with_draws(1, none, 3) == [1, 2, 3]
  expect years_with_draws(5, none, 10) == [5, 10]
  expect years_with_draws(1, 5, 2) == [1, 2, 6, 7, 11, 12]
  expect years_with_draws(4, 4, 4) == [4, 8, 12]
  expect years_with_draws(4, 4, 3) == []
}

// Checks four years against the plain version, and returns how many were read from the tape.
fn years_on_tape(layout: Layout, plan: Plan, stream: Rng, tape_size: i128) -> Int {
  tape = recording(stream, tape_size)
  var pairing = Pairing(layout, plan, tape, 0, stream), rng = copy stream, years = 0
  for year in 1..=4 {
    pairing.choose(year, tape)
    expect pairing.matings(400_000).map(seed => (Int(seed.mother), Int(seed.father)))
      == plain.choose_parents(layout.growers, layout.plants, 400_000, plan, year, edit rng)
    years += Int(pairing.source is :tape(_))
  }

  years
}

fn each_plan() -> Plan {
  if each(true, false) { return alone }
  chance = each(0, 100_000, 999_999)
  Plan { swap: Swap { route: each(Route.all), chance, interval: each(1, 2) } }
}

test "the tape lasts, and gives the plain version's parents" {
  layout = Layout { growers: each(2, 5), plants: each(2, 16, 37) }
  plan = each_plan()
  expect years_on_tape(layout, plan, random.new(1), rolls_needed(layout, plan, 4)) == 4
}

test "the parents are the same if the tape runs out" {
  layout = Layout { growers: 3, plants: 20 }
  expect years_on_tape(layout, each_plan(), random.new(1), each(0, 200, 400, 600)) < 4
}

// Returns a stream in which the roll at this position is `roll`.
fn stream_with(roll: u64, position: Int) -> Rng {
  // These undo the multiplications by 9 and 5 that make a roll from b.
  var b = (roll *% 0x8e38_e38e_38e3_8e39).rotate_right(7) *% 0xcccc_cccc_cccc_cccd
  var a = u64(0x1234_5678_9abc_def1), c = u64(0x0fed_cba9_8765_4321), d = u64(0x1357_9bdf_0246_8ace)
  for _ in 0..position {
    mixed = d.rotate_right(45)
    var earlier_b = b ^ c
    for span in [17, 34] { earlier_b ^= earlier_b <<% span }
    a ^= mixed
    (b, c, d) = (earlier_b, b ^ earlier_b ^ a, mixed ^ earlier_b)
  }

  Rng.from_stand_in((a, b, c, d)) else panic("that's a valid state")
}

test "a doubtful roll is settled by the whole stream" {
  // Each roll is just over a third of the way up, and its top 32 bits are just under.
  roll = u64.max_value() / 3 + 1000
  ring = Plan { swap: Swap { route: :ring, chance: 100_000, interval: 1 } }
  pool = Plan { swap: Swap { route: :pool, chance: 999_999, interval: 1 } }

  // The rolls are in the second year, for a mother, a partner or a donor.
  (plan, plants, position) = each(
    (alone, 3, 12 * 3 + 33),
    (alone, 4, 16 * 3 + 46),
    (ring, 3, 12 * 4 + 45),
    (pool, 3, 12 * 5 + 57),
    (pool, 5, 20 * 5 + 96),
  )

  stream = stream_with(roll, position)
  expect recording(stream, 1000).rolls()[position] == roll >> 32
  expect years_on_tape(Layout { growers: 4, plants }, plan, stream, 1000) <= 1
}
