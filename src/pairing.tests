import ./plan { Swap }

data Mating { mother: u32, father: u32 }

fn matings_in(year: Count, layout: Layout, selfing: Share, plan: Plan) -> List<Mating> {
  var pairing = Pairing(layout, plan, random.new(1)), fathers = List.filled(layout.size(), u32(0))
  pairing.choose(year)
  pairing.find_fathers(selfing, edit fathers)
  List.filled_by(fathers.size, i => Mating { mother: pairing.mothers[i], father: fathers[i] })
}

// Returns how many of grower 3's 6,000 seeds came from each of the four gardens.
fn sources(year: Count, route: Route) -> List<Int> {
  swap = Swap { route, chance: 300_000, interval: 5 }
  layout = Layout { growers: 4, plants: 6000 }
  seeds = matings_in(year, layout, 0, :swapping(swap))[18_000..]
  List.filled_by(4, garden => seeds.count(seed => seed.mother / 6000 == garden))
}

// True if a count is within five standard deviations of its mean.
fn is_near(count: Int, mean: Int) -> Bool { (count - mean).abs() <= 5 * mean.isqrt() }

test "plants are selfed at the given rate, and never by accident" {
  percent = each(0, 30, 100)
  layout = Layout { growers: 5000, plants: 2 }
  matings = matings_in(1, layout, percent * 10_000, :alone)
  expect is_near(matings.count(seed => seed.mother == seed.father), percent * 100)
  expect is_near(matings.count(seed => seed.mother != seed.father), (100 - percent) * 100)
}

test "a lone plant pollinates itself" {
  layout = Layout { growers: 2, plants: 1 }
  expect matings_in(1, layout, 0, :alone)
    == [Mating { mother: 0, father: 0 }, Mating { mother: 1, father: 1 }]
}

test "every two plants in a garden are equally likely to be crossed" {
  layout = Layout { growers: 4000, plants: 3 }
  matings = matings_in(1, layout, 0, :alone)
  for (mother, father) in [(0, 1), (0, 2), (1, 0), (1, 2), (2, 0), (2, 1)] {
    expect is_near(
      matings.count(seed => seed.mother % 3 == mother and seed.father % 3 == father),
      2000,
    )
  }
}

test "in a ring, the last grower gets seed from the first" {
  counts = sources(10, :ring)
  expect is_near(counts[0], 1800) and counts[1] == 0 and counts[2] == 0
}

test "in a pool, seed comes evenly from all of the others" {
  expect sources(5, :pool)[..3].all(count => is_near(count, 600))
}

test "no seed moves between swaps" {
  expect sources(each(1, 4, 6), each(Route.all)) == [0, 0, 0, 6000]
}
