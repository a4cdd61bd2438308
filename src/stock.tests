import ./column { pair_at }
import ./genes { Pair }
import ./plan { Count, Reserve, Swap, alone }
import ./tape { Spacing }

// With nothing on the tape, a nursery rolls its numbers as it goes.
fn blank_tape() -> Tape { Tape(Spacing(0)) }

// Returns a nursery with just one stock.
fn sown(
  genome: [Segment],
  growers: Count,
  plants: Count,
  selfing: Share,
  plan: Plan = alone,
) -> Nursery<2> {
  var shed = Shed()
  Nursery.sow<2>(
    genome,
    Layout { growers, plants },
    [Practice { selfing, plan }],
    random.new(1),
    blank_tape(),
    edit shed,
  )
}

fn even_genome(traits: Size, frequency: Share) -> List<Segment> {
  genome.segments(List.filled(traits, frequency), traits, 0)
}

// Returns one word of every plant.
fn Nursery.pairs<width>(self, word: Size) -> List<Pair> {
  List.filled_by(
    @layout.size(),
    i => pair_at<width>(@stocks[0].columns[word / width], i, word % width),
  )
}

fn carried_in(plants: [Pair]) -> u64 {
  var traits = u64(0)
  for plant in plants { traits |= plant.maternal | plant.paternal }
  traits
}

// Returns the share of all positions at which a plant's two strings differ.
fn Nursery.mixed_share<width>(self, words: Size) -> F64 {
  plants = List.filled_by(words, word => @pairs(word)).join([])
  F64(plants.sum(plant => (plant.maternal ^ plant.paternal).count_ones())) / F64(64 * plants.size)
}

test "the first planting has the given frequency, and is as inbred as its crop" {
  // 2p(1 - p) is 0.32, and selfing leaves 1 - s / (2 - s) of that.
  (selfing, mixed) = each((0, 0.32), (500_000, 0.2133), (1_000_000, 0.0))
  nursery = sown(even_genome(128, 200_000), 50, 100, selfing)
  copies = nursery.pairs(1).sum(plant => plant.maternal.count_ones() + plant.paternal.count_ones())
  expect (F64(copies) / 640_000.0 - 0.2).abs() < 0.003
  expect (nursery.mixed_share(2) - mixed).abs() < 0.01
}

// The textbook recurrence for the chance that two copies of a gene descend from one. They're in the
// same plant for `inbreeding`, and in two different plants for `kinship`.
fn inbreeding_after(years: Int, plants: F64, selfing: F64) -> F64 {
  var inbreeding = selfing / (2.0 - selfing), kinship = 0.0
  for _ in 0..years {
    same_parent = (1.0 + inbreeding) / 2.0
    inbreeding = selfing * same_parent + (1.0 - selfing) * kinship
    kinship = same_parent / plants + (1.0 - 1.0 / plants) * kinship
  }

  inbreeding
}

expect inbreeding_after(4, 2.0, 0.0) == 0.5  // Wright's figure for a line of full siblings.

test "variety fades as fast as theory says" {
  (plants, percent) = each((2, 0), (4, 25), (5, 70))
  segments = even_genome(64, 500_000)
  var nursery = sown(segments, 2000, plants, percent * 10_000)
  for _ in 1..=4 { nursery.grow(segments, blank_tape()) }
  expected = 1.0 - inbreeding_after(4, F64(plants), F64(percent) / 100.0)
  expect (nursery.mixed_share(1) / 0.5 - expected).abs() < 0.015
}

test "crossovers happen at the given rate, even between words" {
  // There are two chromosomes of 70 traits. Every plant starts with one string of 0s and one of 1s,
  // so that its eggs and pollen show their masks.
  segments = genome.segments(List.filled(140, Share(1)), 2, 100_000)
  var nursery = sown(segments, 1, 5000, 0)
  for edit plants in nursery.stocks[0].columns {
    for at, edit word in plants {
      word = if at % 4 < 2 { 0 } else { u64.max_value() }
    }
  }

  nursery.grow(segments, blank_tape())

  (first, second, rate) = each((0, 1, 0.1), (63, 64, 0.1), (69, 70, 0.5), (127, 129, 0.18))
  (left, right) = (nursery.pairs(first / 64), nursery.pairs(second / 64))
  var changes = 0
  for i in 0..5000 {
    (a, b) = (left[i], right[i])
    changes += Int((a.maternal >> (first % 64)) & 1 != (b.maternal >> (second % 64)) & 1)
    changes += Int((a.paternal >> (first % 64)) & 1 != (b.paternal >> (second % 64)) & 1)
  }

  expect (F64(changes) / 10_000.0 - rate).abs() < 0.02
}

test "a lost trait does return through a swap, and only then" {
  segments = even_genome(64, 200_000)
  swap = Swap { route: :ring, chance: 500_000, interval: 3 }
  var returns = 0
  var nursery = sown(segments, 3, 4, 0, Plan { swap })
  for year in 1..=12 {
    own = carried_in(nursery.pairs(0)[..4])
    neighbor = carried_in(nursery.pairs(0)[4..8])
    nursery.grow(segments, blank_tape())
    returned = carried_in(nursery.pairs(0)[..4]) & ~own
    expect returned & ~neighbor == 0 and (year % 3 == 0 or returned == 0)
    returns += returned.count_ones()
  }

  expect returns > 0
}

test "a lost trait does return through a draw, and only while the seed lasts" {
  segments = even_genome(64, 200_000)
  reserve = Reserve { chance: 500_000, interval: 3, shelf_life: 6 }
  var nursery = sown(segments, 1, 4, 0, Plan { reserve }), years = List<Int>()
  founding = carried_in(nursery.pairs(0))
  for year in 1..=12 {
    own = carried_in(nursery.pairs(0))
    nursery.grow(segments, blank_tape())
    returned = carried_in(nursery.pairs(0)) & ~own
    expect returned & ~founding == 0
    if returned != 0 { years.push(year) }
  }

  expect years == [3, 6]
}
