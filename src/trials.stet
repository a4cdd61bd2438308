// Runs a study's seeded trials on all cores.
import parallel
import random
import ./census { Census }
import ./genes { word_bits }
import ./genome { Segment }
import ./pairing { Layout }
import ./plan { Count }
import ./share
import ./stock { Nursery, Stock }
import ./study { Practice, Study }

const batches = 64

// Stocks grow side by side only as far as they fit in this much memory, on each core.
const nursery_bytes = 32 << 20

pub data Sampling { trials: Count, seed: Int }

// Each number is a sum over the trials. Those with no year are for the last, in the target's scope.
pub data Totals {
  // These have an item for each census year. The first is also summed over the growers.
  lost_by_growers: List<Int>,
  lost_by_library: List<Int>,
  lost_by_trait: List<Int>,
  at_risk: Int = 0,

  // The number of trials that ended with enough traits.
  successes: Int = 0,
}

// What all of a study's trials have in common.
data Setup {
  study: read Study,
  genome: List<Segment>,
  census_years: List<Count>,
  practices: List<Practice>,
  nursery_bytes: Size,
}

// Returns a list for each planting, with the totals for each of the study's practices.
//
// Each trial has a random stream of its own, so the totals don't depend on which core runs it, or
// on what else the study compares.
pub fn run(study: Study, sampling: Sampling, memory: Size = nursery_bytes) -> List<List<Totals>> {
  setup = Setup {
    study,
    genome: genome.segments(study.frequencies(), study.chromosomes, study.crossover),
    census_years: study.census_years(),
    practices: study.practices(),
    nursery_bytes: memory,
  }

  empty = Totals {
    lost_by_growers: List.filled(setup.census_years.size, 0),
    lost_by_library: List.filled(setup.census_years.size, 0),
    lost_by_trait: List.filled(study.trait_count(), 0),
  }

  parallel.fold(
    sampling.trials,
    batches,
    List.filled(study.plantings.size, List.filled(setup.practices.size, empty)),
    (edit totals, trial) => setup.run_trial(random.stream(sampling.seed, trial), edit totals),
    (edit totals, take batch) => {
      for i, row in batch {
        for k, part in row { totals[i][k].add(part) }
      }
    },
  )
}

fn Setup.run_trial(self, stream: random.Rng, edit totals: [List<Totals>]) {
  for i, plants in @study.plantings {
    layout = Layout { growers: @study.growers, plants }

    // A plant has 16 bytes for each word of its strings, and 12 for its parents.
    at_once = max(1, @nursery_bytes / layout.size() / (16 * @genome.size + 12))
    for first in 0..@practices.size by at_once {
      end = min(first + at_once, @practices.size)
      var nursery = Nursery.sow(@genome, layout, @practices[first..end], stream)
      @follow(edit nursery, edit totals[i][first..end])
    }
  }
}

// Grows the nursery to the last year, and adds each stock's losses to its totals.
fn Setup.follow(self, edit nursery: Nursery, edit totals: [Totals]) {
  var year = 0
  for k, census_year in @census_years {
    while year < census_year {
      year += 1
      nursery.grow(@genome, year)
    }

    for i, stock in nursery.stocks { totals[i].add_census(self, k, stock, nursery.layout) }
  }
}

fn Totals.add_census(edit self, setup: Setup, k: Size, stock: Stock, layout: Layout) {
  Study { at_risk, target, .. } = setup.study
  @lost_by_growers[k] += Census.of(stock, layout, setup.genome, :grower, at_risk, (_, _) => {}).lost
  @lost_by_library[k] += Census.of(
    stock,
    layout,
    setup.genome,
    :library,
    at_risk,
    (_, _) => {},
  ).lost
  if k + 1 < setup.census_years.size { return }

  last = Census.of(stock, layout, setup.genome, target.scope, at_risk, (word, lost) => {
    count_bits(lost, edit @lost_by_trait[word * word_bits..])
  })

  traits = @lost_by_trait.size
  @at_risk += last.at_risk
  @successes += Int(share.is_reached(target.traits, traits - last.worst, traits))
}

// Adds 1 to counts[i] for each bit i that's set.
fn count_bits(word: u64, edit counts: [Int]) {
  var rest = word
  while rest != 0 {
    counts[rest.trailing_zeros()] += 1
    rest &= rest - 1
  }
}

fn Totals.add(edit self, other: Totals) {
  for k, lost in other.lost_by_growers { @lost_by_growers[k] += lost }
  for k, lost in other.lost_by_library { @lost_by_library[k] += lost }
  for at, lost in other.lost_by_trait { @lost_by_trait[at] += lost }
  @at_risk += other.at_risk
  @successes += other.successes
}
