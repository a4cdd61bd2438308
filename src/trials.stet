// Runs a study's seeded trials for one way of keeping seed, on all cores.
import parallel
import random
import ./census { Census }
import ./genes { word_bits }
import ./genome { Segment }
import ./pairing { Practice }
import ./plan { Count }
import ./share
import ./stock { Stock }
import ./study { Study }

const batches = 64

pub data Sampling { trials: Count, seed: Int }

// Each number is a sum over the trials. Those with no year are for the last, in the target's scope.
pub data Totals {
  // These have an item for each census year. The first is also summed over the growers.
  lost_by_growers: List<Int>,
  lost_by_library: List<Int>,
  lost_by_trait: List<Int>,
  at_risk: Int = 0,

  // The number of trials that ended with enough traits.
  successes: Int = 0,
}

// Each trial has a random stream of its own, so the totals don't depend on which core runs it, or
// on what else the study compares.
pub fn run(study: Study, practice: Practice, sampling: Sampling) -> Totals {
  segments = genome.segments(study.frequencies(), study.chromosomes, study.crossover)
  years = study.census_years()
  empty = Totals {
    lost_by_growers: List.filled(years.size, 0),
    lost_by_library: List.filled(years.size, 0),
    lost_by_trait: List.filled(study.trait_count(), 0),
  }

  parallel.fold(
    sampling.trials,
    batches,
    empty,
    (edit totals, trial) => {
      totals.add_trial(study, segments, years, practice, random.stream(sampling.seed, trial))
    },
    (edit totals, take batch) => totals.add(batch),
  )
}

fn Totals.add_trial(
  edit self,
  study: Study,
  segments: [Segment],
  census_years: [Count],
  practice: Practice,
  stream: random.Rng,
) {
  var rng = stream
  var stock = Stock.sow(segments, practice, edit rng), year = 0
  for k, census_year in census_years {
    while year < census_year {
      year += 1
      stock.grow(segments, year, edit rng)
    }

    @lost_by_growers[k] += Census.of(stock, segments, :grower, study.at_risk, (_, _) => {}).lost
    @lost_by_library[k] += Census.of(stock, segments, :library, study.at_risk, (_, _) => {}).lost
  }

  last = Census.of(stock, segments, study.target.scope, study.at_risk, (word, lost) => {
    count_bits(lost, edit @lost_by_trait[word * word_bits..])
  })

  traits = @lost_by_trait.size
  @at_risk += last.at_risk
  @successes += Int(share.is_reached(study.target.traits, traits - last.worst, traits))
}

// Adds 1 to counts[i] for each bit i that's set.
fn count_bits(word: u64, edit counts: [Int]) {
  var rest = word
  while rest != 0 {
    counts[rest.trailing_zeros()] += 1
    rest &= rest - 1
  }
}

fn Totals.add(edit self, other: Totals) {
  for k, lost in other.lost_by_growers { @lost_by_growers[k] += lost }
  for k, lost in other.lost_by_library { @lost_by_library[k] += lost }
  for at, lost in other.lost_by_trait { @lost_by_trait[at] += lost }
  @at_risk += other.at_risk
  @successes += other.successes
}
