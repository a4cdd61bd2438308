// Runs a study's seeded trials on all cores.
import parallel
import random
import ./census { Census, Losses }
import ./column { Shed }
import ./dice { seed_draws }
import ./genome { GroupPart, Segment }
import ./pairing { Layout, draws_needed, gains_from_tape }
import ./plan { Count }
import ./share
import ./stock { Nursery }
import ./study { Practice, Study }
import ./tape { Spacing, Tape }

// Each batch of trials keeps its own totals until the end. More batches keep the cores busier, so
// there are as many as fit in this much memory, within these bounds.
const totals_bytes = 16 << 20
const fewest_batches = 8
const most_batches = 64

// Stocks grow side by side only as far as they fit in this much memory, on each core.
const nursery_bytes = 32 << 20

// A tape holds up to this many draws, in 4 MB. A trial that needs more draws the rest as it goes.
const longest_tape = 1 << 20

pub data Sampling { trials: Count, seed: Int }

// Each number is a sum over the trials. Those with no year are for the last, in the target's scope.
pub data Totals {
  // These have an item for each census year. The first is also summed over the growers.
  lost_by_growers: List<Int>,
  lost_by_library: List<Int>,

  // This has an item for each of the study's groups of traits.
  lost_by_group: List<Int>,
  at_risk: Int = 0,

  // The number of trials that ended with enough traits.
  successes: Int = 0,
}

// What all of a study's trials have in common.
data Setup {
  study: read Study,
  trait_count: Size,
  genome: List<Segment>,
  group_parts: List<List<GroupPart>>,
  census_years: List<Count>,
  practices: List<Practice>,
  spacing: Spacing,
  nursery_bytes: Size,
}

// Returns a list for each planting, with the totals for each of the study's practices.
//
// Each trial has a random stream of its own, so the totals don't depend on which core runs it, or
// on what else the study compares.
pub fn run(study: Study, sampling: Sampling, memory: Size = nursery_bytes) -> List<List<Totals>> {
  setup = Setup {
    study,
    trait_count: study.trait_count(),
    genome: genome.segments(study.frequencies(), study.chromosomes, study.crossover),
    group_parts: genome.group_parts(study.groups.map(group => group.count)),
    census_years: study.census_years(),
    practices: study.practices(),
    spacing: Spacing(tape_size(study)),
    nursery_bytes: memory,
  }

  empty = Totals {
    lost_by_growers: List.filled(setup.census_years.size, 0),
    lost_by_library: List.filled(setup.census_years.size, 0),
    lost_by_group: List.filled(study.groups.size, 0),
  }

  batch_size = sampling.trials.ceil_div(setup.batch_count())
  batches = sampling.trials.ceil_div(batch_size)
  parallel.fold(
    batches,
    batches,
    List.filled(study.plantings.size, List.filled(setup.practices.size, empty)),
    (edit totals, batch) => {
      var tape = Tape(setup.spacing)
      for trial in batch * batch_size..min((batch + 1) * batch_size, sampling.trials) {
        setup.run_trial(random.stream(sampling.seed, trial), edit tape, edit totals)
      }
    },
    (edit totals, take batch) => {
      for i, row in batch {
        for k, part in row { totals[i][k].add(part) }
      }
    },
  )
}

fn Setup.batch_count(self) -> Int {
  // Totals take about 200 bytes, apart from their groups.
  batch_bytes = @study.plantings.size * @practices.size * (200 + 8 * @study.groups.size)
  (totals_bytes / max(1, batch_bytes)).clamp(fewest_batches, most_batches)
}

// Returns how many draws a trial is likely to read from its tape.
fn tape_size(study: Study) -> Size {
  var size: Size = 0
  for plants in study.plantings {
    layout = Layout { growers: study.growers, plants }

    // A planting that would run off the tape within two years gains nothing from it.
    if draws_needed(layout, :alone, 1) > longest_tape / 2 { continue }
    for plan in study.plans.filter(plan => gains_from_tape(layout, plan)) {
      needed = layout.size() + seed_draws + draws_needed(layout, plan, study.years)
      size = max(size, Size(min(needed, longest_tape)))
    }
  }

  size
}

fn Setup.run_trial(self, stream: random.Rng, edit tape: Tape, edit totals: [List<Totals>]) {
  tape.record(stream)

  // Plantings are in rising order. Starting from the largest, each fits in the last one's columns.
  var shed = Shed()
  for i, plants in reverse @study.plantings {
    layout = Layout { growers: @study.growers, plants }

    // Wide columns are faster, but they waste any words that they have to spare, and need larger
    // masks. So a planting that's too large to share its nursery gets the narrowest.
    if @genome.size == 1 or @stocks_at_once(layout, 4) < 2 {
      @run_planting<1>(layout, stream, tape, edit shed, edit totals[i])
    } else if @genome.size == 2 {
      @run_planting<2>(layout, stream, tape, edit shed, edit totals[i])
    } else {
      @run_planting<4>(layout, stream, tape, edit shed, edit totals[i])
    }
  }
}

fn Setup.stocks_at_once(self, layout: Layout, width: Size) -> Int {
  // A plant has 16 bytes for each word of its strings, and 12 for its parents.
  max(1, @nursery_bytes / layout.size() / (16 * @genome.size.round_up(width) + 12))
}

fn Setup.run_planting<width>(
  self,
  layout: Layout,
  stream: random.Rng,
  tape: Tape,
  edit shed: Shed,
  edit totals: [Totals],
) {
  at_once = @stocks_at_once(layout, width)
  for first in 0..@practices.size by at_once {
    end = min(first + at_once, @practices.size)
    var nursery =
      Nursery.sow<width>(@genome, layout, @practices[first..end], stream, tape, edit shed)
    @follow(edit nursery, tape, edit totals[first..end])
    nursery.clear_away(edit shed)
  }
}

// Grows the nursery to the last year, and adds each stock's losses to its totals.
fn Setup.follow<width>(self, edit nursery: Nursery<width>, tape: Tape, edit totals: [Totals]) {
  for k, census_year in @census_years {
    while nursery.year < census_year { nursery.grow(@genome, tape) }
    for i in 0..nursery.stocks.size { totals[i].add_census(self, k, nursery, i) }
  }
}

fn Totals.add_census<width>(
  edit self,
  setup: Setup,
  k: Size,
  nursery: Nursery<width>,
  stock: Size,
) {
  Study { at_risk, target, .. } = setup.study
  losses = Losses.of(nursery, stock, setup.trait_count)
  @lost_by_growers[k] += losses.by_growers
  @lost_by_library[k] += losses.by_library
  if k + 1 < setup.census_years.size { return }

  last = Census.of(nursery, stock, setup.trait_count, target.scope, at_risk, (word, lost) => {
    for part in setup.group_parts[word] {
      @lost_by_group[part.group] += (lost & part.traits).count_ones()
    }
  })

  traits = setup.trait_count
  @at_risk += last.at_risk
  @successes += Int(share.is_reached(target.traits, traits - last.worst, traits))
}

fn Totals.add(edit self, other: Totals) {
  for k, lost in other.lost_by_growers { @lost_by_growers[k] += lost }
  for k, lost in other.lost_by_library { @lost_by_library[k] += lost }
  for k, lost in other.lost_by_group { @lost_by_group[k] += lost }
  @at_risk += other.at_risk
  @successes += other.successes
}
