// Runs a study's seeded trials on all cores.
import parallel
import random
import ./column { Shed }
import ./crop { Crop }
import ./dice { seed_rolls }
import ./genome { Segment }
import ./ledger { Ledger, Survey }
import ./pairing { Layout, rolls_needed, gains_from_tape }
import ./plan { Count, alone }
import ./stock { Nursery }
import ./study { Practice, Study }
import ./tape { Spacing, Tape }

// Each batch of trials keeps its own totals until the end. More batches keep the cores busier, so
// there are as many as fit in this much memory, within these bounds.
const totals_bytes = 16 << 20
const fewest_batches = 8
const most_batches = 64

// Stocks grow side by side only as far as they fit in this much memory, on each core.
const nursery_bytes = 32 << 20

// A tape holds up to this many rolls, in 4 MB. A trial that needs more makes the rest as it goes.
const longest_tape = 1 << 20

pub data Sampling { trials: Count, seed: Int }

// What all of a study's trials have in common.
data Setup {
  survey: Survey,
  genome: List<Segment>,
  practices: List<Practice>,
  spacing: Spacing,
  nursery_bytes: Size,
  has_reserves: Bool,
}

// Returns a list for each planting, with a ledger for each of the study's practices.
//
// Each trial has a random stream of its own, so the totals don't depend on which core runs it, or
// on what else the study compares.
pub fn run(study: Study, sampling: Sampling, memory: Size = nursery_bytes) -> List<List<Ledger>> {
  claim result.size == study.plantings.size
  claim every i, row in result {
    row.size == study.practices().size and every k, ledger in row {
      ledger.is_true_of(study, study.census_years(), study.plantings[i], study.practices()[k])
        and ledger.has_counted(sampling.trials)
        and ledger.has_rechecked(study, study.practices()[k].plan, sampling.trials, 0)
        and ledger.has_same_harvest(study, study.practices()[k].plan, [])
    }
  }

  setup = Setup {
    survey: Survey(study),
    genome: genome.segments(study.frequencies(), study.chromosomes, study.crossover),
    practices: study.practices(),
    spacing: Spacing(tape_size(study)),
    nursery_bytes: memory,
    has_reserves: study.plans.any(plan => plan.reserve is not none),
  }

  batch_size = sampling.trials.ceil_div(setup.batch_count())
  batches = parallel.filled_by(sampling.trials.ceil_div(batch_size), batch => {
    setup.run_batch(
      sampling.seed,
      batch * batch_size,
      min((batch + 1) * batch_size, sampling.trials),
    )
  })

  var ledgers = setup.blank_ledgers()
  for at, batch in batches {
    invariant setup.has_run(ledgers, min(at * batch_size, sampling.trials))

    setup.add_batch(
      batch,
      edit ledgers,
      proof_only(at * batch_size),
      proof_only(min((at + 1) * batch_size, sampling.trials) - at * batch_size),
    )
  }

  ledgers
}

// Each planting has a true ledger for each practice, of this many trials.
spec fn Setup.has_run(self, ledgers: [List<Ledger>], trials: Int) -> Bool {
  ledgers.size == @survey.study.plantings.size and every i in 0..ledgers.size {
    @has_run_planting(ledgers[i], @survey.study.plantings[i], trials)
  }
}

spec fn Setup.has_run_planting(self, ledgers: [Ledger], plants: Int, trials: Int) -> Bool {
  ledgers.size == @practices.size
    and every k in 0..ledgers.size { @has_run_practice(ledgers[k], plants, @practices[k], trials) }
}

spec fn Setup.has_run_practice(
  self,
  ledger: Ledger,
  plants: Int,
  practice: Practice,
  trials: Int,
) -> Bool {
  ledger.is_true_of(@survey.study, @survey.years, plants, practice)
    and ledger.has_counted(trials)
    and ledger.has_rechecked(@survey.study, practice.plan, trials, 0)
    and ledger.has_same_harvest(@survey.study, practice.plan, [])
}

fn Setup.blank_ledgers(self) -> List<List<Ledger>> {
  claim @has_run(result, 0)

  blanks = @practices.map(practice => Ledger(@survey.study, @survey.years, practice))
  List.filled(@survey.study.plantings.size, blanks)
}

fn Setup.run_batch(self, seed: Int, first: Size, end: Size) -> List<List<Ledger>> {
  require first <= end
  claim @has_run(result, end - first)

  var ledgers = @blank_ledgers(), tape = Tape(@spacing)
  for trial in first..end {
    @run_trial(random.stream(seed, trial), edit tape, edit ledgers, proof_only(trial - first))
  }

  ledgers
}

fn Setup.add_batch(
  self,
  batch: [List<Ledger>],
  edit ledgers: [List<Ledger>],
  done: ProofOnly<Int>,
  more: ProofOnly<Int>,
) {
  proved require @has_run(ledgers, done), @has_run(batch, more)
  claim @has_run(ledgers, done + more)

  for i, edit row in ledgers {
    invariant every j in 0..ledgers.size {
      @has_run_planting(
        ledgers[j],
        @survey.study.plantings[j],
        if j < i { done + more } else { done },
      )
    }

    spec plants = @survey.study.plantings[i]
    for k, edit ledger in row {
      invariant row.size == @practices.size and every j in 0..row.size {
        @has_run_practice(row[j], plants, @practices[j], if j < k { done + more } else { done })
      }

      ledger.add(batch[i][k], @survey, proof_only(plants), proof_only(@practices[k]))
    }
  }
}

fn Setup.batch_count(self) -> Int {
  // Totals take about 200 bytes, apart from their groups.
  batch_bytes =
    @survey.study.plantings.size * @practices.size * (200 + 8 * @survey.study.groups.size)
  (totals_bytes / max(1, batch_bytes)).clamp(fewest_batches, most_batches)
}

// Returns how many rolls a trial is likely to read from its tape.
fn tape_size(study: Study) -> Size {
  var size: Size = 0
  for plants in study.plantings {
    layout = Layout { growers: study.growers, plants }

    // A planting that would run off the tape within two years gains nothing from it.
    if rolls_needed(layout, alone, 1) > longest_tape / 2 { continue }
    for plan in study.plans.filter(plan => gains_from_tape(layout, plan)) {
      needed = layout.size() + seed_rolls + rolls_needed(layout, plan, study.years)
      size = max(size, Size(min(needed, longest_tape)))
    }
  }

  size
}

fn Setup.run_trial(
  self,
  stream: random.Rng,
  edit tape: Tape,
  edit ledgers: [List<Ledger>],
  done: ProofOnly<Int>,
) {
  proved require @has_run(ledgers, done)
  claim @has_run(ledgers, done + 1)

  tape.record(stream)

  // Plantings are in rising order. Starting from the largest, each fits in the last one's columns.
  var shed = Shed()
  for i, plants in reverse @survey.study.plantings {
    // The larger plantings have had this trial.
    invariant every j in 0..ledgers.size {
      @has_run_planting(ledgers[j], @survey.study.plantings[j], if j < i { done } else { done + 1 })
    }

    layout = Layout { growers: @survey.study.growers, plants }

    // Wide columns are faster, but they waste any words that they have to spare, and need larger
    // masks. So a planting that's too large to share its nursery gets the narrowest.
    if @genome.size == 1 or @stocks_at_once(layout, 4) < 2 {
      @run_planting<1>(layout, stream, tape, edit shed, edit ledgers[i], done)
    } else if @genome.size == 2 {
      @run_planting<2>(layout, stream, tape, edit shed, edit ledgers[i], done)
    } else {
      @run_planting<4>(layout, stream, tape, edit shed, edit ledgers[i], done)
    }
  }
}

fn Setup.stocks_at_once(self, layout: Layout, width: Size) -> Int {
  // A plant has 16 bytes for each word of its strings, and 12 for its parents. A reserve takes
  // about as much again.
  plant_bytes = (16 * @genome.size.round_up(width) + 12) * if @has_reserves { 2 } else { 1 }
  max(1, @nursery_bytes / layout.size() / plant_bytes)
}

fn Setup.run_planting<width>(
  self,
  layout: Layout,
  stream: random.Rng,
  tape: Tape,
  edit shed: Shed,
  edit ledgers: [Ledger],
  done: ProofOnly<Int>,
) {
  proved require layout.growers == @survey.study.growers,
    @has_run_planting(ledgers, layout.plants, done)
  claim @has_run_planting(ledgers, layout.plants, done + 1)

  at_once = @stocks_at_once(layout, width)
  for first in 0..@practices.size by at_once {
    invariant every k in 0..ledgers.size {
      @has_run_practice(
        ledgers[k],
        layout.plants,
        @practices[k],
        if k < first { done + 1 } else { done },
      )
    }

    end = min(first + at_once, @practices.size)
    var nursery =
      Nursery.sow<width>(@genome, layout, @practices[first..end], stream, tape, edit shed)
    @follow(edit nursery, tape, edit ledgers[first..end], done)
    nursery.clear_away(edit shed)
  }
}

// Grows the nursery to the last year, and adds each stock's losses to its ledger.
fn Setup.follow<width>(
  self,
  edit nursery: Nursery<width>,
  tape: Tape,
  edit ledgers: [Ledger],
  done: ProofOnly<Int>,
) {
  spec sown = old nursery
  proved require nursery.year == 0, nursery.layout.growers == @survey.study.growers
  proved require ledgers.size == nursery.stocks.size and every i in 0..ledgers.size {
    @has_run_practice(ledgers[i], nursery.layout.plants, nursery.stocks[i].practice, done)
  }

  claim every i in 0..ledgers.size {
    @has_run_practice(ledgers[i], sown.layout.plants, sown.stocks[i].practice, done + 1)
  }

  for k, census_year in @survey.years {
    invariant nursery.year == if k == 0 { 0 } else { @survey.years[k - 1] }

    while nursery.year < census_year {
      invariant nursery.year <= census_year and nursery.is_laid_out_as(sown)
      invariant every i in 0..ledgers.size {
        @has_reached(ledgers[i], nursery, i, done, k, nursery.year)
      }

      nursery.grow(@genome, tape)
      @add_rechecks(nursery, edit ledgers, done, proof_only(k))
    }

    for stock, edit ledger in ledgers {
      invariant every i in 0..ledgers.size {
        @has_reached(ledgers[i], nursery, i, done, if i < stock { k + 1 } else { k }, nursery.year)
      }

      ledger.add_census(@survey, k, nursery, stock)
    }
  }
}

// Judges each stock in any of its rechecks that fall in this year.
inline fn Setup.add_rechecks<width>(
  self,
  nursery: Nursery<width>,
  edit ledgers: [Ledger],
  done: ProofOnly<Int>,
  censuses: ProofOnly<Int>,
) {
  proved require nursery.layout.growers == @survey.study.growers
  proved require ledgers.size == nursery.stocks.size and every i in 0..ledgers.size {
    @has_reached(ledgers[i], nursery, i, done, censuses, nursery.year - 1)
  }

  claim every i in 0..ledgers.size {
    @has_reached(ledgers[i], nursery, i, done, censuses, nursery.year)
  }

  for stock, edit ledger in ledgers {
    invariant every i in 0..ledgers.size {
      year = if i < stock { nursery.year } else { nursery.year - 1 }
      @has_reached(ledgers[i], nursery, i, done, censuses, year)
    }

    ledger.add_rechecks(@survey, nursery, stock)
  }
}

// The ledger has `done` whole trials, and this many censuses of the next, which is in this year.
spec fn Setup.has_reached<width>(
  self,
  ledger: Ledger,
  nursery: Nursery<width>,
  stock: Int,
  done: Int,
  censuses: Int,
  year: Int,
) -> Bool {
  require 0 <= stock < nursery.stocks.size

  crop = Crop.of(nursery, stock, @survey.study.all_traits())
  is_pending = year == @survey.study.years and censuses < @survey.years.size
  ledger.is_true_of(@survey.study, @survey.years, crop.layout.plants, crop.practice)
    and ledger.has_rechecked(@survey.study, crop.practice.plan, done, year)
    and ledger.has_same_harvest(
      @survey.study,
      crop.practice.plan,
      if is_pending { [crop] } else { [] },
    )
    and ledger.crops.size == @survey.years.size
    and every k, crops in ledger.crops {
      crops.size == if k < censuses { done + 1 } else { done }
    }
}
