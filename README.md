# How Many Plants to Save

This command tells a community seed library how many plants each of its growers should save seed
from. A small planting loses rare traits by chance, a few each year. The command breeds simulated
gardens for decades, compares plans for swapping and storing seed by the traits that they lose, and
recommends a number of plants for each plan.

## A first study
You describe your library in a text file, which is called a study. This one is studies/squash.txt:

    growers 4
    years 20
    plantings 20 40 80 160
    selfing 10%
    traits 20 at 30% common genes
    traits 20 at 5% rare genes
    plan alone
    plan pool 10% every year
    target every grower keeps 75% of traits in 90% of trials

Four growers keep a crop for 20 years, and 10% of its seeds are self-pollinated. It has 40 traits,
half of which are rare. A *planting* is the number of plants in each garden, and the study tries four
of them under two *plans*. Either every grower keeps their own seed, or each year 10% of it comes
from the other growers. A *trial* is one simulated run of all 20 years. The *target* says what's good
enough: in 90% of the trials, every grower has to end with 75% of the traits.

Build the program with Stet and run the study, from the top of this project:

    stet build
    tmp/main studies/squash.txt

The second command prints this report:

    4 growers, 40 traits, 20 years. 2,000 trials of each planting, from seed 1.
    Target: every grower keeps 75% of traits in 90% of trials.
    Losses are average numbers of traits.
    A trait is at risk if a grower still has it at the end, but in at most 3 plants.

    Selfing 10%, plan alone
            lost by a grower  lost by the library   traits     trials
    plants      yr 10  yr 20         yr 10  yr 20  at risk  on target
        20      16.56  22.10          5.35   9.32     2.34          0  missed
        40      10.86  15.77          1.61   4.75     2.17          0  missed
        80       5.65  10.08          0.12   1.17     1.81        206  missed
       160       1.65   5.04          0.00   0.08     1.59      1,963  met

    Selfing 10%, plan pool 10% every year
            lost by a grower  lost by the library   traits     trials
    plants      yr 10  yr 20         yr 10  yr 20  at risk  on target
        20      10.78  13.42          5.57   9.91     6.04         33  missed
        40       5.56   8.13          1.55   4.93     5.02      1,321  missed
        80       1.59   3.31          0.16   1.29     4.22      1,998  met
       160       0.12   0.54          0.00   0.08     1.71      2,000  met

    Recommendation: the smallest tested planting that met the target
    selfing  plan                 each grower should save seed from
        10%  alone                160 plants
        10%  pool 10% every year  80 plants

**Start at the bottom.** Growers who work alone should each save seed from 160 plants, and 80 are
enough if they pool it. Only the plantings that you list are tried, so a number in between might do
too. If none is enough, the row says `no tested planting met the target`.

The tables above that show why. There's one for each plan at each selfing rate, with a row for each
planting. Take the row for 80 plants under `plan alone`:

- `lost by a grower` is the average number of traits that are gone from one garden. That's 5.65 of
  the 40 in year 10, and 10.08 in year 20.
- `lost by the library` counts those that are gone from every garden, which is only 1.17 in year 20.
- `traits at risk` says that a grower ends with another 1.81 traits in three plants or fewer.
- `trials on target` says that every grower kept 75% of the traits in only 206 of the 2,000 trials.
  The target needs 1,800, so this planting `missed`.

## Options and exit codes
`--trials N` sets the number of trials of each planting (2,000), `--seed N` chooses other random
numbers, and `--by-trait` also shows how often each trait was lost. A study named `-` is read from
standard input. The exit code is 0 for a report, even if no planting met the target, 1 for a mistake
in the study, 2 for a wrong option or an unreadable file, and 3 if the report couldn't be written.

## Writing a study
A study has one setting on each line, in any order, and `#` starts a comment. It needs `growers`,
`plantings`, `selfing`, a `target`, and at least one trait and one plan. Counts are
written in digits alone, as in `1000`, and a no-break space (U+00A0) is read as an ordinary one.

| Line | Meaning |
|-|-|
| `growers 6` | How many gardens there are |
| `plantings 10 20 40` | The numbers of plants in each garden to try |
| `selfing 10% 95%` | The self-pollination rates to try |
| `trait 5% purple skin` | A trait, and the share of gene copies that have it in the first seed |
| `traits 30 at 5% rare genes` | Several traits that start equally common |
| `plan alone` | No swapping |
| `plan ring 10% every 5 years` | In those years, each seed has this chance of coming from the next grower along. The interval can't be longer than the study |
| `plan pool 10% every year` | The same, but from any of the other growers |
| `plan alone with reserve 25% every year renewed every 10 years` | Any plan may end with a reserve of stored seed, as the next section explains |
| `target every grower keeps 75% of traits in 90% of trials` | What's good enough in the last year. With `the library` in place of `every grower`, a trait is kept if any garden has it, or the reserve does |
| `must-keep purple skin` | A trait that the target needs as well as its share of all traits. Use one line for each name |
| `years 30` | How many generations to grow (30 by default) |
| `chromosomes 10` | The traits are divided evenly among these, in the order listed (10) |
| `crossover 10%` | The chance of a crossover between neighboring traits on a chromosome (10%) |
| `at-risk 3` | A trait that's left in no more than this many plants is at risk (3) |
| `shelf-life 10` | How many years stored seed lasts. It's needed if any plan has a reserve, and otherwise changes nothing |

A plan that swaps needs at least two growers, no trait may start at 0%, and `crossover` is at most
50%.

An ordinary space always separates two plantings, so `plantings 1 280` tries 1 and 280. But a
spreadsheet may write 1,280 with a no-break space. So among the numbers of a `plantings` line, one
that has a digit before it and exactly three digits after it is refused:

    line 2: a no-break space before three digits may mark thousands. Remove it, or retype it as an ordinary space

Each `trait` or `traits` line needs a name of its own. Names are compared as they'd be printed, so
capitals matter and extra spaces don't. Invisible direction marks (U+200E, U+200F and U+061C) are
dropped. If that leaves nothing of a name, its `trait`, `traits` or `must-keep` line is refused just
as if it had none. Only direction marks are dropped, so a name that's just a zero-width space
(U+200B) is accepted, and looks blank in the report.

A name can't hold a `#`, so write `accession 12`, and not `accession #12`. A `trait`, `traits` or
`must-keep` line is refused if its first `#` is directly followed by a digit, 0 to 9. Every other `#`
starts a comment, as in `accession # 12`.

    line 8: a name can't hold a #. Remove it, or put a space after it to start a comment

## Keeping a reserve
A reserve is seed that the library stores for later years. studies/reserve.txt tries three of them
for six growers who never swap:

    growers 6
    years 30
    plantings 10 15 25 40 80 200
    selfing 10%

    trait 40% early ripening
    trait 15% drought tolerance
    trait 5% purple skin
    trait 2% mildew resistance
    traits 30 at 20% common unseen genes
    traits 30 at 5% rare unseen genes

    plan alone
    plan alone with reserve 25% every year renewed every 10 years
    plan alone with reserve 50% every 10 years renewed every 10 years
    plan alone with reserve 25% every year
    shelf-life 10

    target every grower keeps 75% of traits in 90% of trials

They need 200 plants each with no reserve, and 25 with one that's drawn on yearly and kept fresh:

    selfing  plan                                                          each grower should save seed from
        10%  alone                                                         200 plants
        10%  alone with reserve 25% every year renewed every 10 years      25 plants
        10%  alone with reserve 50% every 10 years renewed every 10 years  40 plants (in year 29, before the last draw, it takes 200)
        10%  alone with reserve 25% every year                             200 plants (the reserve was too old to sow in year 11)

The next section explains the notes in parentheses.

**Storing.** The reserve starts as seed from every garden's plants of year 0, and never runs out. In
each multiple of the `renewed` interval, after sowing and before counting, seed from that year's
plants replaces all of it. Without `renewed`, that never happens. With `shelf-life 10`, seed that's
stored in year 0 can be sown in years 1 to 10.

**Drawing.** In each multiple of the reserve's own interval, which can't be longer than the study,
each seed has that chance of being drawn from it. The others follow the rest of the plan, swaps
included. A drawn seed is equally likely to be from any garden, its grower's included, and is bred
as usual from that garden's plants of the year of storing. Nothing is drawn while it's too old.

**Counting.** A grower keeps only what's growing in their garden. The library also keeps any trait
that the reserve's parents carry, if the reserve could still be sown next year. That goes for its
columns, its target and `--by-trait`. "At risk" counts growing plants alone, so a trait that the
library has only in reserve is at risk.

## Notes on a recommendation
The last year decides the recommendation, but it can flatter a planting. So some plans are also
judged in other ways, by the same trials and target. Each of those is a *recheck*, and its note says
that the recommended planting missed the target in it. The note then gives the smallest planting that
met the target both ways, or says `it takes more than was tested`. An earlier year is judged just as
if the study had ended then.

A row's notes are printed in this order. Numbers 2 to 5 are the rechecks.

1. `(but a larger planting missed)` warns that the recommended planting may have been lucky. It's
   still recommended, though a larger one missed the target.
2. `(in year 29, before the last swap, it takes 100)` means that the gardens fail between swaps, and
   a swap shortly before the end hides that. A plan gets this recheck if it swaps every 2 years or
   more.
3. `(in year 29, before the last draw, it takes 200)` means the same of draws from the reserve. A plan
   gets this recheck if it draws every 2 years or more. The last draw counts even if its seed is too
   old.
4. `(counting only growing plants, it takes 160)` means that the library meets its target only
   through stored seed, which may be about to expire or to be replaced. A plan gets this recheck of
   its last year if it has a reserve, and the target is for `the library`.
5. `(in year 30, before draws start again, it takes 200)` means that fresh seed hides a bad stretch.
   Draws start again at a draw whose seed is young enough, if it was too old for the draw that was
   due before. Any plan in which that happens is rechecked in the year before it last does, even if
   it draws every year.
6. `(the reserve was too old to sow in year 11)` gives the first year in which a draw was due, but
   the seed was past its shelf life. It's printed even if no planting met the target.

A recheck's note is left out if an earlier note gives the same year. Swaps and draws go by the
calendar here, so they count even at 0%.

## Naming a trait that must be kept
A variety is often grown for one trait, which a share of all traits doesn't protect. At the 80 plants
recommended for the yearly pool in studies/heirloom.txt, a grower loses mildew resistance 51.6% of
the time. One more line adds it to the target:

    must-keep mildew resistance

A trial is then on target only if it keeps that trait as well as the target's share of all traits.
The `target` line still says who must keep them, and in what share of trials. The notes on a
recommendation go by the same target, and no figure for traits lost or at risk changes. None of that
study's plantings is then enough. With 320 and 640 added, that pool takes 640.

The name is that of a `trait` or `traits` line, above or below, and is compared as those names are.
For a `traits` line, all of its traits must be kept. A name that's unknown or given twice is refused.
The report lists the names straight after its `Target:` line, in the order that you gave them:

    Must keep: mildew resistance

## How large a study can be
Counts go up to 4,294,967,295, and so do the plants in all of the gardens together, but memory runs
out first. A study that's too large for memory isn't refused. It takes memory until there's no more,
and then exits with 102 or is killed by the system, with no report.

- Each core needs about 50 bytes for each plant in the gardens, and 16 more for each 64 of its
  traits. So 20 million plants with 64 traits take about 1.3 GB on each core.
- A reserve takes up to 8 more bytes for each plant, and another 16 for each 64 of its traits. That
  makes those 20 million about 1.7 GB.
- To go faster, a core may use about 70 MB on plantings that need less, and more if there are
  hundreds of pairs of a plan and a selfing rate.
- The totals need about 80 bytes for each `trait` or `traits` line, times the numbers of plantings,
  plans and selfing rates.

## The model
Each plant is two bit strings, with a bit for each trait. Each year, every garden is replaced by the
same number of seedlings. A seedling's mother is any plant in the garden that its seed came from.
Its father is the same plant at the selfing rate, and otherwise another one in that garden, though a
plant that's alone always selfs. Each parent's two strings are spliced by a crossover mask to make
one of the seedling's. A trait is lost when no plant has a copy, visible or not. There's no selection,
mutation or crop failure, so treat the recommendation as a floor.

The first planting is made from the starting frequencies. For a selfing rate s, a plant in it has
two identical strings with a chance of s / (2 - s), as in a crop that has always selfed that much.

## Why it's fast
studies/heirloom.txt breeds 670 million plants in 60,000 trials, in about a second on four cores.
studies/library.txt breeds 1.5 billion plants of 200 traits. On four cores that takes about 4.5
seconds and 11 MB with AVX-512, and about twice as long with only AVX2.

- A trial's crossovers are the same for every plan and selfing rate, so those grow side by side and
  the masks are made once (src/stock.stet). That's still over half of the time.
- Up to 256 traits of a plant are kept together, and spliced as one vector (src/column.stet).
- Every planting and plan chooses parents from the same random stream. It's recorded once for each
  trial (src/tape.stet), and read for sixteen seeds at a time (src/pairing.stet).

None of that changes a figure. src/plain.tests has a plain version that uses the same numbers.

## What's proved
`stet prove` proves all of these, for every study and seed, in runs that finish. The proofs are about
the study as the program read it, and they say what can happen, but not how often. The next section
lists what they leave out.

**A year's breeding** (src/stock.stet)
- Every bit of one of a seed's strings is from the same position in one of its mother's two, and
  every bit of the other is from its father's.
- Both parents grew in one garden: the grower's own, or one that sends them seed that year under the
  plan. A seed that's drawn from the reserve may be from any one garden.
- A drawn seed's parents grew in the year of the latest renewal, or in year 0 if there's been none.
  Seed is only drawn in a multiple of the reserve's interval, and never at 0% or past its shelf life.
- So a plant has a trait only if last year it was in one of those gardens, or in a reserve that may
  be drawn on. A trait that a grower has lost doesn't return in a year with no swap or draw, and one
  that the library has lost never does.
- An egg or a pollen grain changes strings at each of its own crossovers and nowhere else, along its
  whole length.
- A trial keeps its plan and selfing rate throughout, and breeds one generation a year. At 100%
  selfing every plant is selfed, and at 0% none is unless it's alone in its garden.

**The figures** (src/crop.stet says what they mean, and src/advice.stet has the claims)
- A grower has lost a trait just when no plant in their garden carries it. The library has lost it
  just when every grower has, and it isn't in a reserve that's young enough to sow next year.
- A trait is at risk just when it isn't lost, but is in no more growing plants than `at-risk` says.
- A trial is on target just when every grower, or the library if that's your target, ends with both
  the target's share of traits and every `must-keep` trait. For a `traits` line, that's all of them.
- For each planting, plan and selfing rate, the totals are exact sums over as many trials as you
  asked for. Losses are counted in each year that's shown. Traits at risk and trials on target are
  counted in the study's last year.

**The recommendation** (src/advice.stet, src/report.stet and src/main.stet)
- It's the smallest of the study's plantings that was on target in the target's share of the trials,
  and there's none only if none was.
- So with an `every grower` target for more than 0% of trials, at least one trial of the recommended
  planting ended with every `must-keep` trait growing in every garden.
- The report ends with a table that has a row for each plan at each selfing rate. The row gives that
  planting, with a warning just if a larger one missed, or says that none met the target.
- A row has a recheck's note just if its plan and target get that recheck, its planting missed the
  target in it, and no earlier note gives the same year. The recheck's successes are an exact count
  over as many trials, and for growing plants over the very same ones.
- That note gives the smallest planting that met the target both ways, which is always a larger one,
  or says that none did. If it gives a year, that's the one which was judged.
- A row says that the reserve was too old just if a draw fell due while the seed was past its shelf
  life. It gives the first such year.
- No other report is printed, and this one is for your study and the trials that you asked for.

**A study** that's accepted has a planting, a selfing rate, a plan and a trait. No lone grower
swaps, no plan's first swap or draw is after the study's end, no trait starts at 0%, no trait's name
is empty, no two `trait` or `traits` lines have the same name, each `must-keep` name is one of
theirs, and `crossover` is at most 50%. Its gardens hold at most 4,294,967,295 plants, which may not
fit in memory.

## What's only tested
`stet test --scripts` runs the tests. None of these is proved:

- **The rates, on which every figure depends.** Each trait starts at its own frequency, and the traits
  are divided among your chromosomes. Swaps, draws, crossovers and selfing between 0% and 100% happen
  at your rates. Parents, a pool's donors and a drawn seed's garden are chosen evenly. The tests
  use textbook genetics, and a plain model that has a Bool for each gene.
- **The random numbers.** Each trial has its own, `--seed` chooses them, and the tape gives the same
  parents as the stream. A seed gives the same report on one core as on several, and the same figures
  as in earlier versions.
- **The totals for `--by-trait`.** They're compared with the plain version's, as is every other total,
  on real and generated studies.
- **How two studies compare.** A reserve at 0% changes no grower's figures. Naming a trait changes no
  figure for traits lost or at risk. A recheck of an earlier year agrees with a study that ends then.
- **Reading a study.** The program reads what your file says, with no setting or `must-keep` line
  dropped or misread. A good study is accepted, and a line that breaks a rule is refused with the
  right message, and not just skipped. That includes a `#` before a digit, and a no-break space that
  may mark thousands. Direction marks are dropped, and names that print alike count as the same.
- **The rest of the report.** That's the last table's layout, its spelling of a plan or a percentage,
  and everything above it, including the averages, `met` and `missed`, and the `Must keep:` lines.

A module's tests are beside it in src/. Those of the whole command are in src/main.tests and, by
subject, in src/command/. The scripts in test/ run the built program.

Indexes, arithmetic and each `require` are checked at run time wherever they aren't proved safe.
