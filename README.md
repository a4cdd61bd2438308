# How Many Plants to Save

A command for a community seed library. It breeds simulated seed stocks for decades, compares plans
for swapping seed by the traits that they lose, and recommends how many plants each grower should
save seed from.

    stet build
    tmp/main studies/heirloom.txt

That study breeds 670 million plants in 60,000 trials, and takes about a second on four cores. The
report has a table for each plan at each selfing rate, and ends with the recommendations:

    Selfing 10%, plan pool 10% every year
                 lost by a grower    lost by the library   traits     trials
    plants    yr 10  yr 20  yr 30    yr 10  yr 20  yr 30  at risk  on target
        10    29.48  33.67  36.80    12.29  20.84  26.98    11.58          0  missed
        20    17.84  21.98  25.24     4.94  11.46  16.55    12.01          0  missed
        40     8.45  11.65  14.37     0.93   4.20   7.73     9.87        795  missed
        80     2.34   4.20   6.05     0.07   0.70   2.08     7.02      2,000  met
       160     0.25   0.65   1.26     0.00   0.04   0.22     3.12      2,000  met

    Recommendation: the smallest tested planting that met the target
    selfing  plan                    each grower should save seed from
        10%  alone                   no tested planting met the target
        10%  ring 10% every 5 years  160 plants
        10%  pool 10% every year     80 plants
        95%  alone                   no tested planting met the target
        95%  ring 10% every 5 years  no tested planting met the target
        95%  pool 10% every year     160 plants

`--trials N` sets the number of trials of each planting (2,000), `--seed N` chooses other random
numbers, and `--by-trait` also shows how often each trait was lost. A study named `-` is read from
standard input. The exit code is 0 for a report, even if no planting met the target, 1 for a mistake
in the study, 2 for a wrong option or an unreadable file, and 3 if the report couldn't be written.

## Writing a study
A study has one setting on each line, in any order, and `#` starts a comment. It needs `growers`,
`plantings`, `selfing`, a `target`, and at least one trait and one plan.

| Line | Meaning |
|-|-|
| `growers 6` | How many gardens there are |
| `plantings 10 20 40` | The numbers of plants in each garden to try |
| `selfing 10% 95%` | The self-pollination rates to try |
| `trait 5% purple skin` | A trait, and the share of gene copies that have it in the first seed |
| `traits 30 at 5% rare genes` | Several traits that start equally common |
| `plan alone` | No swapping |
| `plan ring 10% every 5 years` | In those years, each seed has this chance of coming from the next grower along |
| `plan pool 10% every year` | The same, but from any of the other growers |
| `target every grower keeps 75% of traits in 90% of trials` | What's good enough in the last year. With `the library` in place of `every grower`, a trait is kept if any garden has it |
| `years 30` | How many generations to grow (30 by default) |
| `chromosomes 10` | The traits are divided evenly among these, in the order listed (10) |
| `crossover 10%` | The chance of a crossover between neighboring traits on a chromosome (10%) |
| `at-risk 3` | A trait that's left in no more than this many plants is at risk (3) |

## The model
Each plant is two bit strings, with a bit for each trait. Each year, every garden is replaced by the
same number of seedlings. A seedling's mother is any plant in the garden that its seed came from.
Its father is the same plant at the selfing rate, and otherwise another one in that garden. Each
parent's two strings are spliced by a crossover mask to make one of the seedling's. A trait is lost
when no plant has a copy, visible or not. There's no selection, mutation or crop failure, so treat
the recommendation as a floor.

The first planting is drawn from the starting frequencies. For a selfing rate s, a plant in it has
two identical strings with a chance of s / (2 - s), as in a crop that has always selfed that much.

## Why it's fast
studies/library.txt breeds 1.5 billion plants of 200 traits. On four cores that takes about 4.5
seconds and 11 MB with AVX-512, and about twice as long with only AVX2.

- A trial's crossovers are the same for every plan and selfing rate, so those grow side by side and
  the masks are drawn once (src/stock.stet). That's still over half of the time.
- Up to 256 traits of a plant are kept together, and spliced as one vector (src/column.stet).
- Every planting and plan chooses parents from the same random stream. It's recorded once for each
  trial (src/tape.stet), and read for sixteen seeds at a time (src/pairing.stet).

None of that changes a figure. src/plain.tests has a plain version that draws the same numbers.

## What's proved
- Given each seed's mother and father, breeding takes every bit of one of its strings from the same
  position in one of the mother's two, and every bit of the other from the father's. Choosing those
  parents, and keeping each year's seeds for the next, are only tested.
- Within a word, and from the word before it, a mask changes strings at each crossover and nowhere
  else, and a splice follows its mask. Giving each plant its own masks is only tested.
- The recommendation is the smallest of the study's plantings whose count of successful trials met
  the target. There's none only if no count did. Running and counting those trials, and printing
  the recommendation, are only tested.

## What's only tested
The first three are written as claims, which the tests check but which aren't proved.

- Each year, a plant's bits come from parents that both grew in one garden: the grower's own, or one
  that the plan has sending them seed that year.
- A plant has a trait only if last year it was in the same garden, or in one that the plan has
  sending seed there that year. So a lost trait returns only through incoming seed.
- The counters find a trait lost when none of the counted plants carries it, and only then.
- The rates of founding, selfing, crossing over and swapping, against textbook genetics and a plain
  model that has a Bool for each gene.
- The exact counts, the traits at risk and each trial's success, against the plain version, on real
  and generated studies.
- That a seed gives the same report on one core as on several, and the same as it did before.
- Reading a study, and the wording of the report.

Indexes and arithmetic are checked at run time wherever they aren't proved safe.
