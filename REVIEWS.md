# Reviews

## 2027-01-07, at a901cd0
**No bug found.**

### For the owner to decide
README.md or NOTES.md allows each of these, but each could hurt a user. The worst is first.

1. **A library target can be met by seed that's about to expire, with no warning.** Take
   studies/heirloom.txt with `selfing 10%`, and these in place of its plans and target:

       plan alone with reserve 25% every 20 years
       shelf-life 31
       must-keep mildew resistance
       target the library keeps 75% of traits in 90% of trials

   It recommends `10 plants`, with no note. With `years 31` it takes 160, and at 10 plants the
   library's loss of mildew resistance goes from 8.3% to 76.0%. Even `reserve 0% every year`, which
   is never sown, gets `10 plants`, and a year later no planting is enough. Should a row say when
   its planting meets the target only through stored seed that won't be renewed in time?
2. **A yearly draw can flatter the last year, if the seed expires between renewals.** Take
   studies/reserve.txt with `shelf-life 2` and just
   `plan alone with reserve 50% every year renewed every 10 years`. Over 30 years it takes 200
   plants, but over 31 it recommends 80, since year 31 has the first draw since year 22. The row
   says that the reserve was too old in year 3, but not that 80 plants missed in year 30, because a
   yearly plan never gets that note. Should it get one for the year before the draws start again?
3. **A `#` can make `must-keep` name the wrong trait.** With the study below, the line is read as
   `must-keep accession`, and 20 plants are recommended. Without the `#`, no planting is enough.
   The only sign is the report's `Must keep: accession`. Should `#` before a digit be refused?

       growers 6
       plantings 10 20 40 80 160
       selfing 10%
       trait 40% accession
       trait 2% accession 12
       plan pool 10% every year
       target every grower keeps 50% of traits in 90% of trials
       must-keep accession #12

4. **A study that's too large isn't refused.** Lost spaces are enough: studies/heirloom.txt with
   `plantings 204080160` needs about 80 GB on each core, by README.md's figures. Under a limit of
   8 GB it exited with 102 and a stack trace. I didn't try it without a limit.

### What I tried
- **Rates and counts.** 500 random studies of 4,000 trials each, against a separate model in C, with
  swaps, reserves, named traits and both kinds of target. Losses, traits at risk and successes all
  agreed within three standard errors.
- **Rules that meet.** In 2,000 more, the report was the same on one core, `must-keep` changed no
  loss or risk and added no success, and a row didn't depend on what else was listed. Recommendations
  and their notes matched ones worked out from the tables and from shorter studies, apart from rows
  whose shorter study would be refused.
- **Text.** Odd numbers, percentages and options; names with tabs, invisible characters, other
  scripts or a setting's words; odd line ends; UTF-16; and the same study twice.
- **Files.** One cut short, a link, a folder, a closed input, a full disk, and a report piped back in.
- **Size.** 20 million plants, traits or trials, 30 million years, 3 million growers, 300,000
  `must-keep` lines, 3,030 plans and 500 plantings. The slowest took 32 s. Memory for 20 million
  plants was as README.md says, and so are its sample recommendations.
- **What the claims permit.** In a scratch copy, all 198 were still proved with every `must-keep`
  line dropped, unknown names accepted, the starting frequencies given to the wrong traits,
  chromosomes joined together, and `met` and `missed` exchanged in the tables. That copy failed the
  tests.

## 2027-01-07, at 6ffefe8
**No bug found.** I looked where the review above didn't. Its four questions are still open.

### For the owner to decide
README.md or NOTES.md allows both of these.

1. **Question 2 above isn't only about yearly draws.** Take studies/reserve.txt with `shelf-life 4`
   and just `plan alone with reserve 50% every 2 years renewed every 30 years`. Over 30 or 31 years
   it takes 200 plants. Over 32 or 33 it recommends 80, and warns that year 31 takes 200. Over 34 or
   35 it still recommends 80, but that warning is gone, since it looks back only to the last draw.
   The row says just that the reserve was too old in year 6. Should any plan get a note for the year
   before its draws start again?
2. **A planting with a space between its thousands is read as two.** Take studies/heirloom.txt with
   `plantings 40 1 280`, where the last space is a no-break one (U+00A0), as a French spreadsheet
   might write 1,280. It tries 1, 40 and 280 plants. For `alone` at 95% selfing it says that no
   tested planting met the target, though 1,280 does. The tables show what was tried, and `1,280` is
   refused. Should a no-break space between digits be refused too?

### What I tried
- **The fast paths.** 959 random studies gave the same report as a scratch copy with the shortcuts
  turned off. They had trait counts around 64, 128 and 256, plantings around multiples of 16, up to
  300,000 plants, rates from 0.0001% to 100%, and extreme seeds. 327 more gave the same report under
  valgrind, which has no AVX-512.
- **Earlier versions.** Of the 959, those with no reserve or `must-keep` matched f723135, 3e7870e,
  f34c091, 2789cf3 and a03cabb, apart from the newer note about the last swap. Those with a reserve
  and no `must-keep` matched a03cabb.
- **Exact answers.** 70 studies of a million trials, each with two named traits in gardens of one to
  three plants, agreed with an exact Markov chain within 2.4 standard errors. Some pairs lay on both
  sides of a chromosome's end. Starting frequencies from 0.0001% to 0.0245% agreed within 1.4.
- **Seeds.** The seeds from -1,000 to 999 varied like independent samples, and studies/reserve.txt
  got the same recommendations from seeds 1 to 10.
- **Signals and streams.** An interrupt while reading or breeding ends the run at once, with no
  partial report. Slow non-blocking pipes, a terminal, a named pipe and odd file names all worked. A
  closed output and a limit on file size each exited with 3.
- **Large studies of ordinary shapes.** 50,000 traits, 200 pairs of plan and selfing rate with 20
  plantings, 196 reserve plans, 5,000 growers, and heavy swapping. On four cores the slowest took
  27 s, and the largest 277 MB.
