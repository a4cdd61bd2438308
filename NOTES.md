# Notes

## Open questions
SPEC.md is a brief, so these were decided here. The owner may want them otherwise.

- **Should a study be refused if it won't fit in memory?** It isn't, since that depends on the
  machine. `plantings 1000000000` takes memory until it runs out, and gives no report.
- **Whose loss counts?** A trait can be gone from one garden and alive in the next. The librarian's
  target says which is meant: every grower, or the library as a whole. The report shows both.
- **What is the target?** A share of the traits that's still there in the last year, in a share of
  the trials. Meeting either share exactly counts as meeting it.
- **Where can incoming seed come from?** Only from another grower. There's no freezer of the
  original stock, so a trait that the whole library has lost never returns.
- **Must a seed give the same figures in every version?** Yes, so that an old report can be
  repeated. Over half of the time goes on drawing crossovers exactly as the first version did, and
  a cheaper way would change every figure slightly.

## Rules that must always hold
1. Every bit that a plant inherits comes from the same position in the proper parent: one string
   from its mother's two, and the other from its father's two.
2. A trait that a grower has lost returns only through incoming seed, and seed comes in only when,
   and from whom, the plan says.
3. The recommendation is the smallest tested planting that met the target in the trials, or a
   statement that none did.
4. The tallies are exact: a trait is counted as lost when no plant carries it, and only then.
5. Starting frequencies, self-pollination, crossovers and swaps happen at the rates that I gave.
6. The same study and seed give the same figures and recommended plantings, on any number of cores
   and in every version, though a report may gain a note.
7. A mistake in my study is refused and explained, never guessed at.
8. A row has the note about the last swap just when its recommended planting missed the target in
   the year before that plan's last swap.

## Other rules
- A trait that's missing from a grower's first planting counts as lost, and one at 0% is refused.
- Year 1 is the first that's grown from saved seed. A swap every 5 years supplies the sowings of
  years 5, 10 and so on, and losses are counted after it. So a study that ends in a swap year shows
  the gardens at their best.
- A garden of one plant always selfs, whatever the rate.
- A plan that swaps needs at least two growers.
- A plan whose interval is longer than the study is refused even at 0%, but only if the study has no
  other mistake. The message gives both years as a study would, with no commas.
- Losses are shown for each decade and the last year. Beyond 50 years, decades are skipped so that
  there are at most five columns.
- Plantings are tried in rising order, and a repeated one only once.
- If a planting met the target but a larger one missed, the smaller is still recommended, with a
  warning.
- A planting's figures don't depend on which other plantings, plans or selfing rates are listed.
- Only `trait`, `traits` and `plan` lines may be repeated.
- A trait's name is printed and compared without its direction marks, and with U+FFFD for each
  control character. Letters that only look alike, such as the two ways to encode an accent, differ.
- Lines end with LF or CR LF. A line that has text on both sides of any other line break, such as a
  lone CR or U+2028, is refused, even in a comment.
- Percentages have at most four decimal places, and `crossover` is at most 50%.
- Counts go up to 4,294,967,295, and so do the plants in all of the gardens together. Memory runs
  out first: each core needs about 50 bytes for a plant, and 16 more for each 64 of its traits.
  To go faster, a core may use about 70 MB on plantings that need less, and more if there are
  hundreds of pairs of a plan and a selfing rate. The totals need about 80 bytes for each `trait` or
  `traits` line, times the numbers of plantings, plans and selfing rates.
