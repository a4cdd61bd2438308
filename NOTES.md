# Notes

## Open questions
None.

## Rules that must always hold
1. Every bit that a plant inherits comes from the same position in the proper parent: one string
   from its mother's two, and the other from its father's two.
2. A trait that a grower has lost returns only through incoming seed, and seed comes in only when,
   and from whom, the plan says.
3. The recommendation is the smallest tested planting that met the target in the trials, or a
   statement that none did.
4. The tallies are exact: a trait is counted as lost when no plant carries it, and only then.
5. Starting frequencies, self-pollination, crossovers and swaps happen at the rates that I gave.
6. The same study and seed give the same figures and recommended plantings, on any number of cores
   and in every version, though a report may gain a note.
7. A mistake in my study is refused and explained, never guessed at.
8. A row has the note about the last swap just when its recommended planting missed the target in
   the year before that plan's last swap.

## Other rules
- Meeting either of the target's shares exactly counts as meeting it.
- Seed comes only from other growers, so a trait that the whole library has lost never returns.
- A trait that's missing from a grower's first planting counts as lost, and one at 0% is refused.
- Year 1 is the first that's grown from saved seed. A swap every 5 years supplies the sowings of
  years 5, 10 and so on, and losses are counted after it. So a study that ends in a swap year shows
  the gardens at their best.
- A garden of one plant always selfs, whatever the rate.
- A plan that swaps needs at least two growers.
- A plan whose interval is longer than the study is refused even at 0%, but only if the study has no
  other mistake. The message gives both years as a study would, with no commas.
- Losses are shown for each decade and the last year. Beyond 50 years, decades are skipped so that
  there are at most five columns.
- Plantings are tried in rising order, and a repeated one only once.
- If a planting met the target but a larger one missed, the smaller is still recommended, with a
  warning.
- A planting's figures don't depend on which other plantings, plans or selfing rates are listed.
- Only `trait`, `traits` and `plan` lines may be repeated.
- A trait's name is printed and compared without its direction marks, and with U+FFFD for each
  control character. Letters that only look alike, such as the two ways to encode an accent, differ.
- Lines end with LF or CR LF. A line that has text on both sides of any other line break, such as a
  lone CR or U+2028, is refused, even in a comment.
- Percentages have at most four decimal places, and `crossover` is at most 50%.
