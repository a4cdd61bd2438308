# Notes

## Open questions
- Should a name that's invisible for another reason be refused too? Only direction marks are dropped,
  so a name that's just a zero-width space (U+200B) is accepted, and `--by-trait` shows a row that
  looks nameless.

## Rules that must always hold
1. Every bit that a plant inherits comes from the same position in the proper parent: one string
   from its mother's two, and the other from its father's two. The parents of a seed that's drawn
   from a reserve grew in the year when it was last stored.
2. A trait that a grower has lost returns only through a swap or a draw, and seed comes in only
   when, and from where, the plan says. A trait that the library has lost never returns.
3. The recommendation is the smallest tested planting that met the target in the trials, or a
   statement that none did.
4. The tallies are exact: a trait is counted as lost when no growing plant carries it, and only then,
   except that the library also keeps what its reserve's parents carry, if the reserve could still
   be sown next year. "At risk" counts growing plants alone.
5. Starting frequencies, self-pollination, crossovers, swaps and draws happen at the rates that I gave.
6. The same study and seed give the same figures and recommended plantings, on any number of cores
   and in every version that accepts the study, though a report may gain a note.
7. A mistake in my study is refused and explained, never guessed at.
8. A row has the note about the last swap just when its recommended planting missed the target in
   the year before that plan's last swap. The same goes for the last draw, unless the swap's note
   gives that year, and for the last time that draws start again, unless either of those notes does.
9. Seed is never sown past its shelf life.
10. A reserve at 0% changes no grower's figures.
11. A trial is on target just when it keeps both the target's share and every trait that I named.
12. Naming a trait changes no figure for traits lost or at risk.
13. With a `the library` target, a reserve plan's row has the note about growing plants just when its
    recommended planting missed the target in the last year by those plants alone.

## Other rules
- Meeting either of the target's shares exactly counts as meeting it.
- A trait that's missing from a grower's first planting counts as lost, and one at 0% is refused.
- Year 1 is the first that's grown from saved seed. A swap every 5 years supplies the sowings of
  years 5, 10 and so on, and losses are counted after it. So a study that ends in a swap year shows
  the gardens at their best.
- A garden of one plant always selfs, whatever the rate.
- A plan that swaps needs at least two growers.
- A plan whose first swap or draw is after the study's end is refused even at 0%, but only if the
  study has no other mistake. The message gives both years as a study would, with no commas.
- A name's line with a `#` before a digit is refused for that, before any other mistake in its words.
  So is a `plantings` line with a no-break space that may mark thousands.
- A plan that's misshapen anywhere is refused for that, before any bad number in it.
- Whether a reserve could be sown next year goes by its age alone. So the library keeps its traits
  even at 0%, if next year has no draw, and in the study's last year.
- A renewal also replaces seed that's too old, so draws start again after it.
- A plan that swaps every year has no note about its last swap, so it can have the one about its
  last draw even if both fall in the last year.
- Losses are shown for each decade and the last year. Beyond 50 years, decades are skipped so that
  there are at most five columns.
- Plantings are tried in rising order, and a repeated one only once.
- If a planting met the target but a larger one missed, the smaller is still recommended, with a
  warning.
- A planting's figures don't depend on which other plantings, plans or selfing rates are listed.
- Only `trait`, `traits`, `plan` and `must-keep` lines may be repeated.
- A `must-keep` name that no trait has is reported straight after any missing line, `shelf-life`
  included, and only the first is. A name that's given twice is refused for that, even if it's unknown.
- A trait's name is printed and compared with U+FFFD for each control character. Letters that only
  look alike, such as the two ways to encode an accent, differ.
- Lines end with LF or CR LF. A line that has text on both sides of any other line break, such as a
  lone CR or U+2028, is refused, even in a comment.
- Percentages have at most four decimal places, and `crossover` is at most 50%.
