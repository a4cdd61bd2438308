# Notes

## Rules that must always hold
1. Every bit that a plant inherits comes from the same position in the proper parent: one string
   from its mother's two, and the other from its father's two. The parents of a seed that's drawn
   from a reserve grew in the year when it was last stored.
2. Seed comes into a garden only when, and from where, the plan says, and is never sown past its
   shelf life. A trait that a grower has lost returns only through such a swap or draw, and one that
   the library has lost never returns.
3. Starting frequencies, self-pollination, crossovers, swaps and draws happen at the study's rates.
4. A reserve at 0% changes no grower's figures.
5. The tallies are exact: a trait is counted as lost when no growing plant carries it, and only then,
   except that the library also keeps what its reserve's parents carry, if the reserve could still
   be sown next year. "At risk" counts growing plants alone.
6. A trial is on target just when it keeps both the target's share and every `must-keep` trait.
   Naming a trait changes no figure for traits lost or at risk.
7. The recommendation is the smallest tested planting that met the target in the trials, or a
   statement that none did.
8. A row has a note for each recheck in which its recommended planting missed the target, and for no
   other, except that a year is never noted twice. The rechecks, in order, are the year before the
   plan's last swap, the year before its last draw, the last year by growing plants alone, and the
   year before draws last start again. README.md says which plans and targets get each.
9. The same study and seed give the same figures and recommended plantings, on any number of cores
   and in every version that accepts the study, though a report may gain a note.
10. A mistake in a study is refused and explained, never guessed at.

## Other rules
**Figures**
- Meeting either of the target's shares exactly counts as meeting it.
- A trait that's missing from a grower's first planting counts as lost.
- Year 1 is the first that's grown from saved seed. A swap every 5 years supplies the sowings of
  years 5, 10 and so on, and losses are counted after it.
- Whether a reserve could be sown next year goes by its age alone. So the library keeps its traits
  even at 0%, if next year has no draw, and in the study's last year.
- Losses are shown for each decade and the last year. Beyond 50 years, decades are skipped so that
  there are at most five columns.
- Plantings are tried in rising order, and a repeated one only once.
- A planting's figures don't depend on which other plantings, plans or selfing rates are listed.

**Reading a study**
- Only `trait`, `traits`, `plan` and `must-keep` lines may be repeated.
- Percentages have at most four decimal places.
- A trait's name is printed and compared with U+FFFD for each control character. Letters that only
  look alike, such as the two ways to encode an accent, differ.
- Lines end with LF or CR LF. A line that has text on both sides of any other line break, such as a
  lone CR or U+2028, is refused, even in a comment.

**Which mistake is reported**
- A name's line with a `#` before a digit is refused for that, before any other mistake in its words.
  So is a `plantings` line with a no-break space that may mark thousands, even if it's a repeat.
- A plan that's misshapen anywhere is refused for that, before any bad number in it.
- A `must-keep` name that no trait has is reported straight after any missing line, `shelf-life`
  included, and only the first is. A name that's given twice is refused for that, even if it's unknown.
- A plan whose first swap or draw is after the study's end is refused even at 0%, but only if the
  study has no other mistake. The message gives both years as a study would, with no commas.
