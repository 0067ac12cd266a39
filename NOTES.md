# Notes

## Open questions
- **Does an overcrowded spot have to be noticed if its cells owe their gap to other spots?** It's
  assumed that it doesn't, since finding every such set is too slow at any size. A spot's cells are
  taken strongest first, and each counts if it needs the gap from all that counted before it. So a
  stronger cell that isn't one of the set can hide it, and the search may then give up.

## Rules that must always hold
1. When the work is done, every cell is on a channel of the band, and every interfering pair is the
   required number of channels apart.
2. A locked radio is never retuned or switched off, even for a moment.
3. No step creates a clash between live radios.
4. Every radio that's switched off is named, and comes back on.
5. Few radios are retuned, and never more than in a usable plan from the old module.
6. I'm only told that a plan is the smallest, or that there is none, when that's true.
7. Nothing is planned on an interference map that disagrees with the survey.
8. Saving an outage or a second retuning never makes a plan retune more radios.
9. Nothing is planned for a cell that the survey never really heard.

## Other rules
- The same input and effort always give the same plan, since effort is counted and not timed.
- Disruption is counted in radios, and every radio counts the same.
- Each ring is broken by one radio of its own, even if two that stepped aside would save an outage.
  Where rings overlap, another order of the same plan may switch fewer off. Plans are compared as
  they're put in order by these rules.
- Live radios that already clash are retuned too. Such a clash lasts until the step that mends it.
- A map from the old module that differs from the survey's is refused, even a more cautious one.
- New cells are switched on last.
- If a cell is read more than once at a spot, its strongest reading counts.
- A live radio outside the band, a locked cell with no channel, a name that's listed twice and a
  reading of an unlisted cell are mistakes in the input. So are two cells, or two spots, whose
  names differ only in case, spacing, invisible characters or how a letter is encoded.
- The old module's plan is put in working order in the same way before it's counted. It's usable if
  it gives every cell a channel and moves no locked radio.
