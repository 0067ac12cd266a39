# Notes

## Open questions
- **Where is the old C module?** It didn't come with the spec, so legacy/ holds one written from the
  spec's description. Its signal thresholds are a guess, and so is that it knows nothing of locks.
  Put the real one behind src/legacy.c before using this on a real network, and its figures in
  `gap_at` in src/survey.stet.
- **Does the real module's map follow from the survey alone?** It's assumed to, so any other map is
  refused, even a more cautious one. If it has further rules, src/survey.stet has to learn them.
- **Is disruption counted in radios or in machines?** In radios, as the title says. Every radio
  counts the same.
- **Should two radios step aside to save one outage?** Today each ring is broken by one radio of its
  own. On 8 more of those floors, the same plan needed no outage if more radios stepped aside.
- **Are "Dock" and "dock" ever two places?** It's assumed that they aren't, and the survey is refused.
  Any other misspelling of a spot can't be noticed, and hides the interference there.
- **What if radios that are already live clash with each other?** The final plan has to keep every
  pair apart, so they're retuned too. Such a clash lasts until the step that mends it.

## Rules that must always hold
1. When the work is done, every cell is on a channel of the band, and every interfering pair is the
   required number of channels apart.
2. A locked radio is never retuned or switched off, even for a moment.
3. No step creates a clash between live radios.
4. Every radio that's switched off is named, and comes back on.
5. Few radios are retuned, and never more than in a usable plan from the old module.
6. I'm only told that a plan is the smallest, or that there is none, when that's true.
7. Nothing is planned on an interference map that disagrees with the survey.
8. Saving an outage or a second retuning never makes a plan retune more radios.
9. Nothing is planned for a cell that the survey never really heard.

## Other rules
- The same input and effort always give the same plan, since effort is counted and not timed.
- Where rings overlap, the number of radios switched off isn't always the least possible.
- New cells are switched on last.
- If a cell is read more than once at a spot, its strongest reading counts.
- A live radio outside the band, a locked cell with no channel, a name that's listed twice and a
  reading of an unlisted cell are mistakes in the input. So are two cells, or two spots, whose
  names differ only in case, spacing, invisible characters or how a letter is encoded.
- The old module's plan is put in working order in the same way before it's counted. It's usable if
  it gives every cell a channel and moves no locked radio.
