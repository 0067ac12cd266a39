# Notes

## Open questions
- Should the way back be reordered to save an outage? Where some radios have to stay, another order
  of the steps that are left might keep a radio on. That was so for 1 of 25,801 outages on small
  made-up sites. Rule 14 is taken to be about the plan, and the way back keeps its order, last first.

## Rules that must always hold
1. When the work is done, every cell is on a channel of the band, and every interfering pair is the
   required number of channels apart. So it is after backing out, except that new cells are off.
2. A locked radio is never retuned or switched off, even for a moment.
3. No step creates a clash between live radios, in the plan or on the way back. The way back doesn't
   even bring back one that the plan mended.
4. Every radio that's switched off is named, and comes back on. Only new cells stay off, after
   backing out.
5. Few radios are retuned, and never more than in a usable plan from the old module.
6. I'm only told that a plan is the smallest, or that there is none, when that's true with my bars.
7. Nothing is planned on an interference map that disagrees with the survey.
8. Saving an outage or a second retuning never makes a plan retune more radios, or a step unsafe.
9. Nothing is planned for a cell that the survey never really heard.
10. No step ever puts a radio on a channel that's barred for it, and none is on one at the end. That
    goes for the way back too.
11. The way back only touches radios that the plan touched.
12. I'm only told that everything is then as it was when that's true.
13. Names that differ only in case, spacing or invisible characters are never planned as two, unless
    the spacing separates digits.
14. Within README.md's limit, no radio is switched off when reordering the plan's steps would keep it
    on.

## Other rules
- The same input and effort always give the same plan, since effort is counted and not timed.
- Disruption is counted in radios, and every radio counts the same.
- Each ring is broken by one radio of its own, even if two that stepped aside would save an outage.
  Where rings overlap, switching off other radios might take fewer. Plans are compared as they're
  put in order by these rules.
- The rule about one wait applies to each group of linked radios by itself. A group's last outage
  also gives way to one more wait, if that works beside the waits and outages that it has.
- Where over 1,000 linked radios move, a channel doesn't count as spare if it would take too long to
  see that waiting there makes no new ring. That can add an outage, in either column of the table.
- A clash that was there before the work lasts until the step that mends it.
- A map from the old module that differs from the survey's is refused, even a more cautious one.
- New cells are switched on last.
- If a cell is read more than once at a spot, its strongest reading counts.
- A live radio outside the band, a locked cell with no channel, a name that's listed twice and a
  reading of an unlisted cell are mistakes in the input.
- In a name, a digit may be in any script, and a tab or a line break is spacing. The invisible
  characters are Unicode's control, format and default ignorable ones. A name needs more than those.
- The old module's plan is put in working order in the same way before it's counted, but as if there
  were no bars. It's usable if it gives every cell a channel that isn't barred for it, and moves no
  locked radio.
- An overcrowded spot needn't be noticed if its cells owe their gap to other spots, or if it's only
  `--cell-bars` that leaves them too few channels. The search may then give up.
- A live radio on a barred channel stays on the air there until its step, and counts as retuned.
- A locked radio on a barred channel, or a cell with every channel barred, is reported before any
  other reason that there's no plan. The first such cell in the file is named. If it's both, the
  message is about its lock.
- In a list of bars, a number is digits alone, of any length. Spare commas and spaces are ignored.
- Bars count as given whenever either option is, even if they bar nothing. That adds the table's last
  row, and the advice about fewer bars.
- On the way back, a radio returns to its old channel or isn't touched at all. Those that the plan
  began to move last get the first chance, each along with any that are in its way. That settles
  which of two that clashed returns, though another choice might have let more return. Those that
  stay are named in the order of the cells file.
- If a radio that stays is in the way of a wait on a spare channel, the way back switches the waiting
  radio off instead. It doesn't look for another spare channel.
