# Notes

## Rules that must always hold
1. When the work is done, every cell is on a channel of the band that isn't barred for it, and every
   interfering pair is the required number of channels apart. So it is after backing out, except
   that new cells are off.
2. No step creates a clash between live radios, or puts a radio on a channel that's barred for it.
   That goes for the way back too, which doesn't even bring back a clash that the plan mended.
3. A locked radio is never retuned or switched off, even for a moment.
4. The way back only touches radios that the plan touched.
5. Every radio that's switched off is named, and comes back on. Only new cells stay off, after
   backing out.
6. Few radios are retuned, and never more than in a usable plan from the old module. Saving an
   outage or a second retuning never makes a plan retune more radios, or a step unsafe.
7. Within README.md's limit, the plan switches no radio off when reordering its steps would keep it
   on. The way back isn't reordered, and undoes the steps last first.
8. I'm only told that a plan is the smallest, that there is none, or that everything is then as it
   was, when that's true with my bars.
9. Nothing is planned for a cell that the survey never really heard, or on an interference map that
   disagrees with the survey, even a more cautious one.
10. Names that differ only in case, spacing or invisible characters are never planned as two, unless
    the spacing separates digits.

## Other rules
### Input
- A live radio outside the band, a locked cell with no channel, a name that's listed twice and a
  reading of an unlisted cell are mistakes in the input.
- If a cell is read more than once at a spot, its strongest reading counts.
- In a name, a digit may be in any script, and a tab or a line break is spacing. The invisible
  characters are Unicode's control, format and default ignorable ones. A name needs more than those.
- In a list of bars, a number is digits alone, of any length. Spare commas and spaces are ignored.

### The plan
- The same input and effort always give the same plan, since effort is counted and not timed.
- Disruption is counted in radios, and every radio counts the same. One that has to leave a barred
  channel counts as retuned.
- A radio that already clashes, or is on a barred channel, stays on the air there until the step
  that mends it.
- New cells are switched on last.
- Each ring is broken by one radio of its own, even if two that stepped aside would save an outage.
  Where rings overlap, switching off other radios might take fewer.
- README.md's rule about one wait applies to each group of linked radios by itself. A group's last
  outage also gives way to one more wait, if that works beside the waits and outages that it has.
- Where over 1,000 linked radios move, a channel doesn't count as spare if it would take too long to
  see that waiting there makes no new ring. That can add an outage, in either column of the table.
- Plans are compared as these rules put them in order. So is the old module's plan for the table,
  but as if there were no bars.

### When there's no plan
- A locked radio on a barred channel, or a cell with every channel barred, is reported before any
  other reason. The first such cell in the file is named. If it's both, the message is about its
  lock.
- Either option for bars adds the advice about fewer bars, even if it bars nothing.

### The way back
- A radio returns to its old channel or isn't touched at all. Those that the plan began to move last
  get the first chance, each along with any that are in its way. That settles which of two that
  clashed returns. Those that stay are named in the order of the cells file.
- If a radio that stays is in the way of a wait on a spare channel, the way back switches the waiting
  radio off instead. It doesn't look for another spare channel.
