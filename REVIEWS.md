# Reviews

## 2027-01-09, at 0af7590
Two bugs were found. No printed step broke a rule on the survey as it was read.

### Bugs, worst first
**1. A spot that's written with and without a space is taken for two, and the plan has a clash.**
With `--channels 4`:

    cell,channel,locked        spot,cell,dbm
    press,1,                   bay 1,press,-50
    paint,,                    bay1,paint,-50

- Right answer: exit 2, naming the line, as for `Bay 1` or a doubled space. NOTES.md says that two
  spots whose names differ only in spacing are a mistake, and README.md says that this is noticed.
- What it did: exit 0 with no warning, and `1. Switch on new cell paint on channel 1`. That's the
  channel of press, from which paint has to be 3 apart.
- The cells `press 1` and `press1` are accepted together too, against the same line of NOTES.md.

**2. It takes minutes when many live radios already clash, even in a band with plenty of room.**
A new survey of the same floor is enough, and so are radios that were all left on one channel. With
test/factory.py imported, and the built program in $PROGRAM:

    rng = random.Random(3)  # A: the factory is surveyed again, with 3 dB of noise.
    cells, start, _, spots, _ = factory.draw_factory(rng, 316, 12)
    spots = [{c: round(min(-1, dbm + rng.gauss(0, 3)), 1) for c, dbm in s.items()} for s in spots]
    factory.retune(cells, start, set(), spots, 24)

    cells, _, _, spots, _ = factory.draw_factory(random.Random(2), 100, 12)  # B: all on channel 1.
    factory.retune(cells, dict.fromkeys(cells, 1), set(), spots, 20)

Those calls time out after 60 s, and leave cells.csv and survey.csv to run by hand.

| Site | Channels | Time | Retuned | One greedy pass in Python |
|-|-|-|-|-|
| A, about 100,000 cells | 24 | 492 s | 21,223 | 41 s, 21,167 retuned |
| A | 16 | 271 s | 21,205 | |
| A, with 100 for 316: 10,000 cells | 24 | 49 s | 2,104 | 4 s, 2,098 retuned |
| B, 10,000 cells | 20 | 168 s | 8,271 | 4 s, 8,216 retuned |
| 1,000 cells on channel 1, at one spot at -55 | 6,000 | 76 s | 999 | |

- Right answer: such a plan in seconds. README.md gives 4 to 7 seconds for 100,000 cells, and only
  warns of a band with almost no room. Here a wider band was slower. The ticket in a3461e4 asked
  that 100,000 cells still take seconds.
- The greedy pass keeps the radios with the fewest clashes, and gives the others their lowest clear
  channel. Its time includes reading the files, but not ordering the steps.
- Each time is from one run. Only B had the machine to itself, and it took 175 s when it didn't.

### For the owner to decide
These look deliberate, or are named as gaps, but each was seen and could hurt a user.
- **Backing out doesn't restore a site that had a clash, or a radio on a barred channel.** This is
  the open question in NOTES.md. In the sample, the way back undoes no retuning. The last line was
  always true.
- **Which radios return can depend on the order of the cells file.** Put hub and p1 to p4 on channel
  1 of 3, with hub clashing with each p, and add a new cell that all five hear and that can only use
  channel 1. With hub listed first, four radios return. With it after them, only hub does.
- **The way back can have an outage that the plan didn't, though a channel is free.** Take 4
  channels, a, b, y and x on 1 to 4, and the new cells n, m, k and j, listed a, b, x, y, n, m, k, j.
  The pairs ab, ax, xy, an, am, yk and yj each share a spot at -75. Bar 3-4 for b, leave x only 3, n
  and k only 1, m only 4 and j only 2. The way back switches a off, though it could wait on 4.
- **Overlapping rings can nearly double the outages.** When a row of 8 radios has to trade 2
  channels, 6 are switched off, where every other one, or 4, would do. In a row of 2,499, it's 2,497.
  A row of 50,000 cells took a minute.
- **Lost readings can hide a clash without a warning,** as long as each cell is heard somewhere. That
  happened with a survey that was cut short at the end of a line, and with the spots `1` and `01`.
  So it did with a ditto mark (`"`) in a notes column on two rows running, since CSV takes the second
  row for part of the first one's note.
- **It can give up in an open hall that has a plan, with `--cell-bars`.** That happened once, with 19
  cells, 57 channels and no locks. Two other halls got 20 and 18 retunings where 14 and 16 would do,
  and said that a smaller plan may exist.

### What was tried
- About 109,000 random sites of 2 to 10 cells, with locks, bars and earlier clashes, against brute
  force. Every verdict and count of retunings was right, and the printed plan and way back were safe.
- About 4,000 floors and halls of 8 to 64 cells that were built around a known plan, and 206 halls
  with just enough room left by `--bar`. None crashed, and none was told that it had no plan.
- Rows of up to 50,000 cells, halls of 1,000, and factories of up to 100,000.
- A byte order mark, CR LF, blank rows, empty files, a survey given twice, bad UTF-8, names that look
  like the output, a link, pipes, repeated options, and channels and bars at the largest integer.
