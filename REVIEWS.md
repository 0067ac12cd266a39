# Reviews
The five bugs below have since been fixed. The points for the owner stay as they are, except that
overlapping rings cost fewer outages in groups of up to 1,000 radios.

## 2027-01-09, a second review, at fef1670
Three more bugs were found, by looking where the review below didn't. Its two bugs are still open,
since no code has changed.

### Bugs, worst first
**1. A radio is switched off, though one wait on a clear channel would let all the rest move.**
Take `--channels 4`, with no locks, bars or earlier clashes. The cells, in order, are a on 2, b on 1,
c on 1, d on 4, e on 4, and new. Each of these pairs is heard at a spot of its own:

    -55: a new        -65: a e, b d, b e        -75: a c, c d, c e, d new

| What it printed, at `--effort` 1 and 1000000 | The right answer |
|-|-|
| Retune d from channel 4 to 3 | Retune c from channel 1 to 3 (temporarily) |
| Switch off a (temporarily) | Retune a from channel 2 to 1 |
| Retune c from channel 1 to 2 | Retune c from channel 3 to 2 |
| Switch a back on, on channel 1 | Retune d from channel 4 to 3 |
| Switch on new cell new on channel 4 | Switch on new cell new on channel 4 |

- Both end on the same channels, and there's just one ring. README.md lists it as tested that a radio
  "isn't switched off when one wait on a clear, allowed channel would let all the rest move". The
  ticket in a3461e4 counts plans as they were then put in order, but doesn't ask for that order.
- It's rare: 17 of the 16,485 small random sites that had an outage. It also happened on made-up
  floors of 100 and 900 cells, where it was the plan's only outage.
- It happens where rings overlap too. Take 4 channels, a on 2, hub on 1, b on 2, x on 4, and new. The
  pairs a hub, hub b, a x, a new and hub new each share a spot at -75. With `--cell-bars`, leave a
  only 1 and 3, hub 2 and 3, b 1, x 2 and new 3. It has a wait on 3, and switches hub off. If hub
  waited there instead, nothing else would have to step aside.

**2. Some spots that differ only in case or an invisible character are taken for two, and the plan
has a clash.** Use the files of the first bug below, with these in place of `bay 1` and `bay1`:

- `GİRİŞ` and `Giriş`, or `KAPI 1` and `kapı 1`. Each is one Turkish name, in capitals and not.
- `bay`, and `bay` followed by the control character U+0000, U+0001, U+001A, U+007F or U+009D.

The right answer is exit 2, naming the line, as for `STRASSE` and `Straße`. NOTES.md says that such
names are a mistake. It exits with 0 and no warning, and puts paint on the channel of press.

**3. A large site that needs no retuning can take minutes.** These 99,856 cells repeat a pattern of
16 channels. None clash, and one is new.

    grid = [(x, y) for x in range(316) for y in range(316)]
    random.Random(1).shuffle(grid)
    with open("cells.csv", "w") as cells, open("survey.csv", "w") as survey:
        print("cell,channel,locked", file=cells)
        print("spot,cell,dbm", file=survey)
        for x, y in grid:
            print(f"c{x}-{y},{1 + x % 4 * 4 + y % 4 if x + y else ''},", file=cells)
            for a in range(x, min(x + 4, 316)):
                for b in range(y, min(y + 4, 316)):
                    print(f"s{x}-{y},c{a}-{b},-75", file=survey)

- Right answer: `1. Switch on new cell c0-0 on channel 1`, in seconds. README.md only warns of a band
  with almost no room, and here at least 4 channels are unused. The ticket in a3461e4 asked that
  100,000 cells still take seconds.
- What it did: it printed that after 188 s with `--channels 20`, 112 s with 24, and 5 s with 32. Only
  the old module's column differed.
- A floor of 10,000 cells that are 10 m apart, 200 of them new, needed no retuning either. It took
  53 s with 77 channels, and 2 s with 160.
- Each time is from one run. Those with 20 and 32 channels had the machine to themselves.

### For the owner to decide
- **More effort can give a worse plan.** One floor of 196 cells got 46 retunings and 1 outage at the
  usual effort, 39 and 3 at `--effort 2`, and 50 and 4 at `--effort 4`. README.md offers the option
  "for a smaller plan". With `rng = random.Random(43)` and `band = rng.choice([8, 9])`, the floor is
  `factory.draw_factory(rng, rng.choice([10, 14, 20]), band)`.
- **It gives up in a large open hall that has room and one lock.** Take 1,204 channels and one spot at
  -55. Put r0 to r319 on 1, 4, … 958, fixed (locked) on 961, and r320 to r399 on 965, 968, … 1202.
  List them in sorted order, and then one new cell. It exits with 4. With `--effort 2`, or even
  `--bar ""`, it retunes 80. Such halls of up to 300 cells got a plan, and those of 600 or more didn't.
- **An open hall with room can have an outage if its radios already clash,** though README.md lists
  "no outage" as tested. It can't always be avoided, as with two radios on 2 of 4 channels at -55.
- **Many full halls take minutes.** Give each of 10,000 halls five radios on 2, 5, … 14, a locked one
  on 19 of 19, and a new cell, at -55. That took 192 s. README.md only says "longer".
- **Spots that look the same can hide a clash,** as in bug 2. That happened with a straight and a curly
  apostrophe, a hyphen and a no-break hyphen, and a Latin and a Cyrillic A. README.md may count these
  as misspellings.

### What was tried
- About 182,000 sites of 4 to 9 cells, built around a known plan. All got a plan, and each outage was
  compared with every single wait. So were the outages on about 120 larger floors.
- 48 dense floors of 100 to 900 cells with a known plan, in up to 97 channels, with and without locks.
  The printed steps were safe, and never retuned more radios than the known plan.
- 278 halls of 12 to 128 cells, with locks, `--bar`, several new cells and earlier clashes. All got a
  plan. Also halls of up to 1,000 with a lock, and up to 10,000 copies of a hall.
- 10,000 cells that are all new, or that have half or all of their channels barred, which took
  seconds. 76 floors at three efforts, up to 30 copies of a floor, and a hard floor in an easy factory.
- Closed standard streams, a missing main.foreign, running through a link, swapped files, a folder for
  a file, misplaced options, and piping it into itself. Each ran properly, or said what was wrong.

README.md's account of what's proved wasn't checked again, as the issue asked.

## 2027-01-09, at 0af7590
Two bugs were found. No printed step broke a rule on the survey as it was read.

### Bugs, worst first
**1. A spot that's written with and without a space is taken for two, and the plan has a clash.**
With `--channels 4`:

    cell,channel,locked        spot,cell,dbm
    press,1,                   bay 1,press,-50
    paint,,                    bay1,paint,-50

- Right answer: exit 2, naming the line, as for `Bay 1` or a doubled space. NOTES.md says that two
  spots whose names differ only in spacing are a mistake, and README.md says that this is noticed.
- What it did: exit 0 with no warning, and `1. Switch on new cell paint on channel 1`. That's the
  channel of press, from which paint has to be 3 apart.
- The cells `press 1` and `press1` are accepted together too, against the same line of NOTES.md.

**2. It takes minutes when many live radios already clash, even in a band with plenty of room.**
A new survey of the same floor is enough, and so are radios that were all left on one channel. With
test/factory.py imported, and the built program in $PROGRAM:

    rng = random.Random(3)  # A: the factory is surveyed again, with 3 dB of noise.
    cells, start, _, spots, _ = factory.draw_factory(rng, 316, 12)
    spots = [{c: round(min(-1, dbm + rng.gauss(0, 3)), 1) for c, dbm in s.items()} for s in spots]
    factory.retune(cells, start, set(), spots, 24)

    cells, _, _, spots, _ = factory.draw_factory(random.Random(2), 100, 12)  # B: all on channel 1.
    factory.retune(cells, dict.fromkeys(cells, 1), set(), spots, 20)

Those calls time out after 60 s, and leave cells.csv and survey.csv to run by hand.

| Site | Channels | Time | Retuned | One greedy pass in Python |
|-|-|-|-|-|
| A, about 100,000 cells | 24 | 492 s | 21,223 | 41 s, 21,167 retuned |
| A | 16 | 271 s | 21,205 | |
| A, with 100 for 316: 10,000 cells | 24 | 49 s | 2,104 | 4 s, 2,098 retuned |
| B, 10,000 cells | 20 | 168 s | 8,271 | 4 s, 8,216 retuned |
| 1,000 cells on channel 1, at one spot at -55 | 6,000 | 76 s | 999 | |

- Right answer: such a plan in seconds. README.md gives 4 to 7 seconds for 100,000 cells, and only
  warns of a band with almost no room. Here a wider band was slower. The ticket in a3461e4 asked
  that 100,000 cells still take seconds.
- The greedy pass keeps the radios with the fewest clashes, and gives the others their lowest clear
  channel. Its time includes reading the files, but not ordering the steps.
- Each time is from one run. Only B had the machine to itself, and it took 175 s when it didn't.

### For the owner to decide
These look deliberate, or are named as gaps, but each was seen and could hurt a user.
- **Backing out doesn't restore a site that had a clash, or a radio on a barred channel.** This is
  the open question in NOTES.md. In the sample, the way back undoes no retuning. The last line was
  always true.
- **Which radios return can depend on the order of the cells file.** Put hub and p1 to p4 on channel
  1 of 3, with hub clashing with each p, and add a new cell that all five hear and that can only use
  channel 1. With hub listed first, four radios return. With it after them, only hub does.
- **The way back can have an outage that the plan didn't, though a channel is free.** Take 4
  channels, a, b, y and x on 1 to 4, and the new cells n, m, k and j, listed a, b, x, y, n, m, k, j.
  The pairs ab, ax, xy, an, am, yk and yj each share a spot at -75. Bar 3-4 for b, leave x only 3, n
  and k only 1, m only 4 and j only 2. The way back switches a off, though it could wait on 4.
- **Overlapping rings can nearly double the outages.** When a row of 8 radios has to trade 2
  channels, 6 are switched off, where every other one, or 4, would do. In a row of 2,499, it's 2,497.
  A row of 50,000 cells took a minute.
- **Lost readings can hide a clash without a warning,** as long as each cell is heard somewhere. That
  happened with a survey that was cut short at the end of a line, and with the spots `1` and `01`.
  So it did with a ditto mark (`"`) in a notes column on two rows running, since CSV takes the second
  row for part of the first one's note.
- **It can give up in an open hall that has a plan, with `--cell-bars`.** That happened once, with 19
  cells, 57 channels and no locks. Two other halls got 20 and 18 retunings where 14 and 16 would do,
  and said that a smaller plan may exist.

### What was tried
- About 109,000 random sites of 2 to 10 cells, with locks, bars and earlier clashes, against brute
  force. Every verdict and count of retunings was right, and the printed plan and way back were safe.
- About 4,000 floors and halls of 8 to 64 cells that were built around a known plan, and 206 halls
  with just enough room left by `--bar`. None crashed, and none was told that it had no plan.
- Rows of up to 50,000 cells, halls of 1,000, and factories of up to 100,000.
- A byte order mark, CR LF, blank rows, empty files, a survey given twice, bad UTF-8, names that look
  like the output, a link, pipes, repeated options, and channels and bars at the largest integer.
