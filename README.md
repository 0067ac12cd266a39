# retune

This command fits new radio cells into a factory's channel plan. Retuning a radio briefly interrupts
the machines that use it, so it retunes few of those that are already live. It replaces an older C
module, which hands out every channel again whenever a cell is added.

You give it a list of the cells, and a survey of how strongly each was heard around the factory. It
prints the steps in an order that's safe to carry out, and compares the disruption with the old
module's plan. It can also clear channels that may no longer be used, and mend radios that already
clash. It changes no files.

It still uses the old module to work out which cells interfere. The one in legacy/ is a stand-in,
written from the spec's description. Its signal figures are a guess, and so is that it knows nothing
of locks. Before using this on a real network, put the real module behind src/legacy.c, and its
figures in src/survey.stet.

## Running it
Build it with `stet build`, which needs a C compiler. That writes tmp/main, and beside it
main.foreign, which has to stay with it. This fits the sample's one new cell into 5 channels:

    $ tmp/main sample/cells.csv sample/survey.csv --channels 5
    1. Retune welding from channel 2 to 3
    2. Switch on new cell assembly on channel 2

    No radio has to be switched off.
    No plan retunes fewer radios.

                                     This plan  Old module
    Radios retuned                           1           4
    Radios retuned twice                     0           1
    Radios switched off temporarily          0           0
    Locked radios disturbed                  0           1
    Cells left without a channel             0           0

## Input
The files are CSV with a header row. Other columns are ignored.

| File or option | What it says |
|-|-|
| The cells file | Its columns are `cell,channel,locked`. A new cell's channel is blank. `locked` is `yes`, `no` or blank, and a locked radio is never touched. The old module hands out channels in this file's order. |
| The survey | Its columns are `spot,cell,dbm`, and each row says how strongly a cell was heard at a spot. `dbm` has to be below 0. Every cell, new or live, needs a reading of -80 or more somewhere. |
| `--channels N` | The band is the channels from 1 to N. |
| `--bar LIST` | No cell may use these channels. |
| `--cell-bars FILE` | Its columns are `cell,barred`, and each row bars the channels in a LIST for that cell. A cell may have no row, or several. The cells file will do if it has that column. |
| `--effort N` | The search may take up to N times as long. Use it for a smaller plan, or after the search gives up. A higher effort can also give a worse plan, so compare the two. |
| `--back-out` | The steps that undo the plan are printed too. |

A LIST is channels and inclusive ranges, separated by commas or spaces, such as `3,7-9` or `3 7-9`.
In a file, one with commas needs quotes. A blank list bars nothing, and nor do numbers above the
band. Both options for bars may be repeated, and all bars add up. A bar needs no gap, so the next
channel can be used.

Two cells interfere if both are heard at one spot. They have to be 3 channels apart if the weaker is
at -60 dBm or more, 2 from -70, and 1 from -80. These figures are in legacy/chanplan.c, and again
in src/survey.stet, which checks its map.

Two spots, or two cells, are refused if their names differ only in case, spacing, encoding or
invisible characters, such as control characters. I, i, İ and ı count as one letter. Spacing between
two digits counts as one space, so `bay 1` and `bay1` are refused, but `1 11` and `11 1` are two
spots.

## Reading the plan
Do the steps one at a time, in order. Where radios wait for each other in a ring, one of them moves
to a spare channel for a while, or is switched off if none of them has one. Such a step is marked
"(temporarily)". A channel is spare if it's clear, isn't barred for that radio, and waiting there
would make no new ring.

The line below the steps names every radio that's switched off. The next says either that no plan
retunes fewer radios, or that a smaller plan may exist. Among plans that retune equally few radios,
the command chooses one that switches the fewest off, and then one that retunes the fewest twice.

Live radios that already clash are retuned too. So is one on a channel that's barred for it, even
with no new cells. There's no plan if that radio is locked, or if a cell has every channel barred.

The table compares the plan with the old module's. With either option for bars, it ends with "Cells
left on a barred channel". The old module knows nothing of bars, so its other figures are as they'd
be without them, and it may retune fewer radios by breaking one.

| Exit code | What it means |
|-|-|
| 0 | The plan was printed. |
| 1 | No plan exists. |
| 2 | An option or a file is wrong. |
| 3 | The output couldn't be written. |
| 4 | The search gave up, though a plan may exist. |
| 5 | The old module's interference map disagrees with the survey. The pair is named. |

## Backing out
With `--back-out`, the table is followed by the steps that undo the plan, once all of it has been
carried out. New cells stay off. The plan, the table and the exit code don't change. In this sample,
press and lathe have to trade channels, and neither has a spare one:

    $ tmp/main sample/ring/cells.csv sample/ring/survey.csv --channels 3 --back-out
    1. Switch off press (temporarily)
    2. Retune lathe from channel 1 to 3
    3. Switch press back on, on channel 1
    4. Switch on new cell paint on channel 1
    ...

    To back out:
    1. Switch off new cell paint
    2. Switch off press (temporarily)
    3. Retune lathe from channel 3 to 1
    4. Switch press back on, on channel 3

    Switched off temporarily: press
    Everything is then as it was.

The way back never brings back a clash that the plan mended, or returns a radio to a barred channel.
Such a radio stays where the plan put it, and so does any radio whose old channel would then clash
with it. Their steps are left out, and the last line names them. In the first sample, welding and
stores clashed on channel 2 before the work:

    $ tmp/main sample/cells.csv sample/survey.csv --channels 5 --back-out
    ...

    To back out:
    1. Switch off new cell assembly

    Not as it was, to avoid a clash or a barred channel: welding stays on channel 3 instead of 2.

## Limits
### Mistakes in the survey
These mistakes can't be noticed, and each can hide interference:
- A mistyped reading is believed as long as it's below 0, such as -7 for -75.
- A misspelled spot is another spot, unless its name is refused as too alike. Look-alike letters and
  punctuation make different names, such as a Latin and a Cyrillic A, or a straight and a curly
  apostrophe.
- Readings may be lost to a file that's cut off, or to ditto marks (`"`), which CSV takes for quotes
  around the rows between them.

### How small the plan is
With a few new cells, the search usually shows that no plan retunes fewer radios. With many, it fits
them one by one, and says that a smaller plan may exist. Where hundreds of radios already clash,
those with the fewest clashes keep their channels.

### Outages
No radio is switched off if another order of the same steps would let it be retuned just once. None
is switched off either if one radio's wait on a clear, allowed channel lets all the rest move,
before or after other retunings. Both hold whenever up to 1,000 radios move. In a larger plan, they
hold for each group of up to 1,000 that move and are linked by interfering with each other. A larger
group may have needless outages.

The search for a plan with fewer outages and second retunings stops after a second or two, times
`--effort`. If it's cut short, the gentlest plan that it found is printed, and nothing says that a
gentler one may exist.

### Crowded sites
If n cells are heard at one spot strongly enough to need a gap of g, and the band has fewer than
(n - 1) × g + 1 channels, the command says that there's no plan, at any size and effort. So it does
if the channels that `--bar` leaves can't hold them that far apart. It may not notice a crowd whose
cells owe their gap to other spots, or that only `--cell-bars` leaves too few channels.

In an open hall with just enough room, it slides the radios along the band to make a place. If bars
defeat that, it packs the hall again from the bottom, which may retune more radios than it has to.
An open hall can get an outage if its radios already clash, and a large one with a lock may need a
higher `--effort`.

Harder sites may still make it give up, such as a crowded floor with mixed gaps, or a hall where
only the locks or `--cell-bars` leave no plan.

### Time
These times were measured on made-up sites. A band with almost no room takes longer.

| Site | Seconds |
|-|-|
| A factory of 100,000 cells has 643 new ones, and needs 655 retunings. | 4 |
| That factory clears a channel that 9,700 of its radios were on. | 7 |
| A new survey with 3 dB of noise leaves 10,000 cells needing 2,098 retunings. | 4 |
| Such a survey leaves 100,000 cells needing 21,167 retunings. | 12 |
| 100,000 cells, or a dense floor of 10,000, have nothing to retune. Part of the time goes on putting the old module's plan in order for the table. | up to 8 |

## What's proved
The proofs start from the cells, readings and bars as they were read, and from the signal figures
above. So they know nothing of interference that the survey missed, or that a misspelled spot hides.
They end at the printed text, apart from the comparison table. They don't rule out a run that
crashes, gives up or takes too long.

Below, the old module's plan is *usable* if it gives every cell a channel that isn't barred for it,
and moves no locked radio.

### Proved of the search and the report
- When it says that no plan retunes fewer radios, or that none retunes fewer than some number,
  that's true of every plan that keeps the bars, on a site of any size. It only decides that there's
  no plan when there's none. src/plans.stet says what a plan is, and src/proofs/outward.stet and
  src/crowds.stet have the arguments.
- The search for fewer outages and second retunings never ends on a plan that retunes more radios.
- No site is planned unless every level that was read is below 0, and every cell has one of -80 or
  more.
- It never gives up when the old module's plan is usable.
- The channels that count as barred are just those in the ranges that were read, however they
  overlap.
- The printed steps are the ones that were checked, in order, with the right names and channels. A
  step is marked "(temporarily)" exactly when a later one touches the same radio.
- The line below them names every radio that a step switches off, and no other.
- The way back is printed as it was checked too, and names every radio that it switches off, other
  than the new cells. It says that everything is then as it was exactly when its steps leave every
  radio on its old channel and every new cell off. Otherwise it names just the radios that differ,
  with both channels. That a clash or a barred channel really keeps them there is only tested.
- Keeping only a cell's strongest reading at each spot doesn't change which cells interfere, or by
  how much.

### Checked on every run
The C module, and the code that builds and orders the plan, aren't proved to get these right. It's
proved that no steps are printed unless they did:

- The C module's map has every pair that the survey calls for, once, with exactly the gap that it
  calls for, and no other pair (src/survey.stet). A wrong map exits with 5, and a right one is
  proved to pass.
- The steps keep these rules (src/safety.stet). Steps that don't are a crash, and steps that do are
  proved to pass.
  - At the end, every cell is on the air within the band, and every interfering pair is far enough
    apart.
  - A locked radio is on its own channel throughout.
  - No step makes two live radios clash, or puts a radio outside the band.
  - No step puts a radio on a channel that's barred for it, and none is on one at the end.
- The way back keeps these rules (src/safety.stet). One that doesn't is a crash, and one that does is
  proved to pass.
  - It only touches radios that the plan touched, and so no locked one.
  - At no point do two live radios clash, or is one on a barred channel. No step leaves the band.
  - At the end, the new cells are off, and every other radio is on the air. That the radios return
    to their old channels is only tested.
- The steps retune no more radios than a usable plan from the old module, or than the plan that was
  found before any outage was saved. More would be a crash.

The C module runs in a sandbox. A plan of its own that clashes or leaves the band is a crash too.

### Only tested
- The search finds a plan that passes, and it's small when it isn't called the smallest. Thousands
  of small sites are compared with brute force, and 150 crowded floors of 10 to 16 channels with a
  second solver, both with and without bars.
- A radio only waits on a spare channel or is switched off when the chosen plan has no direct order.
- No radio is switched off when another order of the steps would keep it on, or when one wait on a
  clear, allowed channel would let all the rest move. Thousands of plans of up to 10 radios are
  compared with every order of their steps, and a row of 1,000 is checked too.
- No plan of the same size has fewer outages, or as many and fewer second retunings, unless the
  search was cut short. Thousands of small sites are compared with brute force, and 400 crowded
  floors with the second solver, or 150 with bars. Even if the search was cut short, a usable old
  plan of the same size does no better, unless one of its radios waits on a barred channel.
- A spot with too many cells for the band is noticed, and an open hall with room gets a plan with no
  outage, unless its radios already clash. Neither has to hold with `--cell-bars`. The tests compare
  200 halls of up to 30 radios with a count, and 160 more with just enough room left by `--bar`. If
  only one cell is new or on a barred channel, the plan has to be the smallest.
- The way back passes its check, and it undoes every step, last first, if no radio clashed or was on
  a barred channel before the work. Otherwise, no radios that stay could safely join those that
  return, though another choice might let more return. Thousands of small sites are compared with
  brute force, and the scripts in test/ carry out the printed way back.
- A locked radio on a barred channel, or a cell with every channel barred, is reported first.
- The files and options are read correctly, and a survey within the limits is accepted. That
  includes the lists of bars, which rows belong to one spot, and which names are too alike.
- Large sites take seconds. test/clashes.py and slow/large_clashes.py have many radios that already
  clash, and test/quiet.py has sites with nothing to retune.
- The exit codes are right, and so is the wording of a refusal, with the cells that it names.
- The comparison table is right, and the old module hands out channels in list order. The scripts in
  test/ carry out the printed text on factories of up to 10,000 cells, with their own map and their
  own list-order plan. For the old module's radios that are retuned twice or switched off, they have
  exact figures on one site, and only bounds on the others. slow/large_factory.py clears a channel
  among 100,000 cells.

## Changing it
Start with src/planner.stet, which lists the stages of planning, and NOTES.md, which has the rules.
Most tests are beside the module that they test, and those of the whole command are in src/command/.
The scripts in test/ run the built program, and test/readme.py runs the examples above.

A change has to pass `stet prove --thorough`, and then `stet test --thorough --scripts`. The scripts
in slow/ take minutes, so they're only run by hand.
