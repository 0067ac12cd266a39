# retune

Fits new radio cells into a factory's channel plan, retuning few of the radios that are already live.
It takes the interference map from the old C module, searches outward from the new cells, prints the
steps in working order, and compares the disruption with the old module's plan. It changes no files.

Build it with `stet build`, which needs a C compiler. That writes tmp/main, and beside it
main.foreign, which has to stay with it.

    $ tmp/main sample/cells.csv sample/survey.csv --channels 5
    1. Retune welding from channel 2 to 3
    2. Switch on new cell assembly on channel 2

    No radio has to be switched off.
    No plan retunes fewer radios.

                                     This plan  Old module
    Radios retuned                           1           4
    Radios retuned twice                     0           1
    Radios switched off temporarily          0           0
    Locked radios disturbed                  0           1
    Cells left without a channel             0           0

## Input
Both files are CSV with a header row. Other columns are ignored.

| | |
|-|-|
| Cells | `cell,channel,locked`. A new cell's channel is blank. `locked` is `yes`, `no` or blank. The old module hands out channels in this order. |
| Survey | `spot,cell,dbm`: how strongly a cell was heard at a spot. Every cell needs a reading, including the new ones. |
| `--channels N` | The band is the channels from 1 to N. |
| `--effort N` | Search up to N times as long, for a smaller plan or after giving up. |

Two cells interfere if both are heard at one spot. They have to be 3 channels apart if the weaker is
at -60 dBm or more, 2 from -70, and 1 from -80. These figures are in legacy/chanplan.c, which is a
stand-in for the real module (see NOTES.md).

## Output
Do the steps one at a time. Where radios wait for each other in a ring, one of them moves to a spare
channel for a while, or is switched off if none of them has one.

With a few new cells, the search usually shows that no plan retunes fewer radios. With many, it fits
them one by one, and says that a smaller plan may exist. A made-up factory of 100,000 cells, 643 of
them new, took 4 seconds and needed 655 retunings. A band with almost no room takes longer.

| Exit code | |
|-|-|
| 0 | The plan was printed. |
| 1 | No plan exists. |
| 2 | An option or a file is wrong. |
| 3 | The output couldn't be written. |
| 4 | The search gave up, though a plan may exist. |
| 5 | The old module's interference map disagrees with the survey. The pair is named. |

## What's proved
The steps are checked on every run, and the program stops without printing them if they fail. It's
proved that any steps that reach the report keep these rules, for the interference map that the C
module gave (src/safety.stet):

- At the end, every cell is on the air within the band, and every interfering pair is far enough apart.
- A locked radio is on its own channel throughout.
- No step makes two live radios clash, or puts a radio outside the band.

It's also proved that the list of radios to switch off has every one that a step switches off.

The rest is only tested:

- That the search finds a plan that passes, that it's no larger than a usable old plan, and what it
  says about the smallest plan or there being none. Thousands of small sites are compared with brute
  force.
- That a radio only waits on a spare channel or is switched off when no direct order exists.
- Reading the files, wording the steps and counting the disruption. test/factory.py carries out the
  printed text on up to 10,000 cells, with its own interference map.
- The C module, which is compared with plain models. It runs in a sandbox, and the ranges of its
  answers are checked, but a pair that it left out wouldn't be noticed.
