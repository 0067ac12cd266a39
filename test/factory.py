#!/usr/bin/env python3
"""Runs the built program on made-up factories, and carries out the steps as they're printed.

It works out the interference and the old module's plan for itself, so it shares no code with the
program.
"""
import collections
import itertools
import math
import os
import random
import re
import subprocess


def survey_floor(rng, side):
    """Returns what's heard at each spot of a floor with side x side cells, about 30 m apart."""
    places = {
        (x, y): (30 * x + rng.uniform(-10, 10), 30 * y + rng.uniform(-10, 10))
        for x in range(side) for y in range(side)
    }
    spots = []
    for (x, y), place in places.items():
        for _ in range(4):
            spot = [axis + rng.uniform(-15, 15) for axis in place]
            heard = {}
            for near in itertools.product(range(x - 2, x + 3), range(y - 2, y + 3)):
                if near in places:
                    loss = 38 * math.log10(max(1, math.dist(spot, places[near])))
                    heard["c%d-%d" % near] = round(-22 - loss + rng.gauss(0, 2), 1)
            spots.append({cell: dbm for cell, dbm in heard.items() if dbm > -88})
    return spots


def required_gaps(spots):
    gaps = collections.defaultdict(dict)
    for heard in spots:
        for a, b in itertools.permutations(heard, 2):
            gap = sum(min(heard[a], heard[b]) >= limit for limit in (-60, -70, -80))
            gaps[a][b] = max(gap, gaps[a].get(b, 0))
    return gaps


def is_clear(cell, channel, live, gaps):
    return all(abs(channel - live[other]) >= gap for other, gap in gaps[cell].items() if other in live)


Column = collections.namedtuple("Column", "retuned twice off locked stranded barred", defaults=[None])
ROWS = Column(
    "Radios retuned", "Radios retuned twice", "Radios switched off temporarily",
    "Locked radios disturbed", "Cells left without a channel", "Cells left on a barred channel",
)


class Bars(collections.namedtuple("Bars", "for_all by_cell")):
    """A range of channels for every cell, and one for each of some cells."""

    def has(self, cell, channel):
        return channel in self.for_all or channel in self.by_cell.get(cell, ())


def read_columns(totals, bars):
    header, *lines = totals.splitlines()
    assert header.split() == "This plan Old module".split(), header
    labels, ours, theirs = zip(*(line.rsplit(maxsplit=2) for line in lines))
    assert labels == (ROWS if bars else ROWS[:-1]), totals
    return Column(*map(int, ours)), Column(*map(int, theirs))


def check_old_column(printed, cells, start, locked, gaps, band, bars):
    plan = {}
    for cell in cells:
        clear = (channel for channel in range(1, band + 1) if is_clear(cell, channel, plan, gaps))
        if channel := next(clear, None):
            plan[cell] = channel

    movers = [cell for cell in start if cell in plan and plan[cell] != start[cell]]
    assert printed.retuned == len(movers), printed
    assert printed.locked == sum(plan.get(cell) != start[cell] for cell in locked), printed
    assert printed.stranded == len(cells) - len(plan), printed
    assert not bars or printed.barred == sum(bars.has(*each) for each in plan.items()), printed

    # Which radios step aside is the program's choice. But one has to wherever two wait for each
    # other, and only those that a ring holds up may.
    waits = {
        cell: {
            other for other, gap in gaps[cell].items()
            if other in start and abs(plan[cell] - start[other]) < gap
        }
        for cell in movers
    }
    paired = set()
    for cell in movers:
        for other in sorted(waits[cell]):
            if cell in waits.get(other, ()) and not paired & {cell, other}:
                paired |= {cell, other}
    held_up = set(movers)
    while free := {cell for cell in held_up if not waits[cell] & held_up}:
        held_up -= free
    assert len(paired) // 2 <= printed.twice + printed.off <= len(held_up), printed


def carry_out(printed, cells, start, locked, gaps, band, bars=None):
    """Checks every rule against the printed text, and returns the comparison's two columns."""
    steps, summary, totals = printed.split("\n\n")
    live, were_off = dict(start), []
    marks, times_tuned = collections.defaultdict(list), collections.Counter()
    for number, line in enumerate(steps.splitlines(), 1):
        action = line.removeprefix(f"{number}. ").removesuffix(" (temporarily)")
        is_marked = line.endswith(" (temporarily)")
        if found := re.fullmatch(r"Switch off (\S+)", action):
            assert found[1] not in locked, line
            del live[found[1]]
            were_off.append(found[1])
            marks[found[1]].append(is_marked)
            continue
        if found := re.fullmatch(r"Retune (\S+) from channel (\d+) to (\d+)", action):
            assert live[found[1]] == int(found[2]), line
        elif found := re.fullmatch(r"Switch (\S+) back on, on channel (\d+)", action):
            assert found[1] in were_off and found[1] not in live, line
        else:
            found = re.fullmatch(r"Switch on new cell (\S+) on channel (\d+)", action)
            assert found[1] not in start and found[1] not in live, line
        cell, channel = found[1], int(found.groups()[-1])
        assert cell not in locked and 1 <= channel <= band and is_clear(cell, channel, live, gaps), line
        assert not (bars and bars.has(cell, channel)), line
        live[cell] = channel
        marks[cell].append(is_marked)
        times_tuned[cell] += 1

    for cell, (*earlier, last) in marks.items():
        assert all(earlier) and not last, f"all but the last step of {cell} should be temporary"
    assert sorted(live) == sorted(cells)
    assert all(is_clear(cell, live[cell], live, gaps) for cell in cells)
    assert not (bars and any(bars.has(*each) for each in live.items()))
    named = "Switched off temporarily: " + ", ".join(were_off)
    assert summary.splitlines()[0] == (named if were_off else "No radio has to be switched off.")
    retuned = sum(live[cell] != channel for cell, channel in start.items())
    twice = sum(times > 1 for times in times_tuned.values())
    ours, theirs = read_columns(totals, bars)
    assert ours == Column(retuned, twice, len(were_off), 0, 0, barred=0 if bars else None), totals
    check_old_column(theirs, cells, start, locked, gaps, band, bars)
    return ours, theirs


def follow(steps, live, start):
    """Carries out printed steps on `live`. Yields each one's cell, and its channels before and after."""
    lines = [] if steps == "Nothing has to change." else steps.splitlines()
    marks = collections.defaultdict(list)
    for number, line in enumerate(lines, 1):
        action = line.removeprefix(f"{number}. ").removesuffix(" (temporarily)")
        cell = re.match(r"(?:Retune|Switch(?: o(?:n|ff))?(?: new cell)?) (\S+)", action)[1]
        name = cell if cell in start else f"new cell {cell}"
        before = live.pop(cell, None)
        if action != f"Switch off {name}":
            live[cell] = after = int(action.split()[-1])
            if before:
                assert action == f"Retune {cell} from channel {before} to {after}", line
            elif cell in start:
                assert action == f"Switch {cell} back on, on channel {after}", line
            else:
                assert action == f"Switch on {name} on channel {after}", line
        marks[cell].append(line.endswith(" (temporarily)"))
        yield cell, before, live.get(cell)
    assert all(all(earlier) and not last for *earlier, last in marks.values())


def back_out(printed, cells, start, locked, spots, gaps, band, bars=None):
    """Runs it again with --back-out, and carries that out too. Returns the radios that stay."""
    both = retune(cells, start, locked, spots, band, bars=bars, options=["--back-out"])
    assert both.startswith(printed + "\nTo back out:\n")
    steps, summary = both.removeprefix(printed + "\nTo back out:\n").split("\n\n")

    live, back = dict(start), []
    plan = list(follow(printed.split("\n\n")[0], live, start))
    for cell, before, after in follow(steps, live, start):
        if after:
            assert is_clear(cell, after, live, gaps) and not (bars and bars.has(cell, after)), cell
        back.append((cell, before, after))
    assert sorted(live) == sorted(start)

    staying = {cell: live[cell] for cell in cells if live.get(cell) != start.get(cell)}
    for cell in staying:
        assert (bars and bars.has(cell, start[cell])) or not is_clear(cell, start[cell], live, gaps), cell
    opposites = [(cell, after, before) for cell, before, after in reversed(plan) if cell not in staying]
    assert [step[0] for step in back] == [step[0] for step in opposites]
    assert staying or back == opposites

    were_off = [cell for cell, _, after in back if not after and cell in start]
    expected = ["Switched off temporarily: " + ", ".join(were_off)] if were_off else []
    if staying:
        where = (f"{cell} stays on channel {live[cell]} instead of {start[cell]}" for cell in staying)
        expected.append(f"Not as it was, to avoid a clash or a barred channel: {', '.join(where)}.")
    else:
        expected.append("Everything is then as it was.")
    assert summary.splitlines() == expected, summary
    return set(staying)


def retune(cells, start, locked, spots, band, samples=1, bars=None, options=(), seconds=60):
    """Each reading is the strongest of its `samples`."""
    with open("cells.csv", "w") as file:
        print("cell,channel,locked", file=file)
        for cell in cells:
            print(cell, start.get(cell, ""), "yes" if cell in locked else "", sep=",", file=file)
    with open("survey.csv", "w") as file:
        print("spot,cell,dbm", file=file)
        for sample in reversed(range(samples)):
            for spot, heard in enumerate(spots):
                for cell, dbm in heard.items():
                    print(spot, cell, dbm - sample % 15, sep=",", file=file)

    command = [os.environ["PROGRAM"], "cells.csv", "survey.csv", "--channels", str(band), *options]
    if bars:
        with open("bars.csv", "w") as file:
            print("cell,barred", file=file)
            for cell, span in bars.by_cell.items():
                print(f"{cell},{span[0]}-{span[-1]}", file=file)
        command += ["--bar", f"{bars.for_all[0]}-{bars.for_all[-1]}", "--cell-bars", "bars.csv"]
    return subprocess.run(command, check=True, stdout=subprocess.PIPE, text=True, timeout=seconds).stdout


def draw_factory(rng, side, band):
    spots = survey_floor(rng, side)
    gaps = required_gaps(spots)
    cells = sorted({cell for heard in spots for cell in heard})

    # The cells that find no clear channel here are the new ones, so each needs room made for it.
    start = {}
    for cell in rng.sample(cells, len(cells)):
        clear = [channel for channel in range(1, band + 1) if is_clear(cell, channel, start, gaps)]
        if clear:
            start[cell] = rng.choice(clear[:2])
    locked = {cell for cell in start if rng.random() < 0.05}
    return cells, start, locked, spots, gaps


def try_factory(side, band, seed):
    cells, start, locked, spots, gaps = draw_factory(random.Random(seed), side, band)
    printed = retune(cells, start, locked, spots, band)
    ours, _ = carry_out(printed, cells, start, locked, gaps, band)
    assert not back_out(printed, cells, start, locked, spots, gaps, band)
    new = len(cells) - len(start)
    print(f"{len(cells)} cells, {new} new, {band} channels: {ours}")
    return ours.retuned / new


def try_clearing(side, band, seed):
    """Clears a channel, in a factory where one radio in ten can't reach the top of the band."""
    rng = random.Random(seed)
    cells, start, locked, spots, gaps = draw_factory(rng, side, band)
    bars = Bars(range(5, 6), {cell: range(band - 1, 10**9) for cell in cells if rng.random() < 0.1})
    forced = {cell for cell in start if bars.has(cell, start[cell])}
    locked -= forced

    printed = retune(cells, start, locked, spots, band, bars=bars)
    ours, theirs = carry_out(printed, cells, start, locked, gaps, band, bars)
    print(f"{len(cells)} cells, {len(forced)} on a barred channel: {ours}")
    assert int(re.search(r"fewer than (\d+)", printed)[1]) >= len(forced)
    assert back_out(printed, cells, start, locked, spots, gaps, band, bars) >= forced
    return ours.retuned / (len(forced) + len(cells) - len(start))


def try_tight_floor(seed):
    """A floor with so little room that every search is cut short, and radios are switched off."""
    rng = random.Random(seed)
    band = rng.choice([8, 9])
    cells, start, locked, spots, gaps = draw_factory(rng, rng.choice([9, 12, 16, 24]), band)
    ours, _ = carry_out(retune(cells, start, locked, spots, band), cells, start, locked, gaps, band)
    return ours.retuned, ours.off


def try_trades(cramped, roomy):
    """Makes halls in which a and b have to trade channels 1 and 2, in the old plan too.

    One of them can wait on channel 3 in a roomy hall, but has to be switched off in a cramped one.
    """
    cells, start, locked, spots = [], {}, set(), []
    for hall in range(cramped + roomy):
        new, a, b, two, three = (f"{name}{hall}" for name in ("new", "a", "b", "two", "three"))
        cells += [new, a, b, two, three]
        start |= {a: 1, b: 2, two: 2, three: 3}
        locked |= {two, three}
        links = [(new, a), (a, b), (new, two), (new, three), (two, three)]
        if hall < cramped:
            links += [(a, three), (b, three)]
        else:
            # A second new cell takes channel 3 from them, but only at the end.
            late = f"late{hall}"
            cells.append(late)
            links += [(late, other) for other in (new, a, b, two)]
        spots += [dict.fromkeys(link, -75) for link in links]

    printed = retune(cells, start, locked, spots, 3)
    ours, theirs = carry_out(printed, cells, start, locked, required_gaps(spots), 3)
    expected = Column(2 * (cramped + roomy), twice=roomy, off=cramped, locked=0, stranded=0)
    assert ours == theirs == expected, printed
    assert not back_out(printed, cells, start, locked, spots, required_gaps(spots), 3)


def try_copies(count):
    """In each copy, one smallest plan switches the press off, and another doesn't."""
    cells, start, locked, spots = [], {}, set(), []
    for copy in range(count):
        press, crane, welding, new = (f"{name}{copy}" for name in ("press", "crane", "welding", "new"))
        cells += [press, crane, welding, new]
        start |= {press: 2, crane: 2, welding: 4}
        locked.add(crane)
        spots += [{press: -50, welding: -65}, {crane: -50, new: -65}, {welding: -50, new: -75}]

    printed = retune(cells, start, locked, spots, 4)
    ours, _ = carry_out(printed, cells, start, locked, required_gaps(spots), 4)
    assert ours == Column(2 * count, twice=0, off=0, locked=0, stranded=0), ours


def try_hall(count):
    """All of the radios have to move to make room for the new cell, below a locked one."""
    band = 3 * count + 4
    start = {f"r{at}": 2 + 3 * at for at in range(count)} | {"fixed": band}
    cells = sorted(start) + ["new"]
    spots = [dict.fromkeys(cells, -55)]
    printed = retune(cells, start, {"fixed"}, spots, band)
    ours, _ = carry_out(printed, cells, start, {"fixed"}, required_gaps(spots), band)
    assert ours == Column(count, twice=0, off=0, locked=0, stranded=0), ours


def try_probe(samples):
    """A probe that stays at one spot logs the same four cells over and over."""
    cells, start = ["new", "a", "b", "c"], {"a": 2, "b": 5, "c": 10}
    spots = [dict.fromkeys(cells, -60)]
    printed = retune(cells, start, set(), spots, 10, samples)
    assert printed == retune(cells, start, set(), spots, 10), printed
    carry_out(printed, cells, start, set(), required_gaps(spots), 10)


if __name__ == "__main__":
    try_trades(cramped=3, roomy=2)
    try_copies(25_000)
    try_hall(200)
    try_probe(samples=24 * 60 * 60)

    # With no look back for needless outages, these got 80 retunings with 15 outages, and 142 with 22.
    assert try_tight_floor(seed=101) < (80, 15)
    assert try_tight_floor(seed=324) < (142, 22)

    assert try_factory(side=7, band=8, seed=1) <= 2
    assert try_factory(side=30, band=9, seed=2) <= 2
    assert try_factory(side=100, band=11, seed=3) <= 1.25
    assert try_clearing(side=100, band=12, seed=4) <= 1.25
