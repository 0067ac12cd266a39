#!/usr/bin/env python3
"""Runs the built program on made-up factories, and carries out the steps as they're printed.

It works out the interference for itself, so it shares no code with the program.
"""
import collections
import itertools
import math
import os
import random
import re
import subprocess


def survey_floor(rng, side):
    """Returns what's heard at each spot of a floor with side x side cells, about 30 m apart."""
    places = {
        (x, y): (30 * x + rng.uniform(-10, 10), 30 * y + rng.uniform(-10, 10))
        for x in range(side) for y in range(side)
    }
    spots = []
    for (x, y), place in places.items():
        for _ in range(4):
            spot = [axis + rng.uniform(-15, 15) for axis in place]
            heard = {}
            for near in itertools.product(range(x - 2, x + 3), range(y - 2, y + 3)):
                if near in places:
                    loss = 38 * math.log10(max(1, math.dist(spot, places[near])))
                    heard["c%d-%d" % near] = round(-22 - loss + rng.gauss(0, 2), 1)
            spots.append({cell: dbm for cell, dbm in heard.items() if dbm > -88})
    return spots


def required_gaps(spots):
    gaps = collections.defaultdict(dict)
    for heard in spots:
        for a, b in itertools.permutations(heard, 2):
            gap = sum(min(heard[a], heard[b]) >= limit for limit in (-60, -70, -80))
            gaps[a][b] = max(gap, gaps[a].get(b, 0))
    return gaps


def is_clear(cell, channel, live, gaps):
    return all(abs(channel - live[other]) >= gap for other, gap in gaps[cell].items() if other in live)


def carry_out(printed, cells, start, locked, gaps, band):
    """Checks every rule against the printed text, and returns how many radios were retuned."""
    steps, summary, totals = printed.split("\n\n")
    live, were_off = dict(start), []
    for number, line in enumerate(steps.splitlines(), 1):
        action = line.removeprefix(f"{number}. ").removesuffix(" (temporarily)")
        if found := re.fullmatch(r"Switch off (\S+)", action):
            assert found[1] not in locked, line
            del live[found[1]]
            were_off.append(found[1])
            continue
        if found := re.fullmatch(r"Retune (\S+) from channel (\d+) to (\d+)", action):
            assert live[found[1]] == int(found[2]), line
        elif found := re.fullmatch(r"Switch (\S+) back on, on channel (\d+)", action):
            assert found[1] in were_off and found[1] not in live, line
        else:
            found = re.fullmatch(r"Switch on new cell (\S+) on channel (\d+)", action)
            assert found[1] not in start and found[1] not in live, line
        cell, channel = found[1], int(found.groups()[-1])
        assert cell not in locked and 1 <= channel <= band and is_clear(cell, channel, live, gaps), line
        live[cell] = channel

    assert sorted(live) == sorted(cells)
    assert all(is_clear(cell, live[cell], live, gaps) for cell in cells)
    named = "Switched off temporarily: " + ", ".join(were_off)
    assert summary.splitlines()[0] == (named if were_off else "No radio has to be switched off.")
    retuned = sum(live[cell] != channel for cell, channel in start.items())
    assert re.search(rf"Radios retuned +{retuned} ", totals), totals
    assert re.search(rf"switched off temporarily +{len(were_off)} ", totals), totals
    return retuned


def try_factory(side, band, seed):
    rng = random.Random(seed)
    spots = survey_floor(rng, side)
    gaps = required_gaps(spots)
    cells = sorted({cell for heard in spots for cell in heard})

    # The cells that find no clear channel here are the new ones, so each needs room made for it.
    start = {}
    for cell in rng.sample(cells, len(cells)):
        clear = [channel for channel in range(1, band + 1) if is_clear(cell, channel, start, gaps)]
        if clear:
            start[cell] = rng.choice(clear[:2])
    locked = {cell for cell in start if rng.random() < 0.05}

    with open("cells.csv", "w") as file:
        print("cell,channel,locked", file=file)
        for cell in cells:
            print(cell, start.get(cell, ""), "yes" if cell in locked else "", sep=",", file=file)
    with open("survey.csv", "w") as file:
        print("spot,cell,dbm", file=file)
        for spot, heard in enumerate(spots):
            for cell, dbm in heard.items():
                print(spot, cell, dbm, sep=",", file=file)

    command = [os.environ["PROGRAM"], "cells.csv", "survey.csv", "--channels", str(band)]
    printed = subprocess.run(command, check=True, stdout=subprocess.PIPE, text=True).stdout
    retuned = carry_out(printed, cells, start, locked, gaps, band)
    new = len(cells) - len(start)
    print(f"{len(cells)} cells, {new} new, {band} channels: {retuned} retuned")
    return retuned / new


assert try_factory(side=7, band=8, seed=1) <= 2
assert try_factory(side=30, band=9, seed=2) <= 2
assert try_factory(side=100, band=11, seed=3) <= 1.25
