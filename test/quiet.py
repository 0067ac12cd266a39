#!/usr/bin/env python3
"""Runs the built program on large sites that need no retuning, but that the old module would redo."""
import random

import factory


def patterned(rng, side, reach):
    """The cells repeat a square of channels, and are listed in any order. One is new."""
    grid = [(x, y) for x in range(side) for y in range(side)]
    rng.shuffle(grid)
    start = {f"c{x}-{y}": 1 + x % reach * reach + y % reach for x, y in grid if x + y}
    spots = [
        {f"c{a}-{b}": -75 for a in range(x, min(x + reach, side)) for b in range(y, min(y + reach, side))}
        for x, y in grid
    ]
    return [f"c{x}-{y}" for x, y in grid], start, spots


def shifted(rng, side, reach):
    """The list goes row by row, so the old module finds the same pattern, but moved along."""
    _, start, spots = patterned(rng, side, reach)
    xs, ys = ([*range(by, side), *range(by)] for by in (1, 2))
    return [f"c{x}-{y}" for x in xs for y in ys], start, spots


def hall(rng, count):
    """The cells all hear each other, and fill the band. The old module puts them one channel lower."""
    cells = [f"c0-{at}" for at in range(count)]
    start = {cell: 2 + 3 * at for at, cell in enumerate(cells) if at}
    rng.shuffle(cells)
    return cells, start, [dict.fromkeys(cells, -55)]


def retunes_none_in_seconds(cells, start, spots, band):
    printed = factory.retune(cells, start, set(), spots, band, seconds=45)
    assert printed.startswith("1. Switch on new cell c0-0 on channel 1\n\n"), printed
    return printed


if __name__ == "__main__":
    retunes_none_in_seconds(*patterned(random.Random(1), 316, reach=4), band=20)

    # A floor of each kind, in a band with little room or none.
    rng = random.Random(2)
    retunes_none_in_seconds(*patterned(rng, 100, reach=8), band=77)
    retunes_none_in_seconds(*shifted(rng, 300, reach=4), band=17)
    retunes_none_in_seconds(*hall(rng, 1_000), band=3_000)

    # The old module's figures still have to fit its plan.
    for draw in patterned, shifted:
        reach = rng.randint(3, 5)
        cells, start, spots = draw(rng, 60, reach)
        band = reach * reach + rng.randint(0, 6)
        printed = retunes_none_in_seconds(cells, start, spots, band)
        factory.carry_out(printed, cells, start, set(), factory.required_gaps(spots), band)
