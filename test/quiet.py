#!/usr/bin/env python3
"""Runs the built program on large sites that need no retuning, but that the old module would redo."""
import random

from replay import carry_out
from sites import Site, retune


def patterned(rng, side, reach, band):
    """The cells repeat a square of channels, and are listed in any order. One is new."""
    grid = [(x, y) for x in range(side) for y in range(side)]
    rng.shuffle(grid)
    start = {f"c{x}-{y}": 1 + x % reach * reach + y % reach for x, y in grid if x + y}
    spots = [
        {f"c{a}-{b}": -75 for a in range(x, min(x + reach, side)) for b in range(y, min(y + reach, side))}
        for x, y in grid
    ]
    return Site([f"c{x}-{y}" for x, y in grid], start, spots, band)


def shifted(rng, side, reach, band):
    """The list goes row by row, so the old module finds the same pattern, but moved along."""
    site = patterned(rng, side, reach, band)
    xs, ys = ([*range(by, side), *range(by)] for by in (1, 2))
    site.cells = [f"c{x}-{y}" for x in xs for y in ys]
    return site


def hall(rng, count):
    """The cells all hear each other, and fill the band. The old module puts them one channel lower."""
    cells = [f"c0-{at}" for at in range(count)]
    start = {cell: 2 + 3 * at for at, cell in enumerate(cells) if at}
    rng.shuffle(cells)
    return Site(cells, start, [dict.fromkeys(cells, -55)], band=3 * count)


def retunes_none_in_seconds(site):
    printed = retune(site, seconds=45)
    assert printed.startswith("1. Switch on new cell c0-0 on channel 1\n\n"), printed
    return printed


if __name__ == "__main__":
    retunes_none_in_seconds(patterned(random.Random(1), 316, reach=4, band=20))

    # A floor of each kind, in a band with little room or none.
    rng = random.Random(2)
    retunes_none_in_seconds(patterned(rng, 100, reach=8, band=77))
    retunes_none_in_seconds(shifted(rng, 300, reach=4, band=17))
    retunes_none_in_seconds(hall(rng, 1_000))

    # The old module's figures still have to fit its plan.
    for draw in patterned, shifted:
        reach = rng.randint(3, 5)
        site = draw(rng, 60, reach, band=reach * reach)
        site.band += rng.randint(0, 6)
        carry_out(site, retunes_none_in_seconds(site))
