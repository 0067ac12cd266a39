#!/usr/bin/env python3
"""Runs the built program on made-up factories, and carries out the steps as they're printed."""
import random
import re

from replay import Column, back_out, carry_out
from sites import Bars, Site, draw_factory, retune


def try_factory(side, band, seed):
    """Returns the retunings for each new cell."""
    site = draw_factory(random.Random(seed), side, band)
    printed = retune(site)
    ours, _ = carry_out(site, printed)
    assert not back_out(site, printed)
    new = len(site.cells) - len(site.start)
    print(f"{len(site.cells)} cells, {new} new, {band} channels: {ours}")
    return ours.retuned / new


def try_clearing(side, band, seed):
    """Clears a channel, in a factory where one radio in ten can't reach the top of the band."""
    rng = random.Random(seed)
    site = draw_factory(rng, side, band)
    site.bars = Bars(range(5, 6), {cell: range(band - 1, 10**9) for cell in site.cells if rng.random() < 0.1})
    forced = {cell for cell, channel in site.start.items() if site.is_barred(cell, channel)}
    site.locked -= forced

    printed = retune(site)
    ours, _ = carry_out(site, printed)
    print(f"{len(site.cells)} cells, {len(forced)} on a barred channel: {ours}")
    assert int(re.search(r"fewer than (\d+)", printed)[1]) >= len(forced)
    assert back_out(site, printed) >= forced
    return ours.retuned / (len(forced) + len(site.cells) - len(site.start))


def try_tight_floor(seed):
    """A floor with so little room that every search is cut short, and radios are switched off."""
    rng = random.Random(seed)
    band = rng.choice([8, 9])
    site = draw_factory(rng, rng.choice([9, 12, 16, 24]), band)
    ours, _ = carry_out(site, retune(site))
    return ours.retuned, ours.off


def try_trades(cramped, roomy):
    """Makes halls in which a and b have to trade channels 1 and 2, in the old plan too.

    One of them can wait on channel 3 in a roomy hall, but has to be switched off in a cramped one.
    """
    site = Site(cells=[], start={}, spots=[], band=3)
    for hall in range(cramped + roomy):
        new, a, b, two, three = (f"{name}{hall}" for name in ("new", "a", "b", "two", "three"))
        site.cells += [new, a, b, two, three]
        site.start |= {a: 1, b: 2, two: 2, three: 3}
        site.locked |= {two, three}
        links = [(new, a), (a, b), (new, two), (new, three), (two, three)]
        if hall < cramped:
            links += [(a, three), (b, three)]
        else:
            # A second new cell takes channel 3 from them, but only at the end.
            late = f"late{hall}"
            site.cells.append(late)
            links += [(late, other) for other in (new, a, b, two)]
        site.spots += [dict.fromkeys(link, -75) for link in links]

    printed = retune(site)
    ours, theirs = carry_out(site, printed)
    expected = Column(2 * (cramped + roomy), twice=roomy, off=cramped, locked=0, stranded=0)
    assert ours == theirs == expected, printed
    assert not back_out(site, printed)


def try_copies(count):
    """In each copy, one smallest plan switches the press off, and another doesn't."""
    site = Site(cells=[], start={}, spots=[], band=4)
    for copy in range(count):
        press, crane, welding, new = (f"{name}{copy}" for name in ("press", "crane", "welding", "new"))
        site.cells += [press, crane, welding, new]
        site.start |= {press: 2, crane: 2, welding: 4}
        site.locked.add(crane)
        site.spots += [{press: -50, welding: -65}, {crane: -50, new: -65}, {welding: -50, new: -75}]

    ours, _ = carry_out(site, retune(site))
    assert ours == Column(2 * count, twice=0, off=0, locked=0, stranded=0), ours


def try_hall(count):
    """All of the radios have to move to make room for the new cell, below a locked one."""
    band = 3 * count + 4
    start = {f"r{at}": 2 + 3 * at for at in range(count)} | {"fixed": band}
    cells = sorted(start) + ["new"]
    site = Site(cells, start, [dict.fromkeys(cells, -55)], band, locked={"fixed"})
    ours, _ = carry_out(site, retune(site))
    assert ours == Column(count, twice=0, off=0, locked=0, stranded=0), ours


def try_probe(samples):
    """A probe that stays at one spot logs the same four cells over and over."""
    cells = ["new", "a", "b", "c"]
    site = Site(cells, {"a": 2, "b": 5, "c": 10}, [dict.fromkeys(cells, -60)], band=10)
    printed = retune(site, samples=samples)
    assert printed == retune(site), printed
    carry_out(site, printed)


if __name__ == "__main__":
    try_trades(cramped=3, roomy=2)
    try_copies(25_000)
    try_hall(200)
    try_probe(samples=24 * 60 * 60)

    # With no look back for needless outages, these got 80 retunings with 15 outages, and 142 with 22.
    assert try_tight_floor(seed=101) < (80, 15)
    assert try_tight_floor(seed=324) < (142, 22)

    assert try_factory(side=7, band=8, seed=1) <= 2
    assert try_factory(side=30, band=9, seed=2) <= 2
    assert try_factory(side=100, band=11, seed=3) <= 1.25
    assert try_clearing(side=100, band=12, seed=4) <= 1.25
