#!/usr/bin/env python3
"""Runs the built program on sites that are built so that the right plan is known."""
from replay import Column, back_out, carry_out
from sites import Site, retune


def try_trades(cramped, roomy):
    """Makes halls in which a and b have to trade channels 1 and 2, in the old plan too.

    One of them can wait on channel 3 in a roomy hall, but has to be switched off in a cramped one.
    """
    site = Site(cells=[], start={}, spots=[], band=3)
    for hall in range(cramped + roomy):
        new, a, b, two, three = (f"{name}{hall}" for name in ("new", "a", "b", "two", "three"))
        site.cells += [new, a, b, two, three]
        site.start |= {a: 1, b: 2, two: 2, three: 3}
        site.locked |= {two, three}
        links = [(new, a), (a, b), (new, two), (new, three), (two, three)]
        if hall < cramped:
            links += [(a, three), (b, three)]
        else:
            # A second new cell takes channel 3 from them, but only at the end.
            late = f"late{hall}"
            site.cells.append(late)
            links += [(late, other) for other in (new, a, b, two)]
        site.spots += [dict.fromkeys(link, -75) for link in links]

    printed = retune(site)
    ours, theirs = carry_out(site, printed)
    expected = Column(2 * (cramped + roomy), twice=roomy, off=cramped, locked=0, stranded=0)
    assert ours == theirs == expected, printed
    assert not back_out(site, printed)


def try_copies(count):
    """In each copy, one smallest plan switches the press off, and another doesn't."""
    site = Site(cells=[], start={}, spots=[], band=4)
    for copy in range(count):
        press, crane, welding, new = (f"{name}{copy}" for name in ("press", "crane", "welding", "new"))
        site.cells += [press, crane, welding, new]
        site.start |= {press: 2, crane: 2, welding: 4}
        site.locked.add(crane)
        site.spots += [{press: -50, welding: -65}, {crane: -50, new: -65}, {welding: -50, new: -75}]

    ours, _ = carry_out(site, retune(site))
    assert ours == Column(2 * count, twice=0, off=0, locked=0, stranded=0), ours


def try_hall(count):
    """All of the radios have to move to make room for the new cell, below a locked one."""
    band = 3 * count + 4
    start = {f"r{at}": 2 + 3 * at for at in range(count)} | {"fixed": band}
    cells = sorted(start) + ["new"]
    site = Site(cells, start, [dict.fromkeys(cells, -55)], band, locked={"fixed"})
    ours, _ = carry_out(site, retune(site))
    assert ours == Column(count, twice=0, off=0, locked=0, stranded=0), ours


def try_probe(samples):
    """A probe that stays at one spot logs the same four cells over and over."""
    cells = ["new", "a", "b", "c"]
    site = Site(cells, {"a": 2, "b": 5, "c": 10}, [dict.fromkeys(cells, -60)], band=10)
    printed = retune(site, samples=samples)
    assert printed == retune(site), printed
    carry_out(site, printed)


if __name__ == "__main__":
    try_trades(cramped=3, roomy=2)
    try_copies(25_000)
    try_hall(200)
    try_probe(samples=24 * 60 * 60)
