#!/usr/bin/env python3
"""Runs the built program on large sites where many radios already clash, in a band with room."""
import random

from replay import carry_out
from sites import Site, draw_factory, retune


def resurveyed(rng, side, band):
    """The factory is surveyed again, with 3 dB of noise."""
    was = draw_factory(rng, side, 12)
    spots = [{c: round(min(-1, dbm + rng.gauss(0, 3)), 1) for c, dbm in s.items()} for s in was.spots]
    return Site(was.cells, was.start, spots, band)


def on_one_channel(rng, side, band):
    was = draw_factory(rng, side, 12)
    return Site(was.cells, dict.fromkeys(was.cells, 1), was.spots, band)


def on_any_channel(rng, side, band):
    """The channels were chosen with no survey. A few radios are locked, and a few cells are new."""
    was = draw_factory(rng, side, 12)
    start = {cell: channel if cell in was.locked else rng.randint(1, 12) for cell, channel in was.start.items()}
    return Site(was.cells, start, was.spots, band, was.locked)


def in_halls(rng, side, band):
    """Each hall's radios all hear each other, and are on its first few channels."""
    halls = [[f"h{hall}-{at}" for at in range(side)] for hall in range(side // 2)]
    start = {cell: rng.randint(1, 8) for hall in halls for cell in hall}
    return Site(list(start), start, [dict.fromkeys(hall, -55) for hall in halls], band)


def retuned_by_one_pass(site):
    """Keeps the locked radios, and then those with the fewest clashes. The rest have to move."""
    start = site.start

    def clashes(cell):
        return sum(abs(start[cell] - start[other]) < gap for other, gap in site.gaps[cell].items() if other in start)

    kept = {}
    for cell in sorted(start, key=lambda cell: (cell not in site.locked, clashes(cell))):
        if site.is_clear(cell, start[cell], kept):
            kept[cell] = start[cell]
    return len(start) - len(kept)


def retuned_in_seconds(site):
    ours, _ = carry_out(site, retune(site, seconds=30))
    print(f"{len(site.cells)} cells, {site.band} channels: {ours}")
    assert ours.retuned <= retuned_by_one_pass(site)
    return ours.retuned


if __name__ == "__main__":
    rng = random.Random(1)
    for draw, band in (on_any_channel, 40), (in_halls, 400), (resurveyed, 100), (on_one_channel, 30):
        retuned_in_seconds(draw(rng, rng.randint(50, 70), band))
