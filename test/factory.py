#!/usr/bin/env python3
"""Runs the built program on made-up factories, and carries out the steps as they're printed."""
import random

from replay import back_out, carry_out
from sites import draw_factory, retune


def try_factory(side, band, seed):
    """Returns the retunings for each new cell."""
    site = draw_factory(random.Random(seed), side, band)
    printed = retune(site)
    ours, _ = carry_out(site, printed)
    assert not back_out(site, printed)
    new = len(site.cells) - len(site.start)
    print(f"{len(site.cells)} cells, {new} new, {band} channels: {ours}")
    return ours.retuned / new


def try_tight_floor(seed):
    """A floor with so little room that every search is cut short, and radios are switched off."""
    rng = random.Random(seed)
    band = rng.choice([8, 9])
    site = draw_factory(rng, rng.choice([9, 12, 16, 24]), band)
    ours, _ = carry_out(site, retune(site))
    return ours.retuned, ours.off


if __name__ == "__main__":
    # With no look back for needless outages, these got 80 retunings with 15 outages, and 142 with 22.
    assert try_tight_floor(seed=101) < (80, 15)
    assert try_tight_floor(seed=324) < (142, 22)

    assert try_factory(side=7, band=8, seed=1) <= 2
    assert try_factory(side=30, band=9, seed=2) <= 2
    assert try_factory(side=100, band=11, seed=3) <= 1.25
