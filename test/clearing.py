#!/usr/bin/env python3
"""Runs the built program on a made-up factory that has to clear a channel."""
import random
import re

from replay import back_out, carry_out
from sites import Bars, draw_factory, retune


def try_clearing(side, band, seed):
    """Clears a channel, in a factory where one radio in ten can't reach the top of the band."""
    rng = random.Random(seed)
    site = draw_factory(rng, side, band)
    site.bars = Bars(range(5, 6), {cell: range(band - 1, 10**9) for cell in site.cells if rng.random() < 0.1})
    forced = {cell for cell, channel in site.start.items() if site.is_barred(cell, channel)}
    site.locked -= forced

    printed = retune(site)
    ours, _ = carry_out(site, printed)
    print(f"{len(site.cells)} cells, {len(forced)} on a barred channel: {ours}")
    assert int(re.search(r"fewer than (\d+)", printed)[1]) >= len(forced)
    assert back_out(site, printed) >= forced
    return ours.retuned / (len(forced) + len(site.cells) - len(site.start))


if __name__ == "__main__":
    assert try_clearing(side=100, band=12, seed=4) <= 1.25
