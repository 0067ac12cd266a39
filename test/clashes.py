#!/usr/bin/env python3
"""Runs the built program on large sites where many radios already clash, in a band with room."""
import random

import factory


def resurveyed(rng, side):
    """The factory is surveyed again, with 3 dB of noise."""
    cells, start, _, spots, _ = factory.draw_factory(rng, side, 12)
    spots = [{c: round(min(-1, dbm + rng.gauss(0, 3)), 1) for c, dbm in s.items()} for s in spots]
    return cells, start, set(), spots


def on_one_channel(rng, side):
    cells, _, _, spots, _ = factory.draw_factory(rng, side, 12)
    return cells, dict.fromkeys(cells, 1), set(), spots


def retuned_in_seconds(cells, start, locked, spots, band):
    printed = factory.retune(cells, start, locked, spots, band, seconds=30)
    ours, _ = factory.carry_out(printed, cells, start, locked, factory.required_gaps(spots), band)
    print(f"{len(cells)} cells, {band} channels: {ours}")
    return ours.retuned


if __name__ == "__main__":
    # These bounds are what a search of minutes found.
    assert retuned_in_seconds(*resurveyed(random.Random(3), 100), band=24) <= 2_104
    assert retuned_in_seconds(*on_one_channel(random.Random(2), 100), band=20) <= 8_271
