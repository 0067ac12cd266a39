#!/usr/bin/env python3
"""Runs the built program on large sites where many radios already clash, in a band with room."""
import random

import factory


def resurveyed(rng, side):
    """The factory is surveyed again, with 3 dB of noise."""
    cells, start, _, spots, _ = factory.draw_factory(rng, side, 12)
    spots = [{c: round(min(-1, dbm + rng.gauss(0, 3)), 1) for c, dbm in s.items()} for s in spots]
    return cells, start, set(), spots


def on_one_channel(rng, side):
    cells, _, _, spots, _ = factory.draw_factory(rng, side, 12)
    return cells, dict.fromkeys(cells, 1), set(), spots


def on_any_channel(rng, side):
    """The channels were chosen with no survey. A few radios are locked, and a few cells are new."""
    cells, start, locked, spots, _ = factory.draw_factory(rng, side, 12)
    start = {cell: start[cell] if cell in locked else rng.randint(1, 12) for cell in start}
    return cells, start, locked, spots


def in_halls(rng, side):
    """Each hall's radios all hear each other, and are on its first few channels."""
    halls = [[f"h{hall}-{at}" for at in range(side)] for hall in range(side // 2)]
    start = {cell: rng.randint(1, 8) for hall in halls for cell in hall}
    return list(start), start, set(), [dict.fromkeys(hall, -55) for hall in halls]


def retuned_by_one_pass(start, locked, gaps):
    """Keeps the locked radios, and then those with the fewest clashes. The rest have to move."""
    def clashes(cell):
        return sum(abs(start[cell] - start[other]) < gap for other, gap in gaps[cell].items() if other in start)

    kept = {}
    for cell in sorted(start, key=lambda cell: (cell not in locked, clashes(cell))):
        if factory.is_clear(cell, start[cell], kept, gaps):
            kept[cell] = start[cell]
    return len(start) - len(kept)


def retuned_in_seconds(cells, start, locked, spots, band):
    gaps = factory.required_gaps(spots)
    printed = factory.retune(cells, start, locked, spots, band, seconds=30)
    ours, _ = factory.carry_out(printed, cells, start, locked, gaps, band)
    print(f"{len(cells)} cells, {band} channels: {ours}")
    assert ours.retuned <= retuned_by_one_pass(start, locked, gaps)
    return ours.retuned


if __name__ == "__main__":
    rng = random.Random(1)
    for draw, band in (on_any_channel, 40), (in_halls, 400), (resurveyed, 100), (on_one_channel, 30):
        retuned_in_seconds(*draw(rng, rng.randint(50, 70)), band)
