"""Made-up sites for the scripts, and a way to run the built program on one.

It works out the interference for itself, so it shares no code with the program.
"""
import collections
import dataclasses
import functools
import itertools
import math
import os
import subprocess

# A range of channels for every cell, and one for each of some cells.
Bars = collections.namedtuple("Bars", "for_all by_cell")


@dataclasses.dataclass
class Site:
    cells: list  # The names, in the order of the cells file.
    start: dict  # Each live radio's channel. The other cells are new.
    spots: list  # For each spot, the level of each cell that's heard there.
    band: int
    locked: set = dataclasses.field(default_factory=set)
    bars: Bars | None = None

    @functools.cached_property
    def gaps(self):
        """How far each cell has to be from each that it's heard with. It's only worked out once."""
        gaps = collections.defaultdict(dict)
        for heard in self.spots:
            for a, b in itertools.permutations(heard, 2):
                gap = sum(min(heard[a], heard[b]) >= limit for limit in (-60, -70, -80))
                gaps[a][b] = max(gap, gaps[a].get(b, 0))
        return gaps

    def is_clear(self, cell, channel, live):
        return all(abs(channel - live[other]) >= gap for other, gap in self.gaps[cell].items() if other in live)

    def clear_channels(self, cell, live):
        return (channel for channel in range(1, self.band + 1) if self.is_clear(cell, channel, live))

    def is_barred(self, cell, channel):
        return bool(self.bars) and (channel in self.bars.for_all or channel in self.bars.by_cell.get(cell, ()))


def survey_floor(rng, side):
    """Returns what's heard at each spot of a floor with side x side cells, about 30 m apart."""
    places = {
        (x, y): (30 * x + rng.uniform(-10, 10), 30 * y + rng.uniform(-10, 10))
        for x in range(side) for y in range(side)
    }
    spots = []
    for (x, y), place in places.items():
        for _ in range(4):
            spot = [axis + rng.uniform(-15, 15) for axis in place]
            heard = {}
            for near in itertools.product(range(x - 2, x + 3), range(y - 2, y + 3)):
                if near in places:
                    loss = 38 * math.log10(max(1, math.dist(spot, places[near])))
                    heard["c%d-%d" % near] = round(-22 - loss + rng.gauss(0, 2), 1)
            spots.append({cell: dbm for cell, dbm in heard.items() if dbm > -88})
    return spots


def draw_factory(rng, side, band):
    spots = survey_floor(rng, side)
    site = Site(sorted({cell for heard in spots for cell in heard}), {}, spots, band)

    # The cells that find no clear channel here are the new ones, so each needs room made for it.
    for cell in rng.sample(site.cells, len(site.cells)):
        if clear := list(site.clear_channels(cell, site.start)):
            site.start[cell] = rng.choice(clear[:2])
    site.locked = {cell for cell in site.start if rng.random() < 0.05}
    return site


def retune(site, *options, samples=1, seconds=60):
    """Returns what the program prints. Each reading is the strongest of its `samples`."""
    with open("cells.csv", "w") as file:
        print("cell,channel,locked", file=file)
        for cell in site.cells:
            print(cell, site.start.get(cell, ""), "yes" if cell in site.locked else "", sep=",", file=file)
    with open("survey.csv", "w") as file:
        print("spot,cell,dbm", file=file)
        for sample in reversed(range(samples)):
            for spot, heard in enumerate(site.spots):
                for cell, dbm in heard.items():
                    print(spot, cell, dbm - sample % 15, sep=",", file=file)

    command = [os.environ["PROGRAM"], "cells.csv", "survey.csv", "--channels", str(site.band), *options]
    if bars := site.bars:
        with open("bars.csv", "w") as file:
            print("cell,barred", file=file)
            for cell, span in bars.by_cell.items():
                print(f"{cell},{span[0]}-{span[-1]}", file=file)
        command += ["--bar", f"{bars.for_all[0]}-{bars.for_all[-1]}", "--cell-bars", "bars.csv"]
    return subprocess.run(command, check=True, stdout=subprocess.PIPE, text=True, timeout=seconds).stdout
