#!/usr/bin/env python3
"""Mends the clashes among 10,000 and 100,000 cells. Making them up and checking them takes minutes.

Run it in an empty folder, with the built program's path in $PROGRAM.
"""
import pathlib
import random
import sys

sys.path.insert(0, str(pathlib.Path(__file__).resolve().parent.parent / "test"))
from clashes import on_one_channel, resurveyed, retuned_in_seconds

# These bounds are what a search of minutes found.
assert retuned_in_seconds(resurveyed(random.Random(3), 100, band=24)) <= 2_104
assert retuned_in_seconds(on_one_channel(random.Random(2), 100, band=20)) <= 8_271

site = resurveyed(random.Random(3), 316, band=24)
assert retuned_in_seconds(site) <= 21_223
site.band = 16
assert retuned_in_seconds(site) <= 21_205
