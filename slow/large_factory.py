#!/usr/bin/env python3
"""Clears a channel in a factory of 100,000 cells. Making it up and checking it takes minutes.

Run it in an empty folder, with the built program's path in $PROGRAM.
"""
import pathlib
import sys

sys.path.insert(0, str(pathlib.Path(__file__).resolve().parent.parent / "test"))
from clearing import try_clearing

assert try_clearing(side=316, band=12, seed=4) <= 1.25
