#!/usr/bin/env python3
"""Times the built program on a year's bookings for 500 sites, and checks the plans.

The limit is for a machine like the one that README.md's times came from, so the gate doesn't run
this. Run it as `PROGRAM=$PWD/tmp/main slow/speed.py`.
"""
import os
import sys
import tempfile
from pathlib import Path

sys.dont_write_bytecode = True
sys.path.insert(0, str(Path(__file__).resolve().parent.parent / "test"))
from season import ALIKE_SITES, HOOKUPS, MIXED_SITES, NIGHT, TODAY, check_season

MAX_SECONDS = 80

# The more sites that a party could have, the more arrangements there are to compare.
KINDS = {
    "mixed": MIXED_SITES,
    "of many lengths": dict(lengths=range(20, 46), hookups=HOOKUPS),
    "of two lengths": dict(lengths=[20, 45], hookups=HOOKUPS[-1:]),
    "alike": ALIKE_SITES,
}

# Each of these may take twice as long as a run with no options.
OPTIONS = {
    "twenty moves": dict(max_moves=20),
    "thousands of moves, in steps": dict(max_moves=3000, steps=True),
    "a month's moves": dict(move_until=TODAY + 30 * NIGHT),
    "moves after a month": dict(move_from=TODAY + 30 * NIGHT),
}


def cpu_seconds(kind, **options):
    start = os.times().children_user
    check_season(500, 365, kind, **options)
    return os.times().children_user - start


with tempfile.TemporaryDirectory() as folder:
    os.chdir(folder)
    seconds = {name: round(cpu_seconds(kind)) for name, kind in KINDS.items()}
    with_options = {name: round(cpu_seconds(MIXED_SITES, **options))
                    for name, options in OPTIONS.items()}
    refusals = cpu_seconds(MIXED_SITES, steps=True, refusing=0.5) / 2  # That makes two runs.

print("seconds for sites that are", seconds)
assert max(seconds.values()) < MAX_SECONDS, f"that's over the limit of {MAX_SECONDS} s"

print("seconds for mixed sites with", with_options)
assert max(with_options.values()) <= 2 * seconds["mixed"], "that's over twice as long"

print(f"seconds for mixed sites, averaged over runs with and without refusals: {refusals:.0f}")
assert refusals <= 1.2 * seconds["mixed"], "refusals should take about as long"
