#!/usr/bin/env python3
"""Times the built program on a year's bookings for 500 sites, and checks the plans.

The limit is for a machine like the one that README.md's times came from, so the gate doesn't run
this. Run it as `PROGRAM=$PWD/tmp/main slow/speed.py`.
"""
import os
import sys
import tempfile
from pathlib import Path

sys.dont_write_bytecode = True
sys.path.insert(0, str(Path(__file__).resolve().parent.parent / "test"))
from season import ALIKE_SITES, HOOKUPS, MIXED_SITES, check_season

MAX_SECONDS = 80

# The more sites that a party could have, the more arrangements there are to compare.
KINDS = {
    "mixed": MIXED_SITES,
    "of many lengths": dict(lengths=range(20, 46), hookups=HOOKUPS),
    "of two lengths": dict(lengths=[20, 45], hookups=HOOKUPS[-1:]),
    "alike": ALIKE_SITES,
}


def cpu_seconds(kind):
    start = os.times().children_user
    check_season(500, 365, kind)
    return os.times().children_user - start


with tempfile.TemporaryDirectory() as folder:
    os.chdir(folder)
    seconds = {name: round(cpu_seconds(kind)) for name, kind in KINDS.items()}

print("seconds for sites that are", seconds)
assert max(seconds.values()) < MAX_SECONDS, f"that's over the limit of {MAX_SECONDS} s"
