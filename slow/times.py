#!/usr/bin/env python3
"""Measures README.md's table of times, and fails if a run takes over twice what that gives.

Run it on an idle machine, with the built program's path in PROGRAM. It takes about 15 minutes.
"""
import sys
import time
from pathlib import Path

sys.path.insert(0, str(Path(__file__).resolve().parent.parent / "test"))
from program import album, report_on

TWO, THREE, FOUR = [912, 68], [500, 120, 50], [160, 110, 80, 50]

# Each album has its seconds for the report, with a budget, and with dear singles too, as far as
# README.md gives them.
ALBUMS = [
    ([980], ["500: a"], 35),
    (TWO, ["4: a", "1: a 9, b 1"], 1, 1, 1),
    (THREE, ["1: a 80, b 15, c 5"], 1, 2, 8),
    (THREE, ["7: a 80, b 15, c 5"], 1, 3, 8),
    (THREE, ["10: a 80, b 15, c 5"], 1, 5, 11),
    (THREE, ["19: a 80, b 15, c 5"], 2, 13, 26),
    (FOUR, ["3: a", "2: a 30, b 45, c 20, d 5"], 1, 15, 65),
    (FOUR, ["1: a 60, b 25, c 10, d 5"], 1, 30, 170),
    (FOUR, ["7: a 60, b 25, c 10, d 5"], 4, 100),
    ([200, 120, 90, 60, 30], ["4: a", "1: a 20, b 40, c 25, d 10, e 5"], 10),
]


def measure(sizes, slots, duplicates, single, limit, options, seconds):
    text = album(sizes, slots, single=single, limit=limit, duplicates=duplicates)
    start = time.monotonic()
    report_on(text, *options, timeout=2 * seconds)
    return f"{time.monotonic() - start:.1f}"


runs = [("0.40", 50, []), ("0.40", 50, ["--budget", "300"]), ("10", 1000, ["--budget", "300"])]
for sizes, slots, *limits in ALBUMS:
    # With one slot, duplicates make no difference.
    for duplicates in ["no"] if len(slots) == 1 and slots[0].startswith("1:") else ["no", "yes"]:
        times = [measure(sizes, slots, duplicates, *run, most) for run, most in zip(runs, limits)]
        print(sizes, slots, f"duplicates {duplicates}:", *times, flush=True)
