#!/usr/bin/env python3
"""Checks by the clock that the built program never works for long without saying so."""
import threading
import time
from concurrent.futures import ThreadPoolExecutor

from program import NAMES, NOTICE, album, start

SETTINGS = dict(single="9", limit=500, duplicates="yes")


def run(text, *options, delay=0, cores="2"):
    """Returns the exit code, the titles of the report's sections, and when it gave the notice.

    The file ends after `delay` seconds, and the program is killed eight seconds after that.
    """
    with start(*options, STET_CORES=cores) as program:
        program.stdin.write(text)
        time.sleep(delay)
        began = time.monotonic()
        program.stdin.close()
        killer = threading.Timer(8, program.kill)
        killer.start()
        times = [time.monotonic() - began for line in program.stderr if line == NOTICE]
        killer.cancel()
        titles = [part.split()[0] for part in program.stdout.read().split("\n\n") if part]
        return program.wait(), titles, times


def check_slow(text, *options, **how):
    code, titles, times = run(text, *options, **how)
    assert code < 0 and len(times) == 1 and 5 <= times[0] <= 7, (text[-200:], code, titles, times)


def check_quick(text, exit_code, **how):
    began = time.monotonic() + how.get("delay", 0)
    code, _, times = run(text, **how)
    assert (code, times) == (exit_code, []) and time.monotonic() - began < 4, (text, code, times)


def classes(count, size, slots):
    weights = ", ".join(f"{name} {10 + at}" for at, name in enumerate(NAMES[:count]))
    return album([size] * count, [f"{slots}: {weights}"], **SETTINGS)


stickers = " ".join(f"S{number}" for number in range(300_000))
one_by_one = album(slots=["1: a"], **SETTINGS) + f"class a: {stickers}\n"
box = album([980], ["1000: a"], **SETTINGS)
with ThreadPoolExecutor(max_workers=4) as pool:
    checks = [
        # Each of these is slow in another part: the stickers, the pack, the odds, the stop table,
        # the expected cost and the budget.
        pool.submit(check_slow, one_by_one),
        pool.submit(check_slow, classes(2, 600, 100_000)),
        pool.submit(check_slow, classes(8, 80, 1)),
        pool.submit(check_slow, classes(5, 1000, 1), "--full-table"),
        pool.submit(check_slow, box),
        pool.submit(check_slow, classes(1, 5_000_000, 1), "--budget", "50"),

        # The clock starts once the file is read, and needs no spare core.
        pool.submit(check_slow, box, delay=3, cores="1"),
        pool.submit(check_quick, classes(2, 20, 5), 0, delay=6),
        pool.submit(check_quick, classes(2, 20, 5) + "owned: z1\n", 1),
    ]

for check in checks:
    check.result()
