#!/usr/bin/env python3
"""Checks by the clock that the built program never works for long without saying so."""
import os
import subprocess
import threading
import time
from concurrent.futures import ThreadPoolExecutor

SETTINGS = "pack price: 1\nsingle price: 9\norder limit: 500\nduplicates in a pack: yes\n"
NOTICE = "album: still working, which can take minutes for a large album\n"


def run(lines, *options, delay=0, cores="2"):
    """Returns the exit code, the titles of the report's sections, and when it gave the notice.

    The file ends after `delay` seconds, and the program is killed eight seconds after that.
    """
    with subprocess.Popen([os.environ["PROGRAM"], "-", *options], text=True, stdin=subprocess.PIPE,
                          stdout=subprocess.PIPE, stderr=subprocess.PIPE,
                          env={**os.environ, "STET_CORES": cores}) as program:
        program.stdin.write(SETTINGS + lines)
        time.sleep(delay)
        start = time.monotonic()
        program.stdin.close()
        killer = threading.Timer(8, program.kill)
        killer.start()
        times = [time.monotonic() - start for line in program.stderr if line == NOTICE]
        killer.cancel()
        titles = [part.split()[0] for part in program.stdout.read().split("\n\n") if part]
        return program.wait(), titles, times


def check_slow(lines, *options, **how):
    code, titles, times = run(lines, *options, **how)
    assert code < 0 and len(times) == 1 and 5 <= times[0] <= 7, (lines[-200:], code, titles, times)


def check_quick(lines, exit_code, **how):
    start = time.monotonic() + how.get("delay", 0)
    code, _, times = run(lines, **how)
    assert (code, times) == (exit_code, []) and time.monotonic() - start < 4, (lines, code, times)


def classes(count, size, slots):
    names = "abcdefgh"[:count]
    weights = ", ".join(f"{name} {10 + at}" for at, name in enumerate(names))
    return "".join(f"class {n}: {n}1-{size}\n" for n in names) + f"slots {slots}: {weights}\n"


one_by_one = "class a: " + " ".join(f"S{number}" for number in range(300_000)) + "\nslots 1: a\n"
box = "class all: 1-980\nslots 1000: all\n"
with ThreadPoolExecutor(max_workers=4) as pool:
    checks = [
        # Each of these is slow in another part: the stickers, the pack, the odds, the stop table,
        # the expected cost and the budget.
        pool.submit(check_slow, one_by_one),
        pool.submit(check_slow, classes(2, 600, 100_000)),
        pool.submit(check_slow, classes(8, 80, 1)),
        pool.submit(check_slow, classes(5, 1000, 1), "--full-table"),
        pool.submit(check_slow, box),
        pool.submit(check_slow, classes(1, 5_000_000, 1), "--budget", "50"),

        # The clock starts once the file is read, and needs no spare core.
        pool.submit(check_slow, box, delay=3, cores="1"),
        pool.submit(check_quick, classes(2, 20, 5), 0, delay=6),
        pool.submit(check_quick, classes(2, 20, 5) + "owned: z1\n", 1),
    ]

for check in checks:
    check.result()
