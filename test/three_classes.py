#!/usr/bin/env python3
"""Times the built program on empty albums of 670 in three classes, which any slot can hold."""
import os
import resource
import subprocess
from math import comb, exp


def report(seconds, slots, duplicates):
    """Returns the words of each table's rows.

    The program is killed after so much processor time, which a busy machine affects far less
    than it does the clock.
    """
    text = f"""
        pack price: 1.00
        single price: 0.40
        order limit: 50
        duplicates in a pack: {duplicates}
        class a: A1-500
        class b: B1-120
        class c: C1-50
        slots {slots}: a 80, b 15, c 5
    """
    ended = subprocess.run([os.environ["PROGRAM"], "-"], input=text, text=True, capture_output=True,
                           preexec_fn=lambda: resource.setrlimit(resource.RLIMIT_CPU, (seconds,) * 2))
    assert ended.returncode == 0, (text, ended.returncode, ended.stderr)
    return [[line.replace(",", "").split() for line in part.splitlines()[2:]]
            for part in ended.stdout.split("\n\n")]


def stickers_until(most_missing):
    """Returns the stickers that it takes on average, one at a time, until so few are missing.

    If they come at random times, one to a unit of time, each is missing independently of the rest.
    """
    def chance_of_more(time):
        by_total = [1.0] + [0.0] * most_missing
        for size, share in (500, 0.80), (120, 0.15), (50, 0.05):
            lacks = exp(-time * share / size)
            in_class = [comb(size, count) * lacks**count * (1 - lacks)**(size - count)
                        for count in range(most_missing + 1)]
            by_total = [sum(by_total[total - count] * in_class[count] for count in range(total + 1))
                        for total in range(most_missing + 1)]
        return 1 - sum(by_total)

    step = 40
    return step * sum(chance_of_more(time) for time in range(step // 2, 30_000, step))


stickers = [stickers_until(50), stickers_until(0)]
for slots in 1, 2, 5, 7, 10, 15, 19:
    with_duplicates, without = ([float(row[-3]) for row in report(10, slots, duplicates)[5]]
                                for duplicates in ("yes", "no"))
    for needed, packs, fewer in zip(stickers, with_duplicates, without):
        # On average, half of the last pack's other stickers come after the one that's needed.
        assert abs(packs - (needed + (slots - 1) / 2) / slots) < 0.0051, (slots, needed, packs)
        assert 0.98 * packs < fewer <= packs, (slots, packs, fewer)

costs = report(10, 19, "yes")[5]
assert [row[-3:] for row in costs] == [["94.11", "49.37", "113.85"], ["276.78", "0.00", "276.78"]]
