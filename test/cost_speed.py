#!/usr/bin/env python3
"""Times the built program's expected cost, and checks it against a formula.

The albums are empty, and have 670 stickers in three classes, which any slot can hold.
"""
from math import comb, exp

from program import album, report_on, rows_under


def costs(slots, duplicates):
    """Returns the words of each plan's row."""
    text = album([500, 120, 50], [f"{slots}: a 80, b 15, c 5"], single="0.40",
                 duplicates=duplicates)
    return rows_under("Expected cost", report_on(text, cpu_seconds=10).replace(",", ""))


def stickers_until(most_missing):
    """Returns the stickers that it takes on average, one at a time, until so few are missing.

    If they come at random times, one to a unit of time, each is missing independently of the rest.
    """
    def chance_of_more(time):
        by_total = [1.0] + [0.0] * most_missing
        for size, share in (500, 0.80), (120, 0.15), (50, 0.05):
            lacks = exp(-time * share / size)
            in_class = [comb(size, count) * lacks**count * (1 - lacks)**(size - count)
                        for count in range(most_missing + 1)]
            by_total = [sum(by_total[total - count] * in_class[count] for count in range(total + 1))
                        for total in range(most_missing + 1)]
        return 1 - sum(by_total)

    step = 40
    return step * sum(chance_of_more(time) for time in range(step // 2, 30_000, step))


stickers = [stickers_until(50), stickers_until(0)]
for slots in 1, 2, 5, 7, 10, 15, 19:
    with_duplicates, without = ([float(row[-3]) for row in costs(slots, duplicates)]
                                for duplicates in ("yes", "no"))
    for needed, packs, fewer in zip(stickers, with_duplicates, without):
        # On average, half of the last pack's other stickers come after the one that's needed.
        assert abs(packs - (needed + (slots - 1) / 2) / slots) < 0.0051, (slots, needed, packs)
        assert 0.98 * packs < fewer <= packs, (slots, packs, fewer)

rows = costs(19, "yes")
assert [row[-3:] for row in rows] == [["94.11", "49.37", "113.85"], ["276.78", "0.00", "276.78"]]
