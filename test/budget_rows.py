#!/usr/bin/env python3
"""Checks that the built program gives a budget's rows in good time, for large empty albums."""
from program import album, budget_rows, report_on, rows_under


def tables(text, cpu_seconds, large_budgets):
    """Returns the rows for the milestones, for the large budgets, and for the chances by packs."""
    options = [f"--budget={amount}" for amount in [0, *large_budgets]]
    report = report_on(text, *options, cpu_seconds=cpu_seconds)
    nothing, *rows = budget_rows(report)
    assert nothing == ["0.00"] + ["<0.01%"] * 3, report
    count = len(rows) - len(large_budgets)
    return rows[:count], rows[count:], rows_under("Chance of completing", report)


def check_packs_alone(sizes, slots, cpu_seconds, large_budgets=(), **settings):
    """With nothing to order, each column is the chance by packs, which is worked out exactly."""
    text = album(sizes, slots, limit=0, **settings)
    rows, _, by_packs = tables(text, cpu_seconds, large_budgets)
    assert rows == [[cost, chance, chance, chance] for _, cost, chance in by_packs], (text, rows)


def check_with_singles(sizes, slots, cpu_seconds, large_budgets=(), **settings):
    """Each milestone has a row, and a budget far above them is only certain if all can be ordered.

    It takes longest if the singles are so dear that few can be paid for, and the limit is high.
    """
    text = album(sizes, slots, **settings)
    rows, large, _ = tables(text, cpu_seconds, large_budgets)
    assert len(rows) == 9, (text, rows)
    best = "100%" if settings["limit"] >= sum(sizes) else ">99.99%"
    assert all(row[1:] == [">99.99%", best, ">99.99%"] for row in large), (text, large)


# Two classes, of 980 stickers in all.
for foil in 68, 490, 900:
    two_classes = dict(sizes=[980 - foil, foil], slots=["4: a", "1: a 9, b 1"], cpu_seconds=10,
                       large_budgets=["9" * 30])
    check_packs_alone(**two_classes, single="0.36")
    for single, limit in ("0.36", 50), ("4.01", 980), ("30", 980):
        check_with_singles(**two_classes, single=single, limit=limit)

# Three and four classes, which the slots mix.
for sizes, slots, duplicates in [
    ([500, 120, 50], ["7: a 80, b 15, c 5"], "no"),
    ([250, 60, 25], ["19: a 80, b 15, c 5"], "yes"),
    ([60, 40, 30, 20], ["1: a 60, b 25, c 10, d 5"], "no"),
    ([40, 30, 20, 10], ["7: a 60, b 25, c 10, d 5"], "no"),
]:
    check_packs_alone(sizes, slots, cpu_seconds=20, single="0.40", duplicates=duplicates)

for sizes, slots, duplicates in [
    ([250, 60, 25], ["7: a 80, b 15, c 5"], "yes"),
    ([60, 40, 30, 20], ["3: a", "2: a 30, b 45, c 20, d 5"], "no"),
]:
    check_with_singles(sizes, slots, cpu_seconds=20, single="5", limit=1000, duplicates=duplicates)
