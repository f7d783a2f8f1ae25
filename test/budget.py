#!/usr/bin/env python3
"""Runs the built program with budgets, on empty albums of 980 stickers in two classes."""
import os
import resource
import subprocess


def budget_rows(foil, single, limit):
    """Returns the section's rows, and the costs in the table of chances by packs.

    The program is killed after ten seconds of processor time, which a busy machine doesn't shorten.
    """
    text = f"""
        pack price: 1
        single price: {single}
        order limit: {limit}
        duplicates in a pack: no
        class common: 1-{980 - foil}
        class foil: F1-{foil}
        slots 4: common
        slots 1: common 9, foil 1
    """
    command = [os.environ["PROGRAM"], "-", "--budget", "0", "--budget", "9" * 30]
    ended = subprocess.run(command, input=text, text=True, capture_output=True, check=True,
                           preexec_fn=lambda: resource.setrlimit(resource.RLIMIT_CPU, (10, 10)))
    sections = [part.splitlines() for part in ended.stdout.split("\n\n")]
    return [line.split() for line in sections[-1][2:-1]], [line.split() for line in sections[2][2:]]


for foil in 68, 490, 900:
    # With nothing to order, each column is the chance by packs, which is worked out exactly.
    rows, by_packs = budget_rows(foil, "0.36", 0)
    assert rows[1:-1] == [[cost, chance, chance, chance] for _, cost, chance in by_packs], rows

    # It takes longest if the singles are so dear that few can be paid for, and the limit is high.
    for single, limit in ("0.36", 50), ("4.01", 980), ("30", 980):
        rows, _ = budget_rows(foil, single, limit)
        assert len(rows) == 11 and rows[0][1:] == ["<0.01%"] * 3, rows
        is_certain = limit == 980
        assert rows[-1][1:] == [">99.99%", "100%" if is_certain else ">99.99%", ">99.99%"], rows
