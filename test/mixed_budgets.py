#!/usr/bin/env python3
"""Runs the built program with budgets, on empty albums of three and four classes that slots mix."""
import os
import resource
import subprocess


def tables(sizes, slots, duplicates, single, limit):
    """Returns the rows for the budgets, and those for the chances by packs.

    The program is killed after 20 seconds of processor time.
    """
    text = f"pack price: 1\nsingle price: {single}\norder limit: {limit}\n"
    text += f"duplicates in a pack: {duplicates}\n"
    text += "".join(f"class {name}: {name}1-{size}\n" for name, size in zip("abcd", sizes)) + slots
    ended = subprocess.run([os.environ["PROGRAM"], "-", "--budget", "0"], input=text, text=True,
                           capture_output=True,
                           preexec_fn=lambda: resource.setrlimit(resource.RLIMIT_CPU, (20, 20)))
    assert ended.returncode == 0, (text, ended.returncode, ended.stderr)
    sections = [part.splitlines() for part in ended.stdout.split("\n\n")]
    return [line.split() for line in sections[-1][3:-1]], [line.split() for line in sections[2][2:]]


for sizes, slots, duplicates in [
    ([500, 120, 50], "slots 7: a 80, b 15, c 5", "no"),
    ([250, 60, 25], "slots 19: a 80, b 15, c 5", "yes"),
    ([60, 40, 30, 20], "slots 1: a 60, b 25, c 10, d 5", "no"),
    ([40, 30, 20, 10], "slots 7: a 60, b 25, c 10, d 5", "no"),
]:
    # With nothing to order, each column is the chance by packs, which is worked out exactly.
    rows, by_packs = tables(sizes, slots, duplicates, "0.40", 0)
    assert rows == [[cost, chance, chance, chance] for _, cost, chance in by_packs], (slots, rows)

# It takes longest if the singles are so dear that few can be paid for, and the limit is high.
for sizes, slots, duplicates in [
    ([250, 60, 25], "slots 7: a 80, b 15, c 5", "yes"),
    ([60, 40, 30, 20], "slots 3: a\nslots 2: a 30, b 45, c 20, d 5", "no"),
]:
    rows, _ = tables(sizes, slots, duplicates, 5, 1000)
    assert len(rows) == 9, (slots, rows)
