#!/usr/bin/env python3
"""Times the built program on empty albums of 670 in three classes, which any slot can hold."""
import os
import resource
import subprocess


def report(seconds, slots, duplicates):
    """Returns the words of each table's rows.

    The program is killed after so much processor time, which a busy machine doesn't shorten.
    """
    text = f"""
        pack price: 1.00
        single price: 0.40
        order limit: 50
        duplicates in a pack: {duplicates}
        class a: A1-500
        class b: B1-120
        class c: C1-50
        slots {slots}: a 80, b 15, c 5
    """
    ended = subprocess.run([os.environ["PROGRAM"], "-"], input=text, text=True, capture_output=True,
                           preexec_fn=lambda: resource.setrlimit(resource.RLIMIT_CPU, (seconds,) * 2))
    assert ended.returncode == 0, (text, ended.returncode, ended.stderr)
    return [[line.replace(",", "").split() for line in part.splitlines()[2:]]
            for part in ended.stdout.split("\n\n")]


costs = report(10, 19, "yes")[5]
assert [row[-3:] for row in costs] == [["94.11", "49.37", "113.85"], ["276.78", "0.00", "276.78"]]
