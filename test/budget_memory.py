#!/usr/bin/env python3
"""Runs the built program with a budget and little memory."""
import os
import subprocess

NOTICE = "album: still working, which can take minutes for a large album\n"
TITLE = "\nChance of finishing within a budget\n"


def run(sizes, memory, *options):
    """Returns the exit code, standard output and standard error. Each class has a slot.

    That leaves out the notice of a long wait, which depends on the machine's speed.
    """
    text = "pack price: 1\nsingle price: 0.25\norder limit: 50\nduplicates in a pack: no\n"
    for name, size in zip("abcde", sizes):
        text += f"class {name}: {name}1-{size}\nslots 1: {name}\n"
    ended = subprocess.run([os.environ["PROGRAM"], "-", *options], input=text, text=True,
                           timeout=300, capture_output=True,
                           env={**os.environ, "STET_MEMORY": memory})
    return ended.returncode, ended.stdout, ended.stderr.replace(NOTICE, "", 1)


# A budget starts with no more memory than the expected cost, however long a class is.
code, report, said = run([100_000], "16M", "--budget", "50")
assert (code, said) == (0, "") and TITLE in report, said

# It runs out while the states are followed.
for sizes in [46] * 4, [20] * 5:
    code, report, _ = run(sizes, "16M")
    assert code == 0, sizes
    refusal = "album: there isn't enough memory to work out the chances within a budget\n"
    found = run(sizes, "16M", "--budget", "50")
    assert found == (1, report, refusal), (sizes, found)

    code, longer, said = run(sizes, "64M", "--budget", "50")
    assert (code, said) == (0, "") and longer.startswith(report + TITLE), (sizes, said)

# There's no section if the expected cost is refused, for its memory or for its number of states.
for sizes in [3000] * 3, [10**15]:
    refused = run(sizes, "64M")
    assert refused[0] == 1 and refused[2].endswith("to work out the expected cost\n"), refused
    assert run(sizes, "64M", "--budget", "50") == refused, sizes
