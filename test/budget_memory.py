#!/usr/bin/env python3
"""Runs the built program with a budget and little memory."""
import program

TITLE = "\nChance of finishing within a budget\n"


def run(sizes, memory, *options):
    text = program.album(sizes, program.own_slots(len(sizes)), single="0.25")
    return program.run(text, *options, timeout=300, STET_MEMORY=memory).without_notice()


# A budget starts with no more memory than the expected cost, however long a class is.
code, report, said = run([100_000], "16M", "--budget", "50")
assert (code, said) == (0, "") and TITLE in report, said

# It runs out while the states are followed.
for sizes in [46] * 4, [20] * 5:
    code, report, _ = run(sizes, "16M")
    assert code == 0, sizes
    refusal = "album: there isn't enough memory to work out the chances within a budget\n"
    found = run(sizes, "16M", "--budget", "50")
    assert found == (1, report, refusal), (sizes, found)

    code, longer, said = run(sizes, "64M", "--budget", "50")
    assert (code, said) == (0, "") and longer.startswith(report + TITLE), (sizes, said)

# There's no section if the expected cost is refused, for its memory or for its number of states.
for sizes in [3000] * 3, [10**15]:
    refused = run(sizes, "64M")
    assert refused.code == 1 and refused.said.endswith("to work out the expected cost\n"), refused
    assert run(sizes, "64M", "--budget", "50") == refused, sizes
