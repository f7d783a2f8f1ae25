#!/usr/bin/env python3
"""Runs the built program with little memory, on albums whose expected cost may need more."""
import os
import subprocess

NOTICE = "album: still working, which can take minutes for a large album\n"


def run(sizes, slots):
    """Returns the exit code, whether the expected cost was given, and standard error.

    That leaves out the notice of a long wait, which depends on the machine's speed.
    """
    text = "pack price: 1\nsingle price: 0.25\norder limit: 50\nduplicates in a pack: no\n"
    text += "".join(f"class {name}: {name}1-{size}\n" for name, size in zip("abcde", sizes))
    ended = subprocess.run([os.environ["PROGRAM"], "-"], input=text + slots, text=True, timeout=60,
                           capture_output=True, env={**os.environ, "STET_MEMORY": "64M"})
    assert "Advice: " in ended.stdout, ended.stderr
    return ended.returncode, "Never order" in ended.stdout, ended.stderr.replace(NOTICE, "", 1)


def check_refused(sizes, slots):
    found = run(sizes, slots)
    refusal = "album: there isn't enough memory to work out the expected cost\n"
    assert found == (1, False, refusal), (sizes, slots, found)


check_refused([400] * 5, "slots 3: a\nslots 1: b 3, c 1\nslots 1: d 9, e 1")

# However the stickers are spread over classes and slots, an album that's too large is refused, and
# a small one of the same shape isn't.
for count, size in enumerate([2**47, 10**6, 3000, 200, 50], start=1):
    names = "abcde"[:count]
    even = [size] * count
    lopsided = [2 * 10**6] + [2] * (count - 1)
    own_slots = "".join(f"slots 1: {name}\n" for name in names)
    shared_slots = "slots 2: " + ", ".join(f"{name} 1" for name in names)
    for slots in own_slots, shared_slots:
        check_refused(even, slots)
        check_refused(lopsided, slots)
        assert run([7] * count, slots) == (0, True, ""), slots

# The memory that's needed is far less than a place for each of these 4 million states.
assert run([2000, 2000], "slots 4: a\nslots 1: b") == (0, True, "")
