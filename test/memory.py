#!/usr/bin/env python3
"""Runs the built program with little memory, on albums whose expected cost may need more."""
import program


def run(sizes, slots):
    """Returns the exit code, whether the expected cost was given, and standard error."""
    text = program.album(sizes, slots, single="0.25")
    code, report, said = program.run(text, timeout=60, STET_MEMORY="64M").without_notice()
    assert "Advice: " in report, said
    return code, "Never order" in report, said


def check_refused(sizes, slots):
    found = run(sizes, slots)
    refusal = "album: there isn't enough memory to work out the expected cost\n"
    assert found == (1, False, refusal), (sizes, slots, found)


check_refused([400] * 5, ["3: a", "1: b 3, c 1", "1: d 9, e 1"])

# However the stickers are spread over classes and slots, an album that's too large is refused, and
# a small one of the same shape isn't.
for count, size in enumerate([2**47, 10**6, 3000, 200, 50], start=1):
    even = [size] * count
    lopsided = [2 * 10**6] + [2] * (count - 1)
    shared_slots = ["2: " + ", ".join(f"{name} 1" for name in program.NAMES[:count])]
    for slots in program.own_slots(count), shared_slots:
        check_refused(even, slots)
        check_refused(lopsided, slots)
        assert run([7] * count, slots) == (0, True, ""), slots

# The memory that's needed is far less than a place for each of these 4 million states.
assert run([2000, 2000], ["4: a", "1: b"]) == (0, True, "")
