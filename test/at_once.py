#!/usr/bin/env python3
"""Checks what the built program says in its first second, of albums that take far longer."""
import program

SETTINGS = program.album(pack="0.90", single="0.36")


def run(lines):
    return program.run(SETTINGS + lines, cpu_seconds=1, timeout=60)


def classes(count):
    return "".join(f"class t{team}: {20 * team + 1}-{20 * team + 20}\n" for team in range(count))


def any_class(slots, count):
    return f"slots {slots}: " + ", ".join(f"t{team} 1" for team in range(count)) + "\n"


def check_refused(lines, line_number):
    found = run(lines)
    refusal = (f"album: line {line_number}: an album can have at most 8 classes, "
               "so make one for each rarity, and not for each team or page\n")
    assert found == (1, "", refusal), (lines[-200:], found)


def check_warned(lines):
    said = run(lines).said
    warning = "album: this may take a long time, as the album has many classes or large packs\n"
    assert said.startswith(warning) and said.count(warning) == 1, (lines[-200:], said)


teams = "".join(f"class t{team}: {20 * team + 1}-{20 * team + 20}\n"
                f"owned: {20 * team + 1}-{20 * team + 19}\n" for team in range(32))
check_refused(teams + any_class(5, 32), 21)

# The refusal doesn't wait for the packs, or for the stickers, however many there are of either.
one_by_one = "class t0: " + " ".join(f"S{number}" for number in range(100_000)) + "\n"
for count in 9, 100_000:
    for slots in 1, 250, 1_000_000:
        check_refused(classes(count) + any_class(slots, count), 13)
        check_refused(any_class(slots, count) + one_by_one + classes(count), 15)

check_warned(classes(7) + any_class(5, 7))
check_warned("class t0: 1-600\nclass t1: F1-300\n" + any_class(250, 2))

# Nor does the warning wait for the packs or the stickers.
for count, slots in (2, 1_000_000), (5, 20), (6, 1), (8, 19), (8, 1_000_000):
    album = "".join(f"class t{team}: T{team}000000-{team}999999\n" for team in range(count))
    check_warned(album + any_class(slots, count))
    check_warned(one_by_one + album + any_class(slots, count))
