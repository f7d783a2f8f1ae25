#!/usr/bin/env python3
"""Checks by the clock that the built program never works for long without saying so."""
import os
import subprocess
import threading
import time

SETTINGS = "pack price: 1\nsingle price: 0.40\norder limit: 50\nduplicates in a pack: yes\n"
NOTICE = "album: still working, which can take minutes for a large album\n"


def check_notice(lines):
    """Checks an album that takes far longer than the eight seconds that it's given."""
    with subprocess.Popen([os.environ["PROGRAM"], "-"], text=True, stdin=subprocess.PIPE,
                          stdout=subprocess.DEVNULL, stderr=subprocess.PIPE) as program:
        program.stdin.write(SETTINGS + lines)
        start = time.monotonic()
        program.stdin.close()
        threading.Timer(8, program.kill).start()
        times = [time.monotonic() - start for line in program.stderr if line == NOTICE]

    assert len(times) == 1 and 5 <= times[0] <= 7, (lines[-200:], times)


check_notice("class all: 1-980\nslots 1000: all\n")
