"""Writes albums, runs the built program on them and reads its report, for the other scripts.

The program's path is in PROGRAM.
"""
import os
import resource
import subprocess
from collections import namedtuple

NOTICE = "album: still working, which can take minutes for a large album\n"
NAMES = "abcdefgh"


def album(sizes=(), slots=(), *, pack="1", single, limit=50, duplicates="no"):
    """Returns an empty album's file, whose classes are a, b and so on.

    Each of the slots is written as in "4: a". The settings are on the first four lines.
    """
    lines = [f"pack price: {pack}", f"single price: {single}", f"order limit: {limit}",
             f"duplicates in a pack: {duplicates}"]
    lines += [f"class {name}: {name}1-{size}" for name, size in zip(NAMES, sizes)]
    lines += [f"slots {slot}" for slot in slots]
    return "".join(f"{line}\n" for line in lines)


def own_slots(count):
    """Returns a slot for each of so many classes."""
    return [f"1: {name}" for name in NAMES[:count]]


def start(*options, cpu_seconds=None, **variables):
    """Starts the program with these variables in its environment. It waits to be given its album.

    It's killed after so much processor time, which a busy machine affects far less than it does the
    clock.
    """
    def limit_time():
        resource.setrlimit(resource.RLIMIT_CPU, (cpu_seconds, cpu_seconds))

    return subprocess.Popen([os.environ["PROGRAM"], "-", *options], text=True,
                            stdin=subprocess.PIPE, stdout=subprocess.PIPE, stderr=subprocess.PIPE,
                            env={**os.environ, **variables},
                            preexec_fn=limit_time if cpu_seconds else None)


class Ended(namedtuple("Ended", "code report said")):
    """The exit code, standard output and standard error."""

    def without_notice(self):
        """Leaves out the notice of a long wait, which depends on the machine's speed."""
        return self._replace(said=self.said.replace(NOTICE, "", 1))


def run(text, *options, timeout=None, **how):
    """Runs the program on this album, and fails if that takes more seconds than the timeout."""
    with start(*options, **how) as program:
        try:
            output = program.communicate(text, timeout)
        finally:
            program.kill()
    return Ended(program.returncode, *output)


def report_on(text, *options, **how):
    """Returns the report on this album, and fails if the program does."""
    ended = run(text, *options, **how)
    assert ended.code == 0, (text, ended.code, ended.said)
    return ended.report


def rows_under(title, report):
    """Returns the words of each row in the table whose title starts like this."""
    [section] = [part for part in report.split("\n\n") if part.startswith(title)]
    return [line.split() for line in section.splitlines()[2:]]


def budget_rows(report):
    """Returns the words of each row in the budgets' table, without the sentence below it."""
    return rows_under("Chance of finishing", report)[:-1]
