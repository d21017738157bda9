"""Runs the built program and reads its report, for the scripts beside this file."""
import os
import re
import resource
import subprocess
from fractions import Fraction


def run(*arguments, timeout=None):
    command = [os.environ["PROGRAM"], *map(str, arguments)]
    return subprocess.run(command, capture_output=True, text=True, timeout=timeout)


def timed_run(*arguments, timeout=None):
    """Returns the finished run, and the seconds of processor time that it took on all cores."""
    before = resource.getrusage(resource.RUSAGE_CHILDREN)
    finished = run(*arguments, timeout=timeout)
    after = resource.getrusage(resource.RUSAGE_CHILDREN)
    return finished, after.ru_utime + after.ru_stime - before.ru_utime - before.ru_stime


def offer_in(refusal):
    """Returns the --max-bias that a run offers, as it's written."""
    return re.search(r"try --max-bias (\S+)", refusal.stderr)[1]


def cells_of(text):
    """Returns the cells of each line that isn't blank."""
    return [re.split("  +", line.strip()) for line in text.splitlines() if line]


class Report:
    """What a run printed. The run has to have succeeded."""

    def __init__(self, finished):
        assert finished.returncode == 0, finished
        self.text = finished.stdout
        heading, weights, properties, sizes, fallbacks = self.text.split("\n\n")

        order, at = re.match(r"Derivative (\d+) at (\S+),", heading).groups()
        self.order, self.at = int(order), Fraction(at)

        self.written_positions, exact, _, integers = zip(*cells_of(weights)[1:])
        self.positions = list(map(Fraction, self.written_positions))
        self.weights = list(map(Fraction, exact))
        self.integers = list(map(int, integers))

        self.properties = dict(cells_of(properties))
        operator, size = re.search(r"sample\) ([*/]) 2\^(\d+)", properties).groups()
        self.shift = int(size) if operator == "/" else -int(size)

        self.tested = int(re.match(r"Tested ([\d,]+)", sizes)[1].replace(",", ""))

        # Each is a failed position, and the positions that are offered without it, as written.
        self.fallbacks = [(row[0], row[-1]) for row in cells_of(fallbacks)[2:]]
