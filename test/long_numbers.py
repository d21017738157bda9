#!/usr/bin/env python3
"""Checks what one long number adds to a search, against the same search with short numbers."""
from program import timed_run


def seconds_to_answer(arguments):
    finished, seconds = timed_run(*arguments)
    assert finished.returncode == 0, finished
    return seconds


def check(short, long, limit):
    """Tries again if it's over the limit, as the scripts that run beside this one can slow a run."""
    for _ in range(3):
        cost = seconds_to_answer(long) / seconds_to_answer(short)
        if cost < limit or cost > 3 * limit:
            break
    assert cost < limit, f"{' '.join(long)} takes {cost:.1f} times as long"


ALMOST_ZERO = "-2.220446049250313e-16"
NOISE = "--bound 0.008 --noise 0.05".split()
tenths = [str(n / 10) for n in range(-10, 10)]
gapped = tenths[:10] + tenths[11:]

check([*gapped, *NOISE], [*gapped, ALMOST_ZERO, "--failed", ALMOST_ZERO, *NOISE], 1.5)
check([*tenths, "--at", "0", *NOISE], [*tenths, "--at", ALMOST_ZERO, *NOISE], 6)
check([*tenths, *NOISE], [*tenths[:10], ALMOST_ZERO, *tenths[11:], *NOISE], 10)

# The same holds without --noise, with limits, and if it's the default --at that's long.
fewer = tenths[:18]
LIMITS = "-d 2 --max-error 1 --bound 1 --max-bias 1".split()
for options in [], LIMITS:
    check([*fewer, *options], [*fewer, "--at", "0.30000000000000004", *options], 6)
    check([*fewer, *options], ["-1.0000000000000002", *fewer[1:], *options], 10)
    outermost = ["0.8000000000000002", "--failed", "0.8000000000000002"]
    check([*fewer, *options], [*fewer, *outermost, *options], 6)
