#!/usr/bin/env python3
"""Checks that the work on a subset doesn't grow with the number of sensors that it leaves out.

The yardstick is the processor time for one subset of an 18-sensor tower. Those have nine sensors on
average, so a subset of two or three has to cost less, on any machine and any tower. The same yardstick
bounds the time to refuse a search that's too long or empty, and what --max-bias and --noise add to a subset.
"""
import math
import random

from program import Report, timed_run


def seconds_per_subset(eighths, *options):
    finished, seconds = timed_run(*(n / 8 for n in eighths), *options)
    return seconds / Report(finished).tested


yardstick = seconds_per_subset(n * n for n in range(18))


def check(eighths, *options):
    cost = seconds_per_subset(eighths, *options) / yardstick
    assert cost < 1, f"a subset of {len(eighths)} sensors costs {cost:.1f} yardsticks"


check(range(300))

# The order decides how often the winners change during the search.
heights = random.Random(1).sample(range(8000), 800)
for order in heights, sorted(heights), sorted(heights, reverse=True):
    check(order, "--degree", "1")


def check_real_error(bound, noise):
    """Choosing by the real error costs only a few times as much, however long the numbers are."""
    options = "--bound", bound, "--noise", noise, "--max-bias", "9e999"
    cost = seconds_per_subset((n * n for n in range(18)), *options) / yardstick
    assert cost < 6, f"a subset costs {cost:.1f} yardsticks with {options}"


check_real_error("0.008", "0.05")
check_real_error("1e-999", "1e-999")
check_real_error("1e-999", "1e999")


def check_refusal(positions, options, exit_code, reason):
    """A search that's too long, or has nothing to test, is refused in about the time that it takes
    to read the positions."""
    finished, seconds = timed_run(*positions, *options.split(), timeout=60)
    cost = seconds / len(positions) / yardstick
    assert finished.returncode == exit_code and reason in finished.stderr, finished.stderr
    assert cost < 20, f"refusing {len(positions)} sensors costs {cost:.0f} yardsticks for each"


heights = random.Random(2).sample(range(1, 80_000), 50_000)
for order in heights, sorted(heights), sorted(heights, reverse=True):
    for spelling in "{}", "{}e-3", "1/{}":
        positions = [spelling.format(height) for height in order]
        check_refusal(positions, "", 2, f"{math.comb(len(positions) + 1, 3):,}")

for spelling in "{}", "1/{}":
    positions = [spelling.format(height) for height in heights]
    for options in "--degree 10 --max-sensors 9", "-d 9 --degree 9 --max-sensors 9", "--degree 50001":
        check_refusal(positions, options, 1, "is exact to --degree")
