#!/usr/bin/env python3
"""Checks that the work on a subset doesn't grow with the number of sensors that it leaves out.

The yardstick is the processor time for one subset of an 18-sensor tower. Those have nine sensors on
average, so a subset of two or three has to cost less, on any machine and any tower.
"""
import os
import random
import re
import resource
import subprocess


def processor_seconds():
    usage = resource.getrusage(resource.RUSAGE_CHILDREN)
    return usage.ru_utime + usage.ru_stime


def seconds_per_subset(eighths, *options):
    command = [os.environ["PROGRAM"], *(str(n / 8) for n in eighths), *options]
    start = processor_seconds()
    output = subprocess.check_output(command, text=True)
    tested = int(re.search(r"Tested ([\d,]+)", output)[1].replace(",", ""))
    return (processor_seconds() - start) / tested


yardstick = seconds_per_subset(n * n for n in range(18))


def check(eighths, *options):
    cost = seconds_per_subset(eighths, *options) / yardstick
    assert cost < 1, f"a subset of {len(eighths)} sensors costs {cost:.1f} yardsticks"


check(range(300))

# The order decides how often the winners change during the search.
heights = random.Random(1).sample(range(8000), 800)
for order in heights, sorted(heights), sorted(heights, reverse=True):
    check(order, "--degree", "1")
