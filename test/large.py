#!/usr/bin/env python3
"""Runs the built program on large towers, and checks what it prints with Python's fractions."""
import math
import random
from fractions import Fraction

from program import Report, run


def check(count, order, degree, tested):
    heights = [f"{n / 1000:.3f}" for n in random.Random(count).sample(range(60_000), count)]
    at = Fraction(100, 3)
    options = f"--at {at} -d {order} --degree {degree} --weight-bits 24 --sample-bits 12"
    report = Report(run(*heights, *options.split()))
    assert f"Tested {tested:,} subsets" in report.text, report.text

    positions, weights, integers = report.positions, report.weights, report.integers
    assert set(positions) <= set(map(Fraction, heights))

    stated = int(report.properties["Exact to degree"])
    assert stated >= degree
    for power in range(stated + 2):
        estimate = sum(weight * x**power for weight, x in zip(weights, positions))
        derivative = math.perm(power, order) * at ** (power - order)
        assert (estimate == derivative) == (power <= stated), power

    scale = Fraction(2) ** report.shift
    assert sum(integers) == 0
    assert all(abs(n - w * scale) < 1 and abs(n) < 2**23 for n, w in zip(integers, weights))

    bits = int(report.properties["Accumulator"].split()[0])
    worst = sum(max(n * 2047, n * -2048) for n in integers)
    assert 2 ** (bits - 2) <= worst < 2 ** (bits - 1)


def check_failure_above_twenty():
    """One failure leaves 20 of 21 sensors, but the default sizes have to stay those for 21."""
    command = [*(n * n for n in range(21)), "--degree", 9]
    failed, offered = Report(run(*command)).fallbacks[-1]
    report = Report(run(*command, "--failed", failed))
    tested = sum(math.comb(20, size) for size in (9, 10, 11))
    assert f"Tested {tested:,} subsets of 9 to 11" in report.text, report.text
    assert " ".join(report.written_positions) == offered


check_failure_above_twenty()
check(count=20, order=1, degree=2, tested=2**20 - 21)
check(count=40, order=2, degree=4, tested=math.comb(40, 4) + math.comb(40, 5))
check(count=60, order=7, degree=58, tested=math.comb(60, 58) + math.comb(60, 59) + 1)
