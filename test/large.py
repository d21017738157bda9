#!/usr/bin/env python3
"""Runs the built program on large towers, and checks what it prints with Python's fractions."""
import math
import os
import random
import re
import subprocess
from fractions import Fraction


def check(count, order, degree, tested):
    heights = [f"{n / 1000:.3f}" for n in random.Random(count).sample(range(60_000), count)]
    at = Fraction(100, 3)
    options = f"--at {at} -d {order} --degree {degree} --weight-bits 24 --sample-bits 12"
    output = subprocess.check_output([os.environ["PROGRAM"], *heights, *options.split()], text=True)
    assert f"Tested {tested:,} subsets" in output, output

    rows = [line.split() for line in output.split("\n\n")[1].splitlines()[1:]]
    positions, weights, _, integers = zip(*([Fraction(cell) for cell in row] for row in rows))
    assert set(positions) <= set(map(Fraction, heights))

    stated = int(re.search(r"Exact to degree +(\d+)", output)[1])
    assert stated >= degree
    for power in range(stated + 2):
        estimate = sum(weight * x**power for weight, x in zip(weights, positions))
        derivative = math.perm(power, order) * at ** (power - order)
        assert (estimate == derivative) == (power <= stated), power

    operator, shift = re.search(r"sample\) ([*/]) 2\^(\d+)", output).groups()
    scale = Fraction(2) ** (int(shift) if operator == "/" else -int(shift))
    assert sum(integers) == 0
    assert all(abs(n - w * scale) < 1 and abs(n) < 2**23 for n, w in zip(integers, weights))

    bits = int(re.search(r"Accumulator +(\d+)", output)[1])
    worst = sum(max(n * 2047, n * -2048) for n in integers)
    assert 2 ** (bits - 2) <= worst < 2 ** (bits - 1)


def check_failure_above_twenty():
    """One failure leaves 20 of 21 sensors, but the default sizes have to stay those for 21."""
    command = [os.environ["PROGRAM"], *(str(n * n) for n in range(21)), "--degree", "9"]
    failed, *offer = subprocess.check_output(command, text=True).splitlines()[-1].split()
    output = subprocess.check_output([*command, "--failed", failed], text=True)
    tested = sum(math.comb(20, size) for size in (9, 10, 11))
    assert f"Tested {tested:,} subsets of 9 to 11" in output, output
    assert [line.split()[0] for line in output.split("\n\n")[1].splitlines()[1:]] == offer[4:]


check_failure_above_twenty()
check(count=20, order=1, degree=2, tested=2**20 - 21)
check(count=40, order=2, degree=4, tested=math.comb(40, 4) + math.comb(40, 5))
check(count=60, order=7, degree=58, tested=math.comb(60, 58) + math.comb(60, 59) + 1)
