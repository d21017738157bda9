#!/usr/bin/env python3
"""Tries the printed weights on profiles within --bound, without using the worst bias's formula.

It also checks that the program's offers can be taken up: a --max-bias, and a subset for a failure.
"""
import math
import random
from collections import Counter
from fractions import Fraction

from program import Report, offer_in, run


def worst_bias_in(report):
    return Fraction(report.properties["Worst bias"])


def draw_profile(rng, bound, p, knots):
    """Returns a function of x and k, for derivative k below p of a profile. Derivative p jumps
    between the bound and its negative at some of the knots, which are all within -20 to 20."""
    terms = [(rng.randint(-9, 9), -20, n) for n in range(p)]
    level = 0
    for knot in [-20, *sorted(knots)]:
        jump = rng.choice([-bound, bound]) - level
        terms.append((jump, knot, p))
        level += jump

    def derivative(x, k):
        live = [(c, x - knot, n - k) for c, knot, n in terms if x >= knot and n >= k]
        return sum(c * Fraction(offset) ** n / math.factorial(n) for c, offset, n in live)

    return derivative


def check(seed):
    rng = random.Random(seed)
    positions = [Fraction(n, 4) for n in rng.sample(range(-60, 60), rng.randint(6, 8))]
    at, order = Fraction(rng.randint(-60, 60), 3), rng.randint(1, 2)
    degree, bound = order + rng.randint(0, 2), Fraction(rng.randint(1, 99), 700)
    command = [*positions, "--at", at, "-d", order, "--degree", degree, "--bound", bound]
    command += rng.choice([[], ["--noise", Fraction(rng.randint(0, 30), 10)]])

    if rng.random() < 0.5:
        offer = offer_in(run(*command, "--max-bias", 0))
        command += ["--max-bias", offer]
        assert worst_bias_in(Report(run(*command))) == Fraction(offer), command

    report, closest = Report(run(*command)), 0
    for _ in range(20):
        profile = draw_profile(rng, bound, degree + 1, [at, *rng.sample(positions, 2)])
        estimate = sum(w * profile(x, 0) for x, w in zip(report.positions, report.weights))
        error = estimate - profile(at, order)
        assert abs(error) <= worst_bias_in(report), command
        closest = max(closest, abs(error) / worst_bias_in(report))

    failed, offered = report.fallbacks[-1]
    fallback = run(*command, "--failed", failed)
    if offered == "none accurate enough":
        assert fallback.returncode == 1, command
    else:
        assert Report(fallback).positions == list(map(Fraction, offered.split())), command
    return closest > 0.999


def check_offer(seed):
    """An offer of any size can be given back as it's written, and is then the worst bias."""
    rng = random.Random(seed)
    unit = rng.choice([0, 0, rng.randint(-3, 3), rng.randint(-999, 999)])
    at, *positions = (f"{n}e{unit}" for n in rng.sample(range(-9, 9), 5))
    bound = f"{rng.randint(1, 9999) / 100}e{rng.choice([-1, 1]) * rng.randint(995, 999)}"
    command = [*positions, "--at", at, "--bound", bound]
    offer = offer_in(run(*command, "--max-bias", 0))
    taken = run(*command, "--max-bias", offer)
    report = Report(taken)
    assert worst_bias_in(report) == Fraction(offer), taken

    # It's spelled as in the report, unless that exponent is out of range.
    figure = report.properties["Worst bias"]
    exponent = int(figure.partition("e")[2] or 0)
    is_held = abs(exponent) > 999
    assert offer.endswith("e999" if exponent > 0 else "e-999") if is_held else offer == figure, taken
    return is_held and exponent // abs(exponent)


held = Counter(check_offer(seed) for seed in range(200))
assert min(held[-1], held[0], held[1]) > 10, held

# The figure isn't merely large: some profiles come within its rounding.
is_reached = Counter(check(seed) for seed in range(150))
assert is_reached[True] > 10, is_reached
