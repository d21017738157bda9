#!/usr/bin/env python3
"""Compares all that the built program prints with slow_model.py, on small random towers."""
import math
import random
import re
from collections import Counter
from dataclasses import replace
from fractions import Fraction

import program
from program import Report, cells_of
from slow_model import BadShift, Options, Subset, exactly, expected

warned = Counter()


def draw_options(rng, has_long_numbers):
    def lengthened(value):
        """Moves some numbers by a hair, as floating point would."""
        if not has_long_numbers or rng.random() < 0.7:
            return value
        return value + Fraction(rng.randint(-(10**16), 10**16), 10 ** rng.randint(26, 32))

    def maybe(value):
        return None if rng.random() < 0.5 else value

    # A narrow range of positions makes ties and lucky layouts common.
    step = rng.choice([1, Fraction(1, 4), Fraction(10, 3), Fraction(1, 1000), 5000])
    reach = rng.choice([4, 4, 900])
    places = rng.sample(range(-reach, reach), rng.randint(2, 7))
    positions = tuple(lengthened(Fraction(n * step)) for n in places)
    derivative = maybe(rng.randint(1, 3))
    options = Options(
        positions,
        failed=tuple(x for x in rng.choices(positions, k=rng.randint(0, 2)) if rng.random() < 0.5),
        at=maybe(lengthened(Fraction(rng.randint(-3 * reach, 3 * reach), 2) * step)),
        derivative=derivative,
        degree=maybe((derivative or 1) + rng.randint(0, 3)),
        max_sensors=maybe(rng.randint(2, 8)),
        weight_bits=maybe(rng.choice([3, 4, 8, 63, 64])),
        sample_bits=maybe(rng.choice([1, 12, 64])),
        bound=maybe(Fraction(rng.randint(0, 12), rng.choice([1, 7, 1000]))),
    )
    full = options.with_defaults()
    if len(positions) <= full.derivative:
        return options

    # The limits are some subset's own errors, so that the boundaries are tried.
    other = Subset(positions[-full.degree - 1 :], full.at, full.derivative)
    options = replace(options, max_error=maybe(abs(other.error(other.weights, full.degree + 1))))
    if options.bound is None:
        return options

    # The noise is about as large as the bias, so that both have a say.
    bias = other.bias(options.bound, full.degree + 1)
    noise = (bias or 1) / max(map(abs, other.weights))
    return replace(
        options,
        max_bias=maybe(bias * rng.choice([1, 1, Fraction(1, 4)])),
        noise=maybe(noise * rng.choice([0, Fraction(1, 10), 1, 1, 10])),
    )


def draw_shift(rng, own, weight_bits):
    """Most of these shifts are near an end of the range that the word allows."""
    near = [0, 1, 1, 1, -rng.randint(1, weight_bits), rng.randint(-1, 1) - weight_bits]
    return rng.choice([own + change for change in near] + [rng.randint(-255, 255)])


def spell_number(rng, value):
    if isinstance(value, int):
        return str(value)
    spellings = [exactly(value), f"{value.numerator * 3}/{value.denominator * 3}"]
    exponent = rng.randint(-6, 6)
    significand = exactly(value / Fraction(10) ** exponent)
    if "/" not in significand:
        spellings += [f"{significand}e{exponent}", f"{significand}E{exponent:+04}"]
    return rng.choice(spellings)


def spell(rng, options):
    """Returns a command line for the options, with each fraction written in one of several ways."""
    values = dict(vars(options))
    arguments = [spell_number(rng, x) for x in values.pop("positions")]
    named = [("failed", x) for x in values.pop("failed")] + list(values.items())
    for name, value in named:
        if value is not None:
            arguments += ["--" + name.replace("_", "-"), spell_number(rng, value)]
    return arguments


def check_logger(run):
    """Unless the user is warned, the logger shows a steady derivative to within 1%. This goes by
    the printed integers, and not by the rule for the warning."""
    report = Report(run)
    terms = zip(report.integers, report.positions)
    total = sum(integer * (x - report.at) ** report.order for integer, x in terms)
    shown = total / math.factorial(report.order) / Fraction(2) ** report.shift
    assert run.stderr or abs(shown - 1) <= Fraction(1, 100), (shown, run)
    warned[bool(run.stderr)] += 1


def check_report(run, model):
    printed = run.returncode, cells_of(run.stdout), run.stderr
    assert printed == (0, model.lines, model.warning), (model, run)
    check_logger(run)


def check_refusal(run, options, model):
    assert (run.returncode, run.stdout) == (1, ""), run

    # It names the limit on sizes just when that left some subsets untested.
    working, most = len(options.working), options.max_sensors
    is_searched = options.derivative < working
    is_cut_short = is_searched and most < working and options.degree <= working
    assert (f"up to {most} sensors" in run.stderr) == is_cut_short, run
    assert ("--max-sensors" in run.stderr) == is_cut_short, run

    assert ("--max-bias" in run.stderr) == (is_searched and options.max_bias is not None), run
    offers = [model.offer] if model.offer else []
    assert re.findall(r"try --max-bias (\S+)", run.stderr) == offers, (model, run)


def check_shift(run, options, own):
    """Judges a run with --shift. Without it, the tower's scale is 2^own."""
    shift = options.shift
    try:
        model = expected(options)
    except BadShift as reason:
        message = f"weights: --shift {shift} {reason}; without it, the scale is 2^{own}\n"
        assert (run.returncode, run.stdout, run.stderr) == (1, "", message), (message, run)
        return "all zero" if shift < own else "overflow"

    check_report(run, model)
    return "smaller" if shift < own else "larger" if shift > own else "own"


def check(seed, has_long_numbers=False):
    """Tries one tower, and again with a --shift if it has a report. Returns how that ended."""
    rng = random.Random(seed)
    given = draw_options(rng, has_long_numbers)
    arguments, options = spell(rng, given), given.with_defaults()
    run, model = program.run(*arguments), expected(options)
    if not model.lines:
        check_refusal(run, options, model)
        return "offer" if model.offer else "no offer"

    check_report(run, model)
    own = Report(run).shift
    shift = draw_shift(rng, own, options.weight_bits)
    return check_shift(program.run(*arguments, "--shift", shift), replace(options, shift=shift), own)


outcomes = Counter(check(seed) for seed in range(2000))
reports = [outcomes[name] for name in ("all zero", "smaller", "own", "larger", "overflow")]
assert sum(reports) > 800 and min(reports) > 10, outcomes
assert outcomes["no offer"] > 200 and outcomes["offer"] > 30, outcomes

outcomes = Counter(check(seed, has_long_numbers=True) for seed in range(2000, 2500))
assert outcomes.total() - outcomes["no offer"] - outcomes["offer"] > 200, outcomes
assert min(warned[True], warned[False]) > 200, warned
