#!/usr/bin/env python3
"""Compares all that the built program prints with a slow model, on small random towers.

The model follows README.md and NOTES.md. It solves for its weights by elimination, in Python's
fractions, so it shares no arithmetic or formatting with the program.
"""
import functools
import itertools
import math
import random
import re
from collections import Counter
from decimal import ROUND_CEILING, ROUND_FLOOR, ROUND_HALF_EVEN, Context
from fractions import Fraction

import program
from program import Report, cells_of

WARNING = "weights: warning: the integers are too coarse; see Rounding error\n"


def rough(value, rounding=ROUND_HALF_EVEN):
    number = Context(4, rounding).divide(value.numerator, value.denominator).normalize()
    return f"{number:f}" if -4 <= number.adjusted() < 4 else f"{number:e}".replace("e+", "e")


def rough_root(square):
    """Rounds the root up, from a guess that's a little too low."""
    root = Context(4, ROUND_FLOOR).create_decimal(math.sqrt(square) * 0.999)
    while Fraction(root) ** 2 < square:
        root = Context(4).next_plus(root)
    return rough(Fraction(root))


def exactly(value):
    number = Context(200).divide(value.numerator, value.denominator)
    return f"{number:f}" if number == value else str(value)


class Subset:
    def __init__(self, positions, at, order):
        self.positions, self.at, self.order = positions, at, order
        size = len(positions)
        rows = [
            [(x - at) ** k for x in positions] + [Fraction(math.factorial(k) * (k == order))]
            for k in range(size)
        ]
        for i in range(size):
            rows[i] = [cell / rows[i][i] for cell in rows[i]]
            for j in set(range(size)) - {i}:
                rows[j] = [a - rows[j][i] * b for a, b in zip(rows[j], rows[i])]
        self.weights = [row[-1] for row in rows]
        self.gain = sum(weight**2 for weight in self.weights)
        self.degree = next(k for k in itertools.count() if self.error(self.weights, k)) - 1
        self.leading = f"{rough(self.error(self.weights, self.degree + 1))} f^({self.degree + 1})"

    def error(self, weights, k):
        estimate = sum(w * (x - self.at) ** k for w, x in zip(weights, self.positions))
        return estimate / math.factorial(k) - (k == self.order)

    def bias(self, bound, p):
        terms = (abs(w) * abs(x - self.at) ** p for w, x in zip(self.weights, self.positions))
        return bound * sum(terms) / math.factorial(p)


class BadShift(Exception):
    pass


def own_shift(weights, bits):
    shift = 300
    while max(map(abs, weights)) * Fraction(2) ** shift > 2 ** (bits - 1) - 1:
        shift -= 1
    return shift


def round_together(weights, shift):
    scaled = [weight * Fraction(2) ** shift for weight in weights]
    integers = [math.floor(weight) for weight in scaled]
    for i in sorted(range(len(scaled)), key=lambda i: -(scaled[i] % 1))[: -sum(integers)]:
        integers[i] += 1
    return integers


subset_of = functools.lru_cache(maxsize=128)(Subset)  # A tower's second run needs them again.


def expected(positions, failed, at, order, degree, limit, most, logger, real):
    """Returns the cells of each line that isn't blank, the warning that comes with them, and any
    --max-bias that a refusal offers."""
    weight_bits, sample_bits, shift = logger
    bound, max_bias, noise = real

    def squared_error(subset):
        return 0 if noise is None else subset.bias(bound, degree + 1) ** 2 + noise**2 * subset.gain

    def real_errors(subset):
        figures = {}
        if bound is not None:
            figures["Worst bias"] = rough(subset.bias(bound, degree + 1), ROUND_CEILING)
        if noise is not None:
            figures["Total error"] = rough_root(squared_error(subset))
        return figures

    def cells(s):
        listed = " ".join(map(exactly, s.positions))
        return [rough(s.gain), str(s.degree), s.leading, *real_errors(s).values(), listed]

    working = [x for x in positions if x not in failed]
    sizes = range(max(order + 1, degree), min(most, len(working)) + 1)
    tested = [subset_of(xs, at, order) for n in sizes for xs in itertools.combinations(working, n)]
    accurate = [s for s in tested if s.degree >= degree]
    if limit is not None:
        accurate = [s for s in accurate if abs(s.error(s.weights, degree + 1)) <= limit]
    offers = []
    if max_bias is not None and accurate:
        offers = [rough(min(s.bias(bound, degree + 1) for s in accurate), ROUND_CEILING)]
        accurate = [s for s in accurate if s.bias(bound, degree + 1) <= max_bias]
    if not accurate:
        return [], "", offers

    ranked = sorted(accurate, key=lambda s: (squared_error(s), s.gain))  # Ties stay in order.
    best = ranked[0]
    shift = own_shift(best.weights, weight_bits) if shift is None else shift
    integers = round_together(best.weights, shift)
    if not all(-(2 ** (weight_bits - 1)) <= n < 2 ** (weight_bits - 1) for n in integers):
        raise BadShift(f"makes an integer too large for --weight-bits {weight_bits}")
    if not any(integers):
        raise BadShift("rounds every weight to zero")

    rounded = [n / Fraction(2) ** shift for n in integers]
    degrees = range(best.degree + 2)
    errors = [(best.error(rounded, k) - best.error(best.weights, k), k) for k in degrees]
    rounding = " + ".join(f"{rough(e)} f^({k})" for e, k in errors if e).replace("+ -", "- ")
    reach = max(abs(x - at) for x in best.positions)
    is_coarse = any(abs(e) * reach ** (order - k) > Fraction(1, 100) for e, k in errors)
    width = (sum(n for n in integers if n > 0) * (2**sample_bits - 1)).bit_length() + 1
    widths = f"{weight_bits}-bit weights and {sample_bits}-bit samples"
    count = f"{len(tested)} subset{'s' * (len(tested) > 1)}"
    span = f"{sizes[0]} to {sizes[-1]}" if len(sizes) > 1 else sizes[0]
    header = ["noise gain", "degree", "leading error", *map(str.lower, real_errors(best))]
    winners = "The quietest" if noise is None else "The best"

    used = f"{len(integers)} of {len(positions)} sensors"
    lines = [[f"Derivative {order} at {exactly(at)}, from {used}"]]
    lines += [["position", "exact weight", "roughly", "integer"]]
    for x, weight, integer in zip(best.positions, best.weights, integers):
        lines += [[exactly(x), str(weight), rough(weight), str(integer)]]
    lines += [
        ["Exact to degree", str(best.degree)],
        ["Leading error", best.leading],
        ["Noise gain", rough(best.gain)],
        *map(list, real_errors(best).items()),
        ["Fixed point", f"sum(integer * sample) {'/' if shift >= 0 else '*'} 2^{abs(shift)}"],
        ["Rounding error", rounding or "none"],
        ["Accumulator", f"{width} bits, signed, for {widths}"],
        [f"Tested {count} of {span} sensors, and found {len(accurate)} accurate enough."],
        [f"{winners} of each size:"],
        ["sensors", *header, "positions"],
    ]
    for size in sizes:
        lines += [[str(size), *cells(s)] for s in ranked if len(s.positions) == size][:1]
    lines += [[f"{winners} if a chosen sensor fails (--failed gives its weights):"]]
    lines += [["failed", *header, "positions"]]
    for x in best.positions:
        rivals = [cells(s) for s in ranked if x not in s.positions]
        lines += [[exactly(x), *(rivals + [["-"] * len(header) + ["none accurate enough"]])[0]]]
    return lines, WARNING * is_coarse, []


warned = Counter()


def check_logger(run):
    """Unless the user is warned, the logger shows a steady derivative to within 1%. This goes by
    the printed integers, and not by the rule for the warning."""
    report = Report(run)
    terms = zip(report.integers, report.positions)
    total = sum(integer * (x - report.at) ** report.order for integer, x in terms)
    shown = total / math.factorial(report.order) / Fraction(2) ** report.shift
    assert run.stderr or abs(shown - 1) <= Fraction(1, 100), (shown, run)
    warned[bool(run.stderr)] += 1


def check_shift(arguments, shift, own, model):
    """Runs a tower again with --shift. Without it, the tower's scale is 2^own."""
    run = program.run(*arguments, "--shift", shift)
    try:
        lines, warning, _ = model(shift)
    except BadShift as reason:
        message = f"weights: --shift {shift} {reason}; without it, the scale is 2^{own}\n"
        assert (run.returncode, run.stdout, run.stderr) == (1, "", message), (message, run)
        return "all zero" if shift < own else "overflow"

    printed = cells_of(run.stdout)
    assert (run.returncode, printed, run.stderr) == (0, lines, warning), (lines, warning, run)
    check_logger(run)
    return "smaller" if shift < own else "larger" if shift > own else "own"


def check(seed, has_long_numbers=False):
    rng = random.Random(seed)

    # A narrow range of positions makes ties and lucky layouts common.
    step = rng.choice([1, Fraction(1, 4), Fraction(10, 3), Fraction(1, 1000), 5000])
    reach = rng.choice([4, 4, 900])
    positions = [Fraction(n * step) for n in rng.sample(range(-reach, reach), rng.randint(2, 7))]

    def lengthened(value):
        """Moves some numbers by a hair, as floating point would."""
        if not has_long_numbers or rng.random() < 0.7:
            return value
        return value + Fraction(rng.randint(-(10**16), 10**16), 10 ** rng.randint(26, 32))

    positions = [lengthened(x) for x in positions]

    def written(value):
        spellings = [exactly(value), f"{value.numerator * 3}/{value.denominator * 3}"]
        exponent = rng.randint(-6, 6)
        significand = exactly(value / Fraction(10) ** exponent)
        if "/" not in significand:
            spellings += [f"{significand}e{exponent}", f"{significand}E{exponent:+04}"]
        return rng.choice(spellings)

    arguments = [written(x) for x in positions]

    def option(name, value, default):
        if rng.random() < 0.5:
            return default
        arguments.extend([name, written(value) if isinstance(value, Fraction) else str(value)])
        return value

    failed = [option("--failed", x, None) for x in rng.choices(positions, k=rng.randint(0, 2))]
    middle = (min(positions) + max(positions)) / 2
    at = lengthened(Fraction(rng.randint(-3 * reach, 3 * reach), 2) * step)
    at = option("--at", at, middle)
    order = option("--derivative", rng.randint(1, 3), 1)
    degree = option("--degree", order + rng.randint(0, 3), order + 1)

    # This limit is some subset's own error, so that the boundary is tried.
    other = Subset(positions[-degree - 1 :], at, order) if len(positions) > order else None
    limit = other and option("--max-error", abs(other.error(other.weights, degree + 1)), None)
    most = option("--max-sensors", rng.randint(2, 8), len(positions))
    weight_bits = option("--weight-bits", rng.choice([3, 4, 8, 63, 64]), 16)
    sample_bits = option("--sample-bits", rng.choice([1, 12, 64]), 16)
    bound = option("--bound", Fraction(rng.randint(0, 12), rng.choice([1, 7, 1000])), None)
    max_bias = noise = None
    if bound is not None and other:
        max_bias = other.bias(bound, degree + 1) * rng.choice([1, 1, Fraction(1, 4)])
        max_bias = option("--max-bias", max_bias, None)

        # This makes the noise about as large as the bias, so that both have a say.
        noise = (other.bias(bound, degree + 1) or 1) / max(map(abs, other.weights))
        noise = option("--noise", noise * rng.choice([0, Fraction(1, 10), 1, 1, 10]), None)

    def model(shift):
        logger, real = (weight_bits, sample_bits, shift), (bound, max_bias, noise)
        return expected(positions, failed, at, order, degree, limit, most, logger, real)

    lines, warning, offers = model(None)
    run = program.run(*arguments)
    printed = cells_of(run.stdout)
    assert (run.returncode, printed) == ((0, lines) if lines else (1, [])), (arguments, lines, run)

    # A refusal names the limit on sizes just when that left some subsets untested.
    working = len(set(positions) - set(failed))
    is_cut_short = not lines and most < working and order < working and degree <= working
    assert (f"up to {most} sensors" in run.stderr) == is_cut_short, (arguments, run)
    assert ("--max-sensors" in run.stderr) == is_cut_short, (arguments, run)

    is_limited = not lines and order < working and max_bias is not None
    assert ("--max-bias" in run.stderr) == is_limited, (arguments, run)
    assert re.findall(r"try --max-bias (\S+)", run.stderr) == offers, (arguments, offers, run)
    if not lines:
        return "offer" if offers else 1

    assert run.stderr == warning, (warning, run)
    check_logger(run)

    # Most of these shifts are near an end of the range that the word allows.
    own = Report(run).shift
    near = [0, 1, 1, 1, -rng.randint(1, weight_bits), rng.randint(-1, 1) - weight_bits]
    shift = rng.choice([own + change for change in near] + [rng.randint(-255, 255)])
    return check_shift(arguments, shift, own, model)


outcomes = Counter(check(seed) for seed in range(2000))
reports = [outcomes[name] for name in ("all zero", "smaller", "own", "larger", "overflow")]
assert sum(reports) > 800 and min(reports) > 10, outcomes
assert outcomes[1] > 200 and outcomes["offer"] > 30, outcomes

outcomes = Counter(check(seed, has_long_numbers=True) for seed in range(2000, 2500))
assert outcomes.total() - outcomes[1] - outcomes["offer"] > 200, outcomes
assert min(warned[True], warned[False]) > 200, warned
