"""What the program should print for a small tower, by README.md and NOTES.md.

The model solves for its weights by elimination, in Python's fractions, so it shares no arithmetic or
formatting with the program.
"""
import functools
import itertools
import math
from dataclasses import dataclass, replace
from decimal import ROUND_CEILING, ROUND_FLOOR, ROUND_HALF_EVEN, Context
from fractions import Fraction

WARNING = "weights: warning: the integers are too coarse; see Rounding error\n"


@dataclass(frozen=True)
class Options:
    """The values on a command line. Each is named as its option is, and is None if it's left out."""

    positions: tuple
    failed: tuple = ()
    at: Fraction = None
    derivative: int = None
    degree: int = None
    max_error: Fraction = None
    max_sensors: int = None
    weight_bits: int = None
    sample_bits: int = None
    bound: Fraction = None
    max_bias: Fraction = None
    noise: Fraction = None
    shift: int = None

    def with_defaults(self):
        defaults = {
            "at": (min(self.positions) + max(self.positions)) / 2,
            "derivative": 1,
            "degree": (self.derivative or 1) + 1,
            "max_sensors": len(self.positions),
            "weight_bits": 16,
            "sample_bits": 16,
        }
        return replace(self, **{k: v for k, v in defaults.items() if getattr(self, k) is None})

    @property
    def working(self):
        return [x for x in self.positions if x not in self.failed]


@dataclass(frozen=True)
class Expected:
    lines: list  # The cells of each line of the report that isn't blank. A refusal has none.
    warning: str = ""
    offer: str = None  # The --max-bias that a refusal offers.


def rough(value, rounding=ROUND_HALF_EVEN):
    number = Context(4, rounding).divide(value.numerator, value.denominator).normalize()
    return f"{number:f}" if -4 <= number.adjusted() < 4 else f"{number:e}".replace("e+", "e")


def rough_root(square):
    """Rounds the root up, from a guess that's a little too low."""
    root = Context(4, ROUND_FLOOR).create_decimal(math.sqrt(square) * 0.999)
    while Fraction(root) ** 2 < square:
        root = Context(4).next_plus(root)
    return rough(Fraction(root))


def exactly(value):
    number = Context(200).divide(value.numerator, value.denominator)
    return f"{number:f}" if number == value else str(value)


class Subset:
    def __init__(self, positions, at, order):
        self.positions, self.at, self.order = positions, at, order
        size = len(positions)
        rows = [
            [(x - at) ** k for x in positions] + [Fraction(math.factorial(k) * (k == order))]
            for k in range(size)
        ]
        for i in range(size):
            rows[i] = [cell / rows[i][i] for cell in rows[i]]
            for j in set(range(size)) - {i}:
                rows[j] = [a - rows[j][i] * b for a, b in zip(rows[j], rows[i])]
        self.weights = [row[-1] for row in rows]
        self.gain = sum(weight**2 for weight in self.weights)
        self.degree = next(k for k in itertools.count() if self.error(self.weights, k)) - 1
        self.leading = f"{rough(self.error(self.weights, self.degree + 1))} f^({self.degree + 1})"

    def error(self, weights, k):
        estimate = sum(w * (x - self.at) ** k for w, x in zip(weights, self.positions))
        return estimate / math.factorial(k) - (k == self.order)

    def bias(self, bound, p):
        terms = (abs(w) * abs(x - self.at) ** p for w, x in zip(self.weights, self.positions))
        return bound * sum(terms) / math.factorial(p)


class BadShift(Exception):
    pass


def own_shift(weights, bits):
    shift = 300
    while max(map(abs, weights)) * Fraction(2) ** shift > 2 ** (bits - 1) - 1:
        shift -= 1
    return shift


def round_together(weights, shift):
    scaled = [weight * Fraction(2) ** shift for weight in weights]
    integers = [math.floor(weight) for weight in scaled]
    for i in sorted(range(len(scaled)), key=lambda i: -(scaled[i] % 1))[: -sum(integers)]:
        integers[i] += 1
    return integers


subset_of = functools.lru_cache(maxsize=128)(Subset)  # A tower's second run needs them again.


def expected(options):
    """The options have to have their defaults. Raises BadShift if their --shift is refused."""
    at, order, degree = options.at, options.derivative, options.degree
    bound, max_bias, noise = options.bound, options.max_bias, options.noise
    weight_bits, sample_bits = options.weight_bits, options.sample_bits

    def squared_error(subset):
        return 0 if noise is None else subset.bias(bound, degree + 1) ** 2 + noise**2 * subset.gain

    def real_errors(subset):
        figures = {}
        if bound is not None:
            figures["Worst bias"] = rough(subset.bias(bound, degree + 1), ROUND_CEILING)
        if noise is not None:
            figures["Total error"] = rough_root(squared_error(subset))
        return figures

    def cells(s):
        listed = " ".join(map(exactly, s.positions))
        return [rough(s.gain), str(s.degree), s.leading, *real_errors(s).values(), listed]

    working = options.working
    sizes = range(max(order + 1, degree), min(options.max_sensors, len(working)) + 1)
    tested = [subset_of(xs, at, order) for n in sizes for xs in itertools.combinations(working, n)]
    accurate = [s for s in tested if s.degree >= degree]
    if options.max_error is not None:
        accurate = [s for s in accurate if abs(s.error(s.weights, degree + 1)) <= options.max_error]
    offer = None
    if max_bias is not None and accurate:
        offer = rough(min(s.bias(bound, degree + 1) for s in accurate), ROUND_CEILING)
        accurate = [s for s in accurate if s.bias(bound, degree + 1) <= max_bias]
    if not accurate:
        return Expected([], offer=offer)

    ranked = sorted(accurate, key=lambda s: (squared_error(s), s.gain))  # Ties stay in order.
    best = ranked[0]
    shift = own_shift(best.weights, weight_bits) if options.shift is None else options.shift
    integers = round_together(best.weights, shift)
    if not all(-(2 ** (weight_bits - 1)) <= n < 2 ** (weight_bits - 1) for n in integers):
        raise BadShift(f"makes an integer too large for --weight-bits {weight_bits}")
    if not any(integers):
        raise BadShift("rounds every weight to zero")

    rounded = [n / Fraction(2) ** shift for n in integers]
    degrees = range(best.degree + 2)
    errors = [(best.error(rounded, k) - best.error(best.weights, k), k) for k in degrees]
    rounding = " + ".join(f"{rough(e)} f^({k})" for e, k in errors if e).replace("+ -", "- ")
    reach = max(abs(x - at) for x in best.positions)
    is_coarse = any(abs(e) * reach ** (order - k) > Fraction(1, 100) for e, k in errors)
    width = (sum(n for n in integers if n > 0) * (2**sample_bits - 1)).bit_length() + 1
    widths = f"{weight_bits}-bit weights and {sample_bits}-bit samples"
    count = f"{len(tested)} subset{'s' * (len(tested) > 1)}"
    span = f"{sizes[0]} to {sizes[-1]}" if len(sizes) > 1 else sizes[0]
    header = ["noise gain", "degree", "leading error", *map(str.lower, real_errors(best))]
    winners = "The quietest" if noise is None else "The best"

    used = f"{len(integers)} of {len(options.positions)} sensors"
    lines = [[f"Derivative {order} at {exactly(at)}, from {used}"]]
    lines += [["position", "exact weight", "roughly", "integer"]]
    for x, weight, integer in zip(best.positions, best.weights, integers):
        lines += [[exactly(x), str(weight), rough(weight), str(integer)]]
    lines += [
        ["Exact to degree", str(best.degree)],
        ["Leading error", best.leading],
        ["Noise gain", rough(best.gain)],
        *map(list, real_errors(best).items()),
        ["Fixed point", f"sum(integer * sample) {'/' if shift >= 0 else '*'} 2^{abs(shift)}"],
        ["Rounding error", rounding or "none"],
        ["Accumulator", f"{width} bits, signed, for {widths}"],
        [f"Tested {count} of {span} sensors, and found {len(accurate)} accurate enough."],
        [f"{winners} of each size:"],
        ["sensors", *header, "positions"],
    ]
    for size in sizes:
        lines += [[str(size), *cells(s)] for s in ranked if len(s.positions) == size][:1]
    lines += [[f"{winners} if a chosen sensor fails (--failed gives its weights):"]]
    lines += [["failed", *header, "positions"]]
    for x in best.positions:
        rivals = [cells(s) for s in ranked if x not in s.positions]
        lines += [[exactly(x), *(rivals + [["-"] * len(header) + ["none accurate enough"]])[0]]]
    return Expected(lines, WARNING * is_coarse)
