# Reviews

## 2027-01-09, at 093901b
One bug was found, and no wrong number. Times are on four cores. TOWER stands for README.md's `0.5 2.3 7.85 16.2 24.75 33.1 41.6`.

### Bug: it takes minutes to refuse a `--max-sensors` that leaves nothing to test

    tmp/weights $(seq 60) --degree 10 --max-sensors 7

A user can get here from README.md. Its `$(seq 60) --degree 10` is refused as too long, with "give --max-sensors 11 to go ahead", and a smaller limit is the natural way to shorten it.

**The right answer** is the refusal "no subset of up to 7 sensors is exact to --degree 10", with exit code 1, at once. Degree 10 needs at least 10 sensors, and README.md says that the search skips smaller sizes, so there isn't one subset to test. With `--max-sensors 2`, that refusal does come at once.

**The program** printed nothing for 128 s, and then gave that refusal. With `--max-sensors 5` it took 2 s, with 6 it took 13 s, and with 8 it was still running when it was stopped at 280 s. `$(seq 40) --degree 10 --max-sensors 8` took 31 s.

### For the owner to decide
README.md or NOTES.md names each of these gaps, so they aren't counted as bugs.

1. **The integers can be far worse than the printed errors, with exit code 0.** The only sign is the `Rounding error` row. Should such a run warn, or be refused?
   - `2 1 0 --shift 0` gives 1 and -1 for the weights 1/2 and -1/2, so the logger shows twice the true slope. In the order `0 1 2`, the same sensors are refused, as rounding to zero.
   - `TOWER --at 30 --bound 0.008 --noise 0.05 --shift 3` prints a total error of 0.05539, which README.md calls the figure to quote. Its rounding error includes -1.122 f^(2) and -3.234 f^(3).
   - It doesn't take `--shift`. `0.5 0.55 41.6 -d 2 --degree 2 --weight-bits 8` gives 125, -125 and 0, which measure a slope and next to no curvature.
2. **An offered fallback may not fit the logger's shift.** README.md settles on `--shift 16` for this tower, but `TOWER --at 2 --bound 0.008 --noise 0.05 --shift 16 --failed 7.85` is refused, since it needs 2^15. Should the table of fallbacks mark those that the shift rules out?
3. **The limit of 100,000,000 subsets doesn't limit the time at a high degree.** README.md gives two minutes for a search just within it, and `$(seq 29) --degree 11` took 92 s. But `$(seq 36) --degree 28`, with 39 million subsets, was stopped at 290 s, and `$(seq 200) --degree 199` took 103 s for just 201 subsets. A real tower is unlikely to need such degrees.

### What else was tried
- About 2,500 random towers, against a new model in Python's fractions that also tests the skipped sizes. They had 17-digit decimals, ratios, values beside 2^32, 2^64 and 2^128, exponents of 300 either way, and near ties in rounding. The choice, weights, errors and accumulator agreed, and the integers kept their rules. Giving back the program's own shift, an offered `--max-bias` or an offered fallback did as promised.
- About 50 odd command lines: negative and malformed numbers, repeated options, the largest integers, and every sensor failed. None panicked or was misread.
- The most sensors that a default search allows, roughly: `$(seq 14000) --degree 1` took 74 s and 1.4 GB.
