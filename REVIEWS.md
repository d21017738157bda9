# Reviews

## 2027-01-09, at 093901b
One bug was found, and no wrong number. Times are on four cores. TOWER stands for README.md's `0.5 2.3 7.85 16.2 24.75 33.1 41.6`.

### Bug: it takes minutes to refuse a `--max-sensors` that leaves nothing to test

    tmp/weights $(seq 60) --degree 10 --max-sensors 7

A user can get here from README.md. Its `$(seq 60) --degree 10` is refused as too long, with "give --max-sensors 11 to go ahead", and a smaller limit is the natural way to shorten it.

**The right answer** is the refusal "no subset of up to 7 sensors is exact to --degree 10", with exit code 1, at once. Degree 10 needs at least 10 sensors, and README.md says that the search skips smaller sizes, so there isn't one subset to test. With `--max-sensors 2`, that refusal does come at once.

**The program** printed nothing for 128 s, and then gave that refusal. With `--max-sensors 5` it took 2 s, with 6 it took 13 s, and with 8 it was still running when it was stopped at 280 s. `$(seq 40) --degree 10 --max-sensors 8` took 31 s.

### For the owner to decide
README.md or NOTES.md names each of these gaps, so they aren't counted as bugs.

1. **The integers can be far worse than the printed errors, with exit code 0.** The only sign is the `Rounding error` row. Should such a run warn, or be refused?
   - `2 1 0 --shift 0` gives 1 and -1 for the weights 1/2 and -1/2, so the logger shows twice the true slope. In the order `0 1 2`, the same sensors are refused, as rounding to zero.
   - `TOWER --at 30 --bound 0.008 --noise 0.05 --shift 3` prints a total error of 0.05539, which README.md calls the figure to quote. Its rounding error includes -1.122 f^(2) and -3.234 f^(3).
   - It doesn't take `--shift`. `0.5 0.55 41.6 -d 2 --degree 2 --weight-bits 8` gives 125, -125 and 0, which measure a slope and next to no curvature.
2. **An offered fallback may not fit the logger's shift.** README.md settles on `--shift 16` for this tower, but `TOWER --at 2 --bound 0.008 --noise 0.05 --shift 16 --failed 7.85` is refused, since it needs 2^15. Should the table of fallbacks mark those that the shift rules out?
3. **The limit of 100,000,000 subsets doesn't limit the time at a high degree.** README.md gives two minutes for a search just within it, and `$(seq 29) --degree 11` took 92 s. But `$(seq 36) --degree 28`, with 39 million subsets, was stopped at 290 s, and `$(seq 200) --degree 199` took 103 s for just 201 subsets. A real tower is unlikely to need such degrees.

### What else was tried
- About 2,500 random towers, against a new model in Python's fractions that also tests the skipped sizes. They had 17-digit decimals, ratios, values beside 2^32, 2^64 and 2^128, exponents of 300 either way, and near ties in rounding. The choice, weights, errors and accumulator agreed, and the integers kept their rules. Giving back the program's own shift, an offered `--max-bias` or an offered fallback did as promised.
- About 50 odd command lines: negative and malformed numbers, repeated options, the largest integers, and every sensor failed. None panicked or was misread.
- The most sensors that a default search allows, roughly: `$(seq 14000) --degree 1` took 74 s and 1.4 GB.

## 2027-01-09, at e57b067
A second look at the same code, where the review above didn't go. It found one more bug, and no wrong number or panic. The bug above is still there. Times are on four cores, and TOWER is as above.

### Bug: one long number turns a two-second search into more than a minute

    tmp/weights $(seq -1 0.1 0.9) --bound 0.008 --noise 0.05 --at -2.220446049250313e-16

That `--at` is what a script prints for zero when it steps from -1 in floating point, as `-1 + 10 * (-0.9 + 1)` does in Python. Anyone who computes positions or heights in a script can have such numbers.

**The right answer** is the report within seconds. README.md says that the million subsets of 20 sensors "take about a second on four cores, or twice that with `--noise`", and says nothing of digits. With `--at 0`, the same sensors and integers come in 1.8 s.

**The program** printed nothing for 68 s, and then gave the report. Other cases, each with the same `--bound` and `--noise`:

| Input | Time | With short numbers |
|-|-|-|
| The 20 positions from Python's `print(*[-1 + i * (-0.9 + 1) for i in range(20)])` | 82 to 88 s, or 30 s with no options | 1.9 s, or 1.1 s |
| `$(seq 0.5 2 38.5) --at 30.000000000000004` | 16 s | 1.8 s |
| `$(seq -1 0.1 -0.1) $(seq 0.1 0.1 0.9) X --failed X`, where X is -2.220446049250313e-16 | 25 s | 0.9 s without X |

In the last, X is in no tested subset, and the two reports differ only in the heading's count of sensors.

### For the owner to decide
1. **A tighter `--max-error` can give a worse estimate, with exit code 0.** README.md says that a subset of higher degree passes any limit, so the quietest of those wins. `TOWER --at 30 --max-error 0`, or 7, picks 0.5, 7.85, 16.2 and 41.6, and skips the two nearest sensors. On README.md's profile that's off by 0.089, against 0.087 with no limit. Yet 24.75, 33.1 and 41.6 are within 7, and off by 0.026. With `--bound 0.008`, the worst bias goes from 0.1981 to 1.608. Should README.md warn of this, and point to `--max-bias`?
2. **A second number after `--failed` is read as one more sensor.** If it's on the tower, the run is refused as "two sensors are at" it. If it's mistyped, nothing is refused: `TOWER --at 20 --failed 0.5 33.2` gives a weight to 33.2, where the tower has no sensor. The command line is valid, and "3 of 8 sensors" is the only other sign. Should positions after an option be refused?
3. **The advice to raise `--max-sensors` is given even when no size could help.** `TOWER --degree 8 --max-sensors 4` gives it, but seven sensors never reach degree 8.
4. **One repeat in a very long list is slow to refuse.** `$(seq 50000) 50000` took 24 s, while `$(seq 50000)` is refused for its length in 0.1 s. At 14,000 sensors it took 2 s, so a real tower won't notice.

### What else was tried
- 150 random towers of 5 to 70 sensors, with many ties and up to a third failed, of which 101 had an answer. Their weights were exact and their accumulators right. Mirroring and moving the tower gave the same choice, shuffling it gave the same counts and least errors, and on those of up to 13 sensors, one core printed the same report as four. A fallback from each, taken up with `--failed`, did as its row said, including 14 rows of "none accurate enough".
- All seven transcripts in README.md match the program. Its 843 sensors took 92 s.
- SIGINT, SIGTERM, SIGHUP and SIGQUIT end a search at once, with no partial report. A report of 122 KB came whole through a slow, nonblocking pipe, and a file that was cut short by a size limit gave exit code 3.
- Text pasted from elsewhere: decimal commas, CRLF, a byte order mark, a Unicode minus, wide digits, invalid UTF-8 and empty arguments were all refused. `-0`, `-.5`, `-1.` and `1e+1` were read rightly.
- `$(seq 101) -d 100` took 2 s. `$(seq 50000) --degree 1 --max-sensors 2` used 4.8 GB, and hadn't panicked when it was stopped at 25 s.
