# weights

Derives exact weights that estimate a slope, or a higher derivative, from unevenly spaced sensors. It picks the subset of sensors with the least noise gain among those that are accurate enough, or with the least total error if you say how the profile bends and how noisy the sensors are, and converts its weights to small integers for a fixed-point logger.

    stet build -o tmp/weights

For the gradient at 20 m on a tower with seven sensors:

    $ tmp/weights 0.5 2.3 7.85 16.2 24.75 33.1 41.6 --at 20 --max-error 30 --sample-bits 12
    Derivative 1 at 20, from 3 of 7 sensors

    position  exact weight    roughly  integer
         2.3     -95/17094  -0.005558    -2914
        7.85    -368/11211   -0.03282   -17210
        33.1     597/15554    0.03838    20124

    Exact to degree  2
    Leading error    29.33 f^(3)
    Noise gain       0.002582
    Fixed point      sum(integer * sample) / 2^19
    Rounding error   2.995e-5 f^(1) - 2.923e-5 f^(2) + 0.001041 f^(3)
    Accumulator      28 bits, signed, for 16-bit weights and 12-bit samples

    Tested 120 subsets of 2 to 7 sensors, and found 79 accurate enough.
    The quietest of each size:
    sensors  noise gain  degree  leading error  positions
    3        0.002582    2       29.33 f^(3)    2.3 7.85 33.1
    4        0.008452    3       -30.6 f^(4)    0.5 7.85 33.1 41.6
    5        0.008086    4       -529.6 f^(5)   0.5 7.85 24.75 33.1 41.6
    6        0.03118     5       -229.1 f^(6)   0.5 2.3 7.85 16.2 24.75 33.1
    7        0.03352     6       510.3 f^(7)    0.5 2.3 7.85 16.2 24.75 33.1 41.6

    The quietest if a chosen sensor fails (--failed gives its weights):
    failed  noise gain  degree  leading error  positions
    2.3     0.002683    2       29.62 f^(3)    0.5 7.85 33.1
    7.85    0.01186     3       -156.2 f^(4)   2.3 16.2 33.1 41.6
    33.1    0.0147      3       124.8 f^(4)    0.5 7.85 24.75 41.6

Here f^(3) is the third derivative of the measured profile, so the exact weights are off by about 29.33 times that, and using the integers adds the rounding error. Both leave out the terms for higher derivatives. The noise gain is the sum of the squares of the exact weights: multiply one sensor's variance by it to get the estimate's. The estimate is in the samples' unit per unit of position.

## Choosing by the real error
The quietest subset is usually the widest, and misses a profile that bends. Take the same tower at 30 m, with the profile 24 + 2 tanh((z - 28) / 8), whose slope there is 0.235. The quietest sensors are at 16.2, 24.75 and 41.6 m, and are off by 0.087.

`--bound M` says that the profile's derivative of order p is at most M in size, over the span of the sensors and `--at`. Here p is `--degree` plus 1, even for a subset that's exact to a higher degree, so it's 3 for a slope by default. Without noise, a subset's exact weights are then never off by more than its *worst bias*:

    M * sum(|exact weight| * |position - at|^p) / p!

Alone, `--bound` only prints that. This profile's third derivative is within 0.008, which gives the quietest sensors a worst bias of 0.1981. `--max-bias` limits it, and `--noise S` gives the standard deviation of one reading, so that the least *total error* wins:

    sqrt(worst bias^2 + S^2 * noise gain)

For sensors that are good to 0.05 degrees:

    $ tmp/weights 0.5 2.3 7.85 16.2 24.75 33.1 41.6 --at 30 --bound 0.008 --noise 0.05
    Derivative 1 at 30, from 3 of 7 sensors

    position  exact weight  roughly  integer
       24.75   -5880/56279  -0.1045   -27389
        33.1      254/2839  0.08947    23454
        41.6       86/5729  0.01501     3935

    Exact to degree  2
    Leading error    6.869 f^(3)
    Noise gain       0.01915
    Worst bias       0.05496
    Total error      0.05539
    Fixed point      sum(integer * sample) / 2^18
    Rounding error   6.294e-6 f^(1) - 4.344e-5 f^(2) - 9.358e-5 f^(3)
    Accumulator      32 bits, signed, for 16-bit weights and 16-bit samples

    Tested 120 subsets of 2 to 7 sensors, and found 99 accurate enough.
    The best of each size:
    sensors  noise gain  degree  leading error  worst bias  total error  positions
    3        0.01915     2       6.869 f^(3)    0.05496     0.05539      24.75 33.1 41.6
    4        0.03472     3       15.83 f^(4)    0.07871     0.07925      16.2 24.75 33.1 41.6
    5        0.04119     4       71.7 f^(5)     0.125       0.1254       0.5 16.2 24.75 33.1 41.6
    6        0.05025     5       157.9 f^(6)    0.3587      0.3589       0.5 7.85 16.2 24.75 33.1 41.6
    7        0.05854     6       287.3 f^(7)    2.083       2.083        0.5 2.3 7.85 16.2 24.75 33.1 41.6

    The best if a chosen sensor fails (--failed gives its weights):
    failed  noise gain  degree  leading error  worst bias  total error  positions
    24.75   0.003863    2       27.82 f^(3)    0.2238      0.2238       16.2 33.1 41.6
    33.1    0.003069    2       24.76 f^(3)    0.1981      0.1981       16.2 24.75 41.6
    41.6    0.04091     2       -2.232 f^(3)   0.08642     0.08701      16.2 24.75 33.1

These sensors are off by 0.026 on that profile, and by at most 0.05496 on any within the bound. With independent noise on each reading, the root-mean-square error is at most 0.05539, which is the figure to quote. Both figures are rounded up, and are for the exact weights, so the integers add their rounding error.

If `--max-bias` leaves no subset, the refusal offers the least limit that would leave one, if any would:

    $ tmp/weights 0.5 2.3 7.85 16.2 24.75 33.1 41.6 --at 30 --bound 0.008 --max-bias 0.05
    weights: no tested subset is exact to --degree 2 and within --max-bias; try --max-bias 0.05496

An offer can be given back just as it's written. Its exponent is held at -999 or 999 if it would pass them, as in `0.1667e-999`. An offer beyond about 1e132000 or 1e-132000 is too long for a command line.

### How to pick M
M is in the samples' unit per unit of position to the power p, so pick it again if you change `--degree` or its default.
- If you have a model of the profile, take the largest size of its derivative p. For a step A tanh((z - c) / L), the third derivative peaks at 2A / L^3. Above, that's 2 * 2 / 8^3 = 0.0078, rounded up to 0.008.
- For a wave of amplitude A and wavelength W, it's A (2 pi / W)^p.
- From a finer survey with spacing h, take the largest p-th difference of the readings, divided by h^p. Noise inflates that, and a bend between the readings escapes it.

Use the sharpest bend that you expect anywhere on the tower, and err on the high side. Too large an M only costs some noise and a cautious figure, but with too small a one the figures don't hold.

## One scale for every channel
By default the scale is the largest power of two at which the weights fit, so it changes from run to run. With the bound and the noise above, it's 2^16 at 2 m, 2^18 at 30 m, and 2^19 at 30 m once the sensor at 24.75 has failed. If your logger has one shift for all of its channels, give the least of them as `--shift`. These are the rows that it affects, at 30 m and for that fallback:

    $ tmp/weights 0.5 2.3 7.85 16.2 24.75 33.1 41.6 --at 30 --bound 0.008 --noise 0.05 --shift 16
    ...
    position  exact weight  roughly  integer
       24.75   -5880/56279  -0.1045    -6847
        33.1      254/2839  0.08947     5863
        41.6       86/5729  0.01501      984
    ...
    Fixed point      sum(integer * sample) / 2^16
    Rounding error   6.866e-6 f^(1) + 0.0002291 f^(2) + 0.0007689 f^(3)
    Accumulator      30 bits, signed, for 16-bit weights and 16-bit samples
    ...

    $ tmp/weights 0.5 2.3 7.85 16.2 24.75 33.1 41.6 --at 30 --bound 0.008 --noise 0.05 --shift 16 --failed 24.75
    ...
    position  exact weight   roughly  integer
        16.2    -735/21463  -0.03424    -2244
        33.1      -44/2873  -0.01532    -1004
        41.6      107/2159   0.04956     3248
    ...
    Fixed point      sum(integer * sample) / 2^16
    Rounding error   -6.714e-5 f^(1) + 0.0004202 f^(2) - 0.001742 f^(3)
    Accumulator      29 bits, signed, for 16-bit weights and 16-bit samples
    ...

The integers still total zero, and the same sensors are chosen. A smaller shift rounds more coarsely, so look at the rounding error. A shift is refused if it would take an integer outside the signed word, or round them all to zero:

    $ tmp/weights 0.5 2.3 7.85 16.2 24.75 33.1 41.6 --at 30 --bound 0.008 --noise 0.05 --shift 19
    weights: --shift 19 makes an integer too large for --weight-bits 16; without it, the scale is 2^18

Only the chosen sensors are judged, so try each fallback with `--failed` before you settle on a shift.

## When the integers are too coarse
A small `--shift`, a narrow word or close sensors can leave the integers far from their weights. Let d be the derivative, and R the greatest distance from `--at` to a chosen sensor. The integers are *too coarse* if any term c f^(k) of the `Rounding error` row has |c| * R^(d - k) above 1/100. That goes by the exact values, and not the four digits that are printed. The report and the exit code are then as usual, with or without `--shift`, and a warning follows on standard error. This logger would show twice the true slope:

    $ tmp/weights 2 1 0 --shift 0
    ...
    Rounding error   1 f^(1) + 0.1667 f^(3)
    ...
    weights: warning: the integers are too coarse; see Rounding error

Try a larger `--shift` or more `--weight-bits`. Integers without a warning still add some error, which the worst bias and the total error leave out, so read that row either way.

## Options
Positions are read exactly, as decimals or as ratios such as 10/3, and may come in any order. A decimal, there or in an option, may end in an exponent from -999 to 999, as in 2.5e-1 or 1E3. A ratio or an N can't have one. The report rounds the leading error to the nearest four digits, so allow a little more if you copy one to `--max-error`.

| Option | Meaning | Default |
|-|-|-|
| `--at POSITION` | Where to estimate | Midway between the outermost sensors |
| `-d N`, `--derivative N` | Which derivative, from 1 up | 1 |
| `--degree N` | A subset has to be exact for polynomials up to this degree | The derivative plus 1 |
| `--max-error NUMBER` | Its error's coefficient for the next degree can't be larger than this. That's zero for a subset of higher degree | No limit |
| `--bound NUMBER` | The profile's derivative of order `--degree` plus 1 is at most this in size | |
| `--max-bias NUMBER` | A subset's worst bias can't be larger than this. It needs `--bound` | No limit |
| `--noise NUMBER` | The standard deviation of one reading. The least total error then wins. It needs `--bound` | The least noise gain wins |
| `--max-sensors N` | The largest subset to test | All, for up to 20 sensors |
| `--failed POSITION` | Leave out this sensor. It may be repeated | |
| `--weight-bits N` | The width of the signed integer weights, from 3 to 64 | 16 |
| `--sample-bits N` | The width of a reading, signed or unsigned, from 1 to 64 | 16 |
| `--shift N` | Multiply the exact weights by 2^N before they're rounded, from -255 to 255 | The largest at which they fit |

A NUMBER may be zero, but not negative.

The million subsets of 20 sensors take about a second on four cores, or up to twice that with `--noise`. With more sensors, the default tests as many of the smaller sizes as a million subsets allow, and the output says which. It always goes up to one more sensor than `--degree`, though, which can take far longer. If that makes more than 100,000,000 subsets of the working sensors, it refuses to start:

    $ tmp/weights $(seq 60) --degree 10
    weights: this would test 418,094,152,866 subsets; give --max-sensors 11 to go ahead

A search just within that limit, such as that of 843 sensors, takes about two minutes. With `--max-sensors`, no search is refused for its length, and one that leaves no subset to test is refused at once.

Those times are for short numbers and low degrees. No number is ever rounded to save time, so **give only the digits that you measured**, and not all that a script prints from floating point. For 20 sensors with `--noise`:

| Long numbers | Time, against short ones |
|-|-|
| A failed sensor at -2.220446049250313e-16 | The same, unless it's outermost and so makes the default `--at` long |
| That number as `--at`, or as one working position | 3 to 5 times as long |
| Every position, with 16 decimal places | About 7 times |
| Every position, with 31 decimal places as that number has | About 25 times, or half a minute |

More places cost more still, and so does a high degree: `$(seq 200) --degree 199` takes about a minute for just 201 subsets.

It exits with 1 if no tested subset is accurate enough, and then says if there are larger ones that it didn't test, unless `--degree` is above the number of working sensors, which no size could reach. It also exits with 1 if the integers for `--shift` don't fit the word, or are all zero. It exits with 2 for an invalid argument or a default search that's too long, and with 3 if output was lost, be it the report or the help.

## What's proved
The proofs start from the options that were parsed, and end at the numbers that are handed to the report. They cover the runs that finish without a panic, and say nothing of how long a run takes.

Accuracy, noise gain, worst bias and total error are always those of the exact weights. The logger's integers add their rounding error, which can be far larger with a narrow word, close sensors or a small `--shift`.

**The exact weights**
- The reduced weights that are printed, at the positions that were given, differentiate every polynomial with rational coefficients up to the stated degree without error.
- The leading error and the noise gain are those of these weights, before they're rounded for printing. For n sensors, the stated degree is n if the weights are exact that far, and otherwise it's n - 1.

**The real error**
- The worst bias and the square of the total error are those of the formulas above, for the printed weights and for each subset in the tables.
- Without noise, the exact weights are never off by more than their worst bias, on any profile within `--bound`. One step of this is assumed, and not proved: Taylor's theorem, which says that such a profile stays within M |position - at|^p / p! of its Taylor polynomial of degree p - 1.
- Rounding up never writes a figure that's below the exact worst bias or total error.

**The choice**
- Every subset of the working sensors that has one of the printed sizes is tested exactly once, and no other is. The two printed counts are right.
- A tested subset is accepted if and only if it's exact up to `--degree` and within `--max-error` and `--max-bias`.
- The winner has the least noise gain of the accepted subsets, or with `--noise` the least total error. Each row in the tables of alternatives is likewise the best of its size, or the best without that sensor. Subsets are compared by the weights that Fornberg's recurrence gives them, and one that's too large to be tested may be better.
- A tie in total error goes to less noise gain. A tie in noise gain goes to fewer sensors, and then to those listed first.
- An accepted subset that has less noise gain than the winner always has more worst bias.
- It says that none is accurate enough only if no tested subset is. If some failed only `--max-bias`, it offers the least of their worst biases as a new limit, and otherwise it offers none.
- It advises raising `--max-sensors` only if that would test more subsets.
- The working sensors are just those whose position doesn't equal a `--failed` one. No failed position is in the chosen subset, or in either table of alternatives.
- The search uses the positions and options that were given, and the defaults for `--at` and `--degree`. It's the same search whatever `--shift` is.
- A layout is refused if and only if it has a repeated position, a `--failed` position with no sensor, or no more working sensors than `--derivative`.
- No search starts if it has no subset to test, and no other is refused for accuracy before it has run.
- Without `--max-sensors`, no search of more than 100,000,000 subsets starts. Only such a search is refused for its length, and only if its layout is valid. The refusal's count is exactly the number of subsets that would be tested with the `--max-sensors` that it offers.

**The integers**
- They total zero, so equal readings give zero. Each fits the signed word, and is less than one step (1 / 2^shift) from its exact weight. They're never all zero. The rounding error is just what they add to the exact weights' error, at each derivative up to the leading error's.
- Without `--shift`, the shift is the largest at which the exact weights fit, and some integer is at least 2^(bits - 2) - 1 in size.
- With `--shift N`, the scale is 2^N.
- A shift is refused if and only if an integer is outside the word, or all are zero. So it's accepted if the largest exact weight is from 1 to 2^(bits - 1) - 1 steps in size. Giving the program's own shift makes the same integers. This is proved of the function that makes the integers. That the command refuses no other shift is only tested.
- The warning is written if and only if there's a report, and its integers are too coarse by the rule above.
- An accumulator of the computed width holds every running total of integer * sample, for any samples that fit `--sample-bits`, be they all signed or all unsigned. Some would overflow one that's a bit narrower. The width leaves no room for a scale such as `* 2^14` that multiplies the total afterward.

**Text**
- A ratio, or a decimal with or without an exponent from -999 to 999, is read as exactly the number that it spells. Any other text is refused. Each row of the weights' table spells its position, exact weight and integer.
- An offered `--max-bias` is written as a number that's accepted, and is read as no less than the worst bias that it stands for.

## What's checked on every run
That each working position lands exactly on the grid, and that taking a common factor out of a fraction leaves no remainder. Otherwise the program panics, and prints no weights.

## What's only tested
- That the program finishes without a panic.
- That n sensors are never exact beyond degree n. The search relies on that to skip the sizes below the printed ones, and so does a stated degree of n.
- The default for `--max-sensors`, and that `--failed` gives the very subset that was offered.
- Which weights are rounded up, and that fractions are in lowest terms.
- That a figure is rounded up no further than it has to be, and that a second run with the offered `--max-bias` prints a report.
- Splitting the command line into options, the other figures that are rounded to four digits, the refusals' messages, the exit codes, and the rest of the report, which includes putting each number in its place.

src/search.tests compares the search with a slow model that uses Lagrange's polynomials. test/model.py compares the whole output on 2,500 small towers, 500 of them drawn with long numbers, with a model in Python's fractions, and again with a `--shift` for each that has an answer, test/profiles.py tries the printed weights on profiles within the bound and gives offers back, test/large.py checks towers of 20 to 60 sensors, test/long_numbers.py times searches that have one long number, test/lost_output.py checks the exit code when standard output can't be written, and test/scaling.py checks that a subset costs no more on towers of hundreds, and only a few times as much with `--noise`, and that a search of 50,000 sensors is refused at once if it's too long or has nothing to test.

## The code
src/grid.stet makes whole numbers of the positions, and src/lattice.stet keeps their gaps short. src/fornberg.stet is the recurrence, and src/formula.stet gets a subset's weights, error and noise gain from it. src/bound.stet adds the worst bias and the total error. src/search.stet walks the subsets, src/contest.stet keeps the winners, and src/fixed_point.stet makes the integers. src/answer.stet gathers the numbers that src/report.stet prints, and src/coarse.stet says whether they need a warning.

To review the claims, start with those on `Answer`, and on `solve` and `main` in src/main.stet. Their terms are defined in src/ratio.stet, src/stencil.stet and src/numeral.stet, which never run. The lemmas are in src/proofs/.
