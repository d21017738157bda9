# weights

Sensors on a tower sit at uneven heights, and you want the temperature gradient between them. This command chooses which sensors to use, derives their exact weights for a slope or a higher derivative, and converts those to small integers for a fixed-point logger.

## Getting a logger's integers
Build the command with `stet build -o tmp/weights`. Then give it the sensors' positions and three numbers:
- `--at` is where you want the slope.
- `--bound` says how sharply the profile can bend. For a slope, it's the largest size of the profile's third derivative.
- `--noise` is the standard deviation of one reading.

This tower has seven sensors that are good to 0.05 degrees, and the slope is wanted at 30 m:

    $ tmp/weights 0.5 2.3 7.85 16.2 24.75 33.1 41.6 --at 30 --bound 0.008 --noise 0.05
    Derivative 1 at 30, from 3 of 7 sensors

    position  exact weight  roughly  integer
       24.75   -5880/56279  -0.1045   -27389
        33.1      254/2839  0.08947    23454
        41.6       86/5729  0.01501     3935

    Exact to degree  2
    Leading error    6.869 f^(3)
    Noise gain       0.01915
    Worst bias       0.05496
    Total error      0.05539
    Fixed point      sum(integer * sample) / 2^18
    Rounding error   6.294e-6 f^(1) - 4.344e-5 f^(2) - 9.358e-5 f^(3)
    Accumulator      32 bits, signed, for 16-bit weights and 16-bit samples

    Tested 120 subsets of 2 to 7 sensors, and found 99 accurate enough.
    The best of each size:
    sensors  noise gain  degree  leading error  worst bias  total error  positions
    3        0.01915     2       6.869 f^(3)    0.05496     0.05539      24.75 33.1 41.6
    4        0.03472     3       15.83 f^(4)    0.07871     0.07925      16.2 24.75 33.1 41.6
    5        0.04119     4       71.7 f^(5)     0.125       0.1254       0.5 16.2 24.75 33.1 41.6
    6        0.05025     5       157.9 f^(6)    0.3587      0.3589       0.5 7.85 16.2 24.75 33.1 41.6
    7        0.05854     6       287.3 f^(7)    2.083       2.083        0.5 2.3 7.85 16.2 24.75 33.1 41.6

    The best if a chosen sensor fails (--failed gives its weights):
    failed  noise gain  degree  leading error  worst bias  total error  positions
    24.75   0.003863    2       27.82 f^(3)    0.2238      0.2238       16.2 33.1 41.6
    33.1    0.003069    2       24.76 f^(3)    0.1981      0.1981       16.2 24.75 41.6
    41.6    0.04091     2       -2.232 f^(3)   0.08642     0.08701      16.2 24.75 33.1

The logger multiplies the samples from 24.75, 33.1 and 41.6 m by their integers, adds them up in 32 bits, and divides by 2^18. That gives the slope, in the samples' unit per unit of position. The last table says which sensors to use if one of those fails, and running again with `--failed 24.75` gives their integers.

The other rows say how good the estimate is. In them, f^(k) is the profile's derivative of order k.
- The *leading error* is the first term of the exact weights' error.
- The *noise gain* is the sum of the squares of the exact weights. One reading's variance times that gain is the estimate's variance.
- The *worst bias* limits how far the exact weights can be off without noise. It's `M * sum(|weight| * |position - at|^p) / p!`, where M is `--bound` and p is `--degree` plus 1, even for a subset of higher degree.
- The *total error* is `sqrt(worst bias^2 + S^2 * noise gain)`, where S is `--noise`. It bounds the root-mean-square error if the readings' noise is independent, so it's the figure to quote. It and the worst bias are rounded up to four digits.
- The *rounding error* is what the integers add, up to the leading error's derivative. Every other figure and limit is about the exact weights alone, so always read this row too.

### Picking the bound
The bound has to hold for derivative p over the span of the sensors and `--at`, so pick it again if the degree changes. Err on the high side, since the figures don't hold if it's too small. For a step A tanh((z - c) / L), the third derivative peaks at 2A / L^3, and the example rounds that up for A = 2 and L = 8. For a wave of amplitude A and wavelength W, the bound is A (2 pi / W)^p. From a finer survey with spacing h, you can estimate it as the largest p-th difference divided by h^p.

## Options
| Option | Meaning | Default |
|-|-|-|
| `--at POSITION` | Where to estimate | Midway between the outermost sensors |
| `-d N`, `--derivative N` | Which derivative, from 1 up | 1 |
| `--degree N` | A subset has to be exact for polynomials up to this degree | The derivative plus 1 |
| `--max-error NUMBER` | A limit on the size of its error's coefficient for the next degree | No limit |
| `--bound NUMBER` | A bound on the size of the profile's derivative of that next degree | None |
| `--max-bias NUMBER` | A limit on a subset's worst bias, which needs `--bound` | No limit |
| `--noise NUMBER` | The standard deviation of one reading, which needs `--bound` | None |
| `--max-sensors N` | The largest subset to test | All, for up to 20 sensors |
| `--failed POSITION` | A sensor to leave out | None |
| `--weight-bits N` | The width of the signed integer weights, from 3 to 64 | 16 |
| `--sample-bits N` | The width of a reading, signed or unsigned, from 1 to 64 | 16 |
| `--shift N` | The scale 2^N of the integers, with N from -255 to 255 | The largest at which they fit |

Positions may come in any order. A position or a NUMBER is a decimal or a ratio such as 10/3, and a NUMBER may be zero but not negative. A decimal may end in an exponent from -999 to 999, as in 2.5e-1 or 1E3, but a ratio or an N can't.

`--failed` takes one position, so repeat it for each sensor that has failed. A second number after it is read as one more sensor.

### Which sensors are chosen
A subset is accurate enough if it's exact up to `--degree`, and within `--max-error` and `--max-bias`. Of those, the one with the least noise gain wins, or with `--noise` the one with the least total error. Alone, `--bound` only prints the worst bias. A tie in total error goes to less noise gain, and a tie in noise gain goes to fewer sensors, and then to those listed first.

A tighter `--max-error` can give a worse estimate, since any subset of higher degree passes it. On the tower at 30 m with just `--bound 0.008`, `--max-error 7` gives a worst bias of 1.608, against 0.1981 without it. To limit the real error, use `--max-bias` instead. If you do copy a leading error to `--max-error`, allow a little more, as it's rounded to the nearest four digits.

If no subset is accurate enough, but some failed only `--max-bias`, the refusal offers the least of their worst biases as a new limit. You can give that back just as it's written, because an exponent that would pass -999 or 999 is held there, as in `0.1667e-999`. An offer beyond about 1e132000 or 1e-132000 is too long for a command line, though. The refusal also says if larger subsets weren't tested, unless `--degree` is above the number of working sensors.

### The scale and the warning
The scale changes from run to run. If your logger has one shift for all of its channels, give the least of them as `--shift`. A shift that would take an integer outside the signed word, or round them all to zero, is refused, and the refusal names the scale that the program would have picked. The tables of alternatives ignore `--shift`, so try each fallback with `--failed` before you settle on one.

A small shift, a narrow word or close sensors can leave the integers far from their weights. Let d be the derivative, and R the greatest distance from `--at` to a chosen sensor. The integers are *too coarse* if any term c f^(k) of the rounding error, taken exactly, has |c| * R^(d - k) above 1/100. The report and the exit code are then as usual, but a warning follows on standard error, so try a larger `--shift` or more `--weight-bits`. Even without a warning, the integers can take the logger past a limit or the total error.

### How long it takes
The million subsets of 20 sensors take about a second on four cores, or up to twice that with `--noise`. With more sensors, the default tests as many of the smaller sizes as a million subsets allow, but it always goes up to one more sensor than `--degree`. If that makes more than 100,000,000 subsets, which would take about two minutes, it refuses to start, and gives their count and the `--max-sensors` that would let it. A high degree is slow too, and `$(seq 200) --degree 199` takes about a minute.

No number is rounded to save time, so give only the digits that you measured. These times are for 20 sensors with `--noise`, and more places cost more still:

| Long numbers | Time, against short ones |
|-|-|
| A failed sensor at -2.220446049250313e-16 | The same, unless it's outermost and so makes the default `--at` long |
| That number as `--at` | 3 to 5 times as long |
| That number as one working position | Up to about 7 times |
| Every position, with 16 decimal places | About 7 times |
| Every position, with 31 decimal places | About 25 times, or half a minute |

### Exit codes
- It exits with 1 if no tested subset is accurate enough, if there are no more working sensors than `--derivative`, or if the integers for `--shift` can't be used.
- It exits with 2 for an invalid argument, two sensors at one position, a `--failed` position with no sensor, or a default search that's too long.
- It exits with 3 if the report or the help couldn't be written.

## What's proved
The proofs start from the parsed options, and end at the numbers that are handed to the report. They cover the runs that finish without a panic, and say nothing of how long a run takes.

- **The exact weights** differentiate every polynomial with rational coefficients up to the stated degree without error. For n sensors, that degree is n if they're exact that far, and otherwise n - 1.
- **The figures** in the report and its tables are those defined above, before they're rounded, and rounding up never understates one. Without noise, the exact weights are never off by more than the worst bias on a profile within the bound. That proof assumes Taylor's theorem.
- **The search** uses the options that were given, whatever `--shift` is. It tests each subset of the working sensors that has one of the printed sizes exactly once, and its two counts are right. No failed sensor is in any table.
- **The choice** follows the rules above, for the winner and for each row of alternatives. An accurate subset with less noise gain than the winner always has more worst bias. A subset that's too large to be tested may be better.
- **A refusal** for the layout, the search's length or accuracy comes just when the rules above say so, with the right count of subsets or the right offer. A search with nothing to test is never started, and raising `--max-sensors` is advised only if that would test more.
- **The integers** total zero, fit the signed word and are never all zero. Each is less than one step, or 1 / 2^shift, from its exact weight. The scale is the one that was given, or else the largest at which the exact weights fit, and some integer is then at least 2^(bits - 2) - 1 in size.
- **A shift** is refused by the function that makes the integers just when one is outside the word or all are zero. So it's accepted if the largest exact weight is from 1 to 2^(bits - 1) - 1 steps in size. Giving the program's own shift makes the same integers.
- **The warning** is written if and only if there's a report and its integers are too coarse.
- **The accumulator** holds every running total for any samples that fit `--sample-bits`, be they all signed or all unsigned, and a narrower one wouldn't. It leaves no room for a scale such as `* 2^14` that multiplies the total afterward.
- **A number** is read as exactly what it spells, and any other text is refused. Each row of weights spells its position, exact weight and integer. An offered `--max-bias` is read back as no less than the bias that it stands for.

Every run also checks that each working position lands exactly on the program's grid, and that taking a common factor out of a fraction leaves no remainder. Otherwise it panics, and prints no weights.

## What's only tested
- The program finishes without a panic.
- No n sensors are exact beyond degree n. The search relies on that to skip the smaller sizes, and so does a stated degree of n.
- The default `--max-sensors` is as described, and `--failed` gives the very subset that was offered.
- The command refuses no other shift, and a second run with an offered `--max-bias` prints a report.
- The right weights are rounded up, fractions are in lowest terms, and each figure is rounded to the right four digits.
- The command line is split into the right options, and the messages, the exit codes and the rest of the report are right, with each number in its place.

The tests in src/command/ run the whole command, with a file for each subject, and src/search.tests compares the search with a slow model. The scripts in test/ compare the built program with a second model on 2,500 towers, and try real profiles, large towers, lost output and speed. To check everything, run `stet prove --thorough` and then `stet test --thorough --scripts`.

## The code
Start at src/main.stet, and follow these modules in src/:
1. `options` is the command line. `plan` turns it into a search or a `refusal`, with the help of `layout` and `sizes`, and `solve` takes that search to an answer.
2. `search` walks the subsets, `accuracy` and `bound` judge them, and `standings` and `contest` keep the winners, which `best` defines.
3. `formula` gets a subset's weights from the recurrence in `fornberg`. That works on the whole numbers of `grid`, which `lattice` and `gaps` keep short.
4. `answer` gathers the numbers, with the integers from `fixed_point` and the verdict of `coarse`. `report` lays them out, and `output` writes them.
5. `fraction` does the exact arithmetic, `notation` reads and writes it, and `figure` rounds it to four digits.

To review the claims, start with those on `Answer`, `plan`, `solve` and `main`. Their terms are in `best`, `stencil`, `ratio` and `numeral`, and the lemmas are in src/proofs/. NOTES.md lists the rules that must always hold, and the finer ones that this page leaves out.
