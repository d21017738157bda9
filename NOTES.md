# Notes

## Rules that always hold
1. The exact weights differentiate every polynomial up to the stated degree without error.
2. On any profile within `--bound`, read without noise, the exact weights are never off by more than the printed worst bias.
3. Every subset of the working sensors that has one of the printed sizes is tested, and a sensor that has failed is never used.
4. Among the tested subsets that are accurate enough, the one with the least noise gain is chosen, or with `--noise` the one with the least total error. Either way, the winner is the quietest of those with no more worst bias than its own.
5. The integer weights total zero, so a tower at one temperature never shows a gradient. Each fits the logger's word, and is less than one step from its exact weight. They're never all zero.
6. An accumulator of the printed width never overflows, whatever the sensors read, and no narrower one would do.
7. A report comes with the warning if and only if its integers are too coarse, by README.md's rule.
8. `--shift N` puts the integers on the scale 2^N, and never changes which sensors are chosen. Giving the shift that the program would have picked prints the same report as leaving it out.
9. A `--shift` is judged by the chosen sensors' integers, after rounding. It's refused, with exit code 1 and no report, if they're all zero or one is outside -2^(bits - 1) to 2^(bits - 1) - 1. So a shift above the program's own may still be accepted.
10. A number is read as exactly the value that it spells, however it's written, and is never rounded to save time.
11. No search is started if it has no subset to test, or if it has more than 100,000,000 and `--max-sensors` wasn't given. No other is refused for its length.
12. Raising `--max-sensors` is advised only if that would test more subsets.
13. An offered `--max-bias` is accepted just as it's written, and then leaves a subset.

## Other rules
- An exponent is judged by its value, so it may have any number of leading zeros, and `0e1000` is refused.
- `--at` may be outside the sensors.
- The defaults for `--at` and `--max-sensors` count failed sensors too, so `--failed` gives the very subset that was offered for that failure.
- The default `--max-sensors` is the largest that keeps the tested subsets within 2^20, but is never below the degree plus 1.
- Every comparison of worst biases or total errors uses their exact values, and not the printed ones.
- Sensors are printed in the order given.
- Without `--shift`, the scale is the largest power of two at which no exact weight exceeds 2^(bits - 1) - 1 in size, so large weights are scaled down. That may be beyond the range of `--shift`.
- Weights are rounded down, and then those with the largest remainders are rounded up until the total is zero, the first listed on a tie. So equal exact weights may get integers that differ by 1.
- A bad argument is refused before a bad layout, and both before a search's length. A `--shift` whose integers can't be used is refused last, after the search.
- A refusal for accuracy names `--max-bias` whenever it was given.
- The warning is written even if the report was lost, since a part of that may have been read. If the warning itself is lost, the exit code stays the same.
