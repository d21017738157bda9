# Notes

## Open questions
- Should inputs take larger exponents, for the sake of extreme offers? An offered `--max-bias` beyond about 1e132000 or 1e-132000 is written with more digits than Linux lets one argument have, and no accepted spelling is shorter. The program would accept it, but rule 16 then fails in the shell. It takes something like positions near 1e999 at `--degree 135`.

## Rules that always hold
1. The exact weights differentiate every polynomial up to the stated degree without error.
2. The integer weights total zero, so a tower at one temperature never shows a gradient.
3. Every subset of the working sensors that has one of the printed sizes is tested. Among those that are accurate enough, the one with the least noise gain is chosen, or with `--noise` the one with the least total error. Either way, the winner is the quietest of those with no more worst bias than its own.
4. A sensor that has failed is never used.
5. Each integer weight fits the logger's word, and is less than one step from its exact weight. They're never all zero.
6. An accumulator of the printed width never overflows, whatever the sensors read, and no narrower one would do.
7. A number is read as exactly the value that it spells, however it's written, and is never rounded to save time.
8. Without `--max-sensors`, no search of more than 100,000,000 subsets is started. No smaller one is refused for its length, and with `--max-sensors` none is.
9. On any profile within `--bound`, read without noise, the exact weights are never off by more than the printed worst bias.
10. Integers that are printed with `--shift N` are on the scale 2^N, and no other.
11. `--shift` never changes which sensors are chosen. Giving the shift that the program would have picked prints the same report as leaving it out.
12. A `--shift` whose rounded integers leave the signed word, or are all zero, is refused with exit code 1 and no report.
13. A report comes with the warning if and only if its integers are too coarse, by README.md's rule.
14. A search with no subset to test is refused without being started.
15. Raising `--max-sensors` is advised only if that would test more subsets.
16. An offered `--max-bias` can be given back just as it's written, and then leaves a subset.

## Other rules
- Accuracy is `--degree` with `--max-error` and `--max-bias`, judged on the exact weights alone. The integers' error is only printed, so narrow words or close sensors can take the logger past either limit, or past the total error, even without a warning.
- The warning judges only the chosen sensors. It's written even if the report was lost, since a part of that may have been read. If the warning itself is lost, the exit code stays the same.
- `--bound` is on the derivative of order `--degree` plus 1, even for a subset of higher degree. Alone, it changes no choice.
- The worst bias and the total error are rounded up to four digits when they're printed. Every comparison uses their exact values.
- A refusal for accuracy names `--max-bias` whenever it was given. It offers a larger one just if some tested subset failed only that limit: the least of their worst biases.
- Derivative 0 is refused.
- An exponent is judged by its value, so it may have any number of leading zeros, and `0e1000` is refused.
- A tie in total error goes to less noise gain. A tie in noise gain goes to fewer sensors, and then to those that were listed first.
- Sensors are printed in the order given. Two at the same position are refused, and so is a `--failed` position that has no sensor.
- `--at` may be outside the sensors.
- The defaults for `--at` and `--max-sensors` count failed sensors too, so `--failed` gives the very subset that was offered for that failure.
- The default `--max-sensors` is the largest that keeps the tested subsets within 2^20, but is never below the degree plus 1. `--max-error` doesn't raise it.
- A bad argument is refused before a bad layout, and both before a search's length. That includes a negative `--bound`, `--max-bias` or `--noise`, and either of the last two without `--bound`.
- The scale is a power of two. Without `--shift`, it's the largest at which no exact weight exceeds 2^(bits - 1) - 1 in size, so large weights are scaled down. That may be beyond the range of `--shift`.
- A `--shift` is judged by the chosen sensors' integers, after rounding. The word holds -2^(bits - 1) to 2^(bits - 1) - 1, so a shift above the program's own may still be accepted. Its refusal comes last, after the search, and names the scale that the program would have picked.
- The tables of alternatives ignore `--shift`, so a fallback that they offer may be refused at that shift.
- Weights are rounded down, and then those with the largest remainders are rounded up until the total is zero, the first listed on a tie. So equal exact weights may get integers that differ by 1.
- The accumulator's width covers the sum of products. A scale that multiplies that sum afterward needs more bits.
