// What the tests in command/ share. They run the real main on a simulated machine, and each file
// there has the tests of one subject.
import server/scenarios { CommandResult, run_command }

pub const seven_sensors = "0.5 2.3 7.85 16.2 24.75 33.1 41.6"
pub const tower_at_30 = "{seven_sensors} --at 30"
pub const by_total_error = "--bound 0.008 --noise 0.05"
pub const warning = "weights: warning: the integers are too coarse; see Rounding error\n"

pub fn with_tool(scene: fn()) { scenarios.run(main, autostart: false, scene) }

pub fn refused(exit_code: u8, message: Str) -> CommandResult {
  CommandResult { exit_code, stderr: "weights: {message}\n" }
}

pub fn expect_invalid(arguments: Str, message: Str) {
  outcome = run_command(arguments)
  expect outcome.exit_code == 2 and outcome.stdout == ""
  expect outcome.stderr.contains(message)
}

// Returns the positions in the table of weights.
pub fn chosen(arguments: Str) -> Text {
  output = run_command(arguments).stdout
  table = output.split_text("\n\n").get(1) else panic("there's no table")
  table.lines()[1..].map(line => line.trim().cut(' ').0).join(" ")
}

// The report for `tower_at_30` and `by_total_error`, given all that a shift changes in it.
pub fn report_at_30(
  integers: [Int],
  shift: Int,
  rounding_error: Str,
  accumulator_bits: Int,
) -> Text {
  cells = integers.map(integer => "{integer}".pad_start("integer".size))
  """
    Derivative 1 at 30, from 3 of 7 sensors

    position  exact weight  roughly  integer
       24.75   -5880/56279  -0.1045  {cells[0]}
        33.1      254/2839  0.08947  {cells[1]}
        41.6       86/5729  0.01501  {cells[2]}

    Exact to degree  2
    Leading error    6.869 f^(3)
    Noise gain       0.01915
    Worst bias       0.05496
    Total error      0.05539
    Fixed point      sum(integer * sample) / 2^{shift}
    Rounding error   {rounding_error}
    Accumulator      {accumulator_bits} bits, signed, for 16-bit weights and 16-bit samples

    Tested 120 subsets of 2 to 7 sensors, and found 99 accurate enough.
    The best of each size:
    sensors  noise gain  degree  leading error  worst bias  total error  positions
    3        0.01915     2       6.869 f^(3)    0.05496     0.05539      24.75 33.1 41.6
    4        0.03472     3       15.83 f^(4)    0.07871     0.07925      16.2 24.75 33.1 41.6
    5        0.04119     4       71.7 f^(5)     0.125       0.1254       0.5 16.2 24.75 33.1 41.6
    6        0.05025     5       157.9 f^(6)    0.3587      0.3589       0.5 7.85 16.2 24.75 33.1 41.6
    7        0.05854     6       287.3 f^(7)    2.083       2.083        0.5 2.3 7.85 16.2 24.75 33.1 41.6

    The best if a chosen sensor fails (--failed gives its weights):
    failed  noise gain  degree  leading error  worst bias  total error  positions
    24.75   0.003863    2       27.82 f^(3)    0.2238      0.2238       16.2 33.1 41.6
    33.1    0.003069    2       24.76 f^(3)    0.1981      0.1981       16.2 24.75 41.6
    41.6    0.04091     2       -2.232 f^(3)   0.08642     0.08701      16.2 24.75 33.1

    """
}

test "two sensors give the slope midway between them" with scenarios {
  expected = """
    Derivative 1 at 1, from 2 of 2 sensors

    position  exact weight  roughly  integer
         2.5           1/3   0.3333    21845
        -0.5          -1/3  -0.3333   -21845

    Exact to degree  2
    Leading error    0.375 f^(3)
    Noise gain       0.2222
    Fixed point      sum(integer * sample) / 2^16
    Rounding error   -1.526e-5 f^(1) - 5.722e-6 f^(3)
    Accumulator      32 bits, signed, for 16-bit weights and 16-bit samples

    Tested 1 subset of 2 sensors, and found 1 accurate enough.
    The quietest of each size:
    sensors  noise gain  degree  leading error  positions
    2        0.2222      2       0.375 f^(3)    2.5 -0.5

    The quietest if a chosen sensor fails (--failed gives its weights):
    failed  noise gain  degree  leading error  positions
    2.5     -           -       -              none accurate enough
    -0.5    -           -       -              none accurate enough

    """
  with_tool(() => {
    expect run_command("5/2 -.5") == CommandResult { stdout: expected }
  })
}

test "weights that are too large for the word are scaled down" with scenarios {
  expected = """
    Fixed point      sum(integer * sample) * 2^3
    Rounding error   none
    Accumulator      20 bits, signed, for 8-bit weights and 12-bit samples
    """
  with_tool(() => {
    expect run_command("0 0.001 --weight-bits 8 --sample-bits 12").stdout.contains(expected)
  })
}

// On (x - 39)^4 / 4!, the exact weights are off by -120.4, and the integers by -211.4.
test "the rounding error goes as far as the leading error's derivative" with scenarios {
  with_tool(() => {
    output = run_command("0.5 7.85 33.1 41.6 --at 39 --degree 3 --weight-bits 8").stdout
    expect output.contains("Leading error    -120.4 f^(4)\n")
    expect output.contains("0.03662 f^(1) - 0.7628 f^(2) + 9.678 f^(3) - 91.05 f^(4)\n")
  })
}

test "the accuracy that's asked for decides which sensors are chosen" with scenarios {
  with_tool(() => {
    expect chosen("0 1 2 3 4") == "0 4"
    expect chosen("0 1 2 3 4 --max-error 1/6") == "1 3"
    expect chosen("0 1 2 3 4 --max-error 0.16") == "0 1 3 4"
    expect chosen("4 3 2 1 0 --degree 4 --max-sensors {Int.max_value()}") == "4 3 1 0"
  })
}

test "--max-error limits the error's size exactly, whatever its sign" with scenarios {
  tower = "0 1 2 -d 2 --degree 2 --at {each(0, 2)}"  // The error is 1 at 0, and -1 at 2.
  with_tool(() => {
    expect chosen("{tower} --max-error 1") == "0 1 2"
    expect run_command("{tower} --max-error 0.{"9".repeat(40)}").exit_code == 1
  })
}

test "a subset of a higher degree meets a --max-error of zero" with scenarios {
  with_tool(() => {
    expect chosen("0 2 3 --at 1 --degree 1") == "0 3"
    expect chosen("0 2 3 --at 1 --degree 1 --max-error 0") == "0 2"
  })
}

test "accuracy that's out of reach is refused" with scenarios {
  with_tool(() => {
    expect run_command("0 1 --at 0") == refused(1, "no tested subset is exact to --degree 2")
    expect run_command("0 1 2 --max-error 0.16")
      == refused(1, "no tested subset is exact to --degree 2 and within --max-error")
    expect run_command("0 1 --degree {Int.max_value()}").exit_code == 1
  })
}

test "a refusal says so if larger subsets weren't tested" with scenarios {
  tower = List.filled_by(72, i => "{i * i}").join(" ")
  reason = "no subset of up to 3 sensors is exact to --degree 2 and within --max-error"
  refusal = refused(1, "{reason}; raise --max-sensors to test larger ones")
  with_tool(() => {
    expect run_command("0 1 2 3 4 --max-error 0.16 --max-sensors 3") == refusal
    expect run_command("{tower} --max-error 0") == refusal
  })
}

test "it doesn't advise larger subsets if there are too few sensors for the degree" with scenarios {
  tower = "{seven_sensors} --max-sensors 4"
  reason = "no subset of up to 4 sensors is exact to --degree 7"
  with_tool(() => {
    expect run_command("{tower} --degree 8")
      == refused(1, "no tested subset is exact to --degree 8")
    expect run_command("{tower} --degree 7 --failed 0.5")
      == refused(1, "no tested subset is exact to --degree 7")
    expect run_command("{tower} --degree 8 --max-error 1")
      == refused(1, "no tested subset is exact to --degree 8 and within --max-error")
    expect run_command("{tower} --degree 7")
      == refused(1, "{reason}; raise --max-sensors to test larger ones")
  })
}

test "--bound prints the worst bias, rounded up" with scenarios {
  expected = """
    Derivative 1 at 0, from 2 of 3 sensors

    position  exact weight  roughly  integer
          -1          -1/2     -0.5   -16384
           1           1/2      0.5    16384

    Exact to degree  2
    Leading error    0.1667 f^(3)
    Noise gain       0.5
    Worst bias       0.3334
    Fixed point      sum(integer * sample) / 2^15
    Rounding error   none
    Accumulator      31 bits, signed, for 16-bit weights and 16-bit samples

    Tested 4 subsets of 2 to 3 sensors, and found 2 accurate enough.
    The quietest of each size:
    sensors  noise gain  degree  leading error  worst bias  positions
    2        0.5         2       0.1667 f^(3)   0.3334      -1 1
    3        0.5         2       0.1667 f^(3)   0.3334      -1 0 1

    The quietest if a chosen sensor fails (--failed gives its weights):
    failed  noise gain  degree  leading error  worst bias  positions
    -1      -           -       -              -           none accurate enough
    1       -           -       -              -           none accurate enough

    """
  with_tool(() => {
    expect run_command("-1 0 1 --bound 2") == CommandResult { stdout: expected }
    expect run_command("-1 0 1 --bound 0").stdout.contains("Worst bias       0\n")
  })
}

test "--bound is on the derivative above --degree, even if a subset does better" with scenarios {
  with_tool(() => {
    output = run_command("-1 1 --degree 1 --bound 3").stdout
    expect output.contains("Exact to degree  2\n") and output.contains("Worst bias       1.5\n")
  })
}

test "--max-bias leaves only the subsets within it" with scenarios {
  expected = """
    Derivative 1 at 2, from 2 of 5 sensors

    position  exact weight  roughly  integer
           1          -1/2     -0.5   -16384
           3           1/2      0.5    16384

    Exact to degree  2
    Leading error    0.1667 f^(3)
    Noise gain       0.5
    Worst bias       0.1667
    Fixed point      sum(integer * sample) / 2^15
    Rounding error   none
    Accumulator      31 bits, signed, for 16-bit weights and 16-bit samples

    Tested 26 subsets of 2 to 5 sensors, and found 4 accurate enough.
    The quietest of each size:
    sensors  noise gain  degree  leading error  worst bias  positions
    2        0.5         2       0.1667 f^(3)   0.1667      1 3
    3        0.5         2       0.1667 f^(3)   0.1667      0 1 3

    The quietest if a chosen sensor fails (--failed gives its weights):
    failed  noise gain  degree  leading error  worst bias  positions
    1       -           -       -              -           none accurate enough
    3       -           -       -              -           none accurate enough

    """
  with_tool(() => {
    expect run_command("0 1 2 3 4 --bound 1 --max-bias 1/6") == CommandResult { stdout: expected }
    expect run_command("0 1 2 3 4 --bound 1 --max-bias 0.1{"6".repeat(40)}").exit_code == 1
    expect chosen("0 1 2 3 4 --bound 0 --max-bias 0") == "0 4"
  })
}

test "a refusal names --max-bias, whichever limit was missed" with scenarios {
  limits = "--bound 1 --max-bias 1"
  degree = each(5, 1_000_000_000, Int.max_value())
  reason = "no subset of up to 3 sensors is exact to --degree 2 and within --max-error"
  with_tool(() => {
    expect run_command("0 1 2 --degree {degree} {limits}")
      == refused(1, "no tested subset is exact to --degree {degree} and within --max-bias")
    expect run_command("0 1 2 3 4 --max-error 0.16 --max-sensors 3 {limits}")
      == refused(1, "{reason} and within --max-bias; raise --max-sensors to test larger ones")
  })
}

test "a refusal offers the least --max-bias that would do, rounded up" with scenarios {
  tower = "0 1 2 3 4 --bound 2"
  reason = "exact to --degree 2 and within --max-bias"
  larger = "raise --max-sensors to test larger ones"
  with_tool(() => {
    expect run_command("{tower} --max-bias 0.3333")
      == refused(1, "no tested subset is {reason}; try --max-bias 0.3334")
    expect run_command("{tower} --max-bias 0 --max-sensors 2")
      == refused(1, "no subset of up to 2 sensors is {reason}; {larger}; try --max-bias 0.3334")
    expect chosen("{tower} --max-bias 0.3334") == "1 3"
  })
}

test "the offer leaves out subsets that miss another limit, or have a failed sensor"
    with scenarios {
  tower = "0 1 2 3 4 --bound 2 --max-bias 0"
  with_tool(() => {
    expect run_command("{tower} --max-error 0").stderr.ends_with("try --max-bias 0.8889\n")
    expect run_command("{tower} --failed 1").stderr.ends_with("try --max-bias 0.6667\n")
  })
}

test "an offer's exponent stays within what's accepted, so it can be given back" with scenarios {
  (tower, figure) = each(
    ("0 1 2 --bound 1e-999", "0.1667e-999"),
    ("0 1 2 --bound 1e999 --at 1e3", "664100000000e999"),
    ("0 1 2 --bound 6e-999", "1e-999"),
    ("0 1 2 --bound 5.9999e-999", "1e-999"),
    ("0 1 2 --bound 59.994e999", "9.999e999"),
    ("0 1 2 --bound 59.995e999", "10e999"),
    ("0 1 2 --bound 100e999", "16.67e999"),
    ("0 1e-999 2e-999 --bound 1e-999", "0.{"0".repeat(1998)}1667e-999"),
    ("0 1e999 2e999 --bound 1e999", "1667{"0".repeat(1994)}e999"),
  )

  reason = "no tested subset is exact to --degree 2 and within --max-bias"
  with_tool(() => {
    expect run_command("{tower} --max-bias 0") == refused(1, "{reason}; try --max-bias {figure}")
    expect run_command("{tower} --max-bias {figure}").exit_code == 0
  })
}

test "the report's own figures keep their exponents" with scenarios {
  with_tool(() => {
    expect run_command("0 1 2 --bound 1e-999").stdout.contains("Worst bias       1.667e-1000\n")
  })
}

test "with --noise, the least total error wins" with scenarios {
  expected = report_at_30(
    integers: [-27389, 23454, 3935],
    shift: 18,
    rounding_error: "6.294e-6 f^(1) - 4.344e-5 f^(2) - 9.358e-5 f^(3)",
    accumulator_bits: 32,
  )
  with_tool(() => {
    expect run_command("{tower_at_30} {by_total_error}") == CommandResult { stdout: expected }
  })
}

test "with --noise, --failed gives the subset that was offered" with scenarios {
  expected = """
    Derivative 1 at 30, from 3 of 7 sensors

    position  exact weight   roughly  integer
        16.2        -5/171  -0.02924   -15330
       24.75    -880/57627  -0.01527    -8006
        41.6        15/337   0.04451    23336

    Exact to degree  2
    Leading error    24.76 f^(3)
    Noise gain       0.003069
    Worst bias       0.1981
    Total error      0.1981
    Fixed point      sum(integer * sample) / 2^19
    Rounding error   -9.346e-6 f^(1) - 1.756e-5 f^(2) - 0.0001877 f^(3)
    Accumulator      32 bits, signed, for 16-bit weights and 16-bit samples

    Tested 57 subsets of 2 to 6 sensors, and found 42 accurate enough.
    The best of each size:
    sensors  noise gain  degree  leading error  worst bias  total error  positions
    3        0.003069    2       24.76 f^(3)    0.1981      0.1981       16.2 24.75 41.6
    4        0.007433    3       217.6 f^(4)    0.6604      0.6604       0.5 16.2 24.75 41.6
    5        0.1033      4       1171 f^(5)     4.368       4.368        0.5 7.85 16.2 24.75 41.6
    6        2.911       5       6167 f^(6)     69.36       69.36        0.5 2.3 7.85 16.2 24.75 41.6

    The best if a chosen sensor fails (--failed gives its weights):
    failed  noise gain  degree  leading error  worst bias  total error  positions
    16.2    0.003818    2       33.59 f^(3)    0.2688      0.2688       7.85 24.75 41.6
    24.75   0.003747    2       15.86 f^(3)    0.3604      0.3604       0.5 16.2 41.6
    41.6    0.1131      2       -105.7 f^(3)   2.661       2.661        0.5 16.2 24.75

    """
  with_tool(() => {
    expect run_command("{tower_at_30} --bound 8e-3 --noise 1/20 --failed 33.1")
      == CommandResult { stdout: expected }
  })
}

// The sensors at 1 and 2 have just the winner's total error.
test "a tie in total error goes to less noise gain" with scenarios {
  expected = """
    Derivative 1 at 0, from 2 of 3 sensors

    position  exact weight  roughly  integer
           1          -1/3  -0.3333   -21845
           4           1/3   0.3333    21845

    Exact to degree  1
    Leading error    2.5 f^(2)
    Noise gain       0.2222
    Worst bias       2.834
    Total error      2.873
    Fixed point      sum(integer * sample) / 2^16
    Rounding error   -1.526e-5 f^(1) - 3.815e-5 f^(2)
    Accumulator      32 bits, signed, for 16-bit weights and 16-bit samples

    Tested 4 subsets of 2 to 3 sensors, and found 4 accurate enough.
    The best of each size:
    sensors  noise gain  degree  leading error  worst bias  total error  positions
    2        0.2222      1       2.5 f^(2)      2.834       2.873        1 4
    3        10.5        2       -2.333 f^(3)   10          10.52        1 2 4

    The best if a chosen sensor fails (--failed gives its weights):
    failed  noise gain  degree  leading error  worst bias  total error  positions
    1       0.5         1       3 f^(2)        5           5.05         2 4
    4       2           1       1.5 f^(2)      2.5         2.873        1 2

    """
  with_tool(() => {
    expect run_command("1 2 4 --at 0 --degree 1 --bound 1 --noise 1")
      == CommandResult { stdout: expected }
    expect chosen("1 2 4 --at 0 --degree 1 --bound 1 --noise 0.{"9".repeat(40)}") == "1 2"
    expect chosen("{tower_at_30} --bound 0 --noise 0") == chosen(tower_at_30)
  })
}

test "every limit applies along with --noise" with scenarios {
  limits = "--max-error 0.7 --bound 0.01 --max-bias 0.02 --noise 0.1 --weight-bits 8"
  expected = """
    Derivative 2 at 3, from 4 of 6 sensors

    position  exact weight   roughly  integer
           0          5/54   0.09259       24
           4         -3/10      -0.3      -77
           6           2/9    0.2222       57
           9        -2/135  -0.01481       -4

    Exact to degree  3
    Leading error    0.25 f^(4)
    Noise gain       0.1482
    Worst bias       0.01875
    Total error      0.04282
    Fixed point      sum(integer * sample) / 2^8
    Rounding error   -0.007812 f^(1) - 0.007812 f^(2) - 0.03255 f^(3) - 0.03841 f^(4)
    Accumulator      24 bits, signed, for 8-bit weights and 16-bit samples

    Tested 42 subsets of 3 to 6 sensors, and found 9 accurate enough.
    The best of each size:
    sensors  noise gain  degree  leading error  worst bias  total error  positions
    4        0.1482      3       0.25 f^(4)     0.01875     0.04282      0 4 6 9
    5        0.2896      4       -0.675 f^(5)   0.016       0.05615      0 1.5 3 6 9
    6        3.186       5       -0.1125 f^(6)  0.004725    0.1786       0 1.5 3 4 6 9

    The best if a chosen sensor fails (--failed gives its weights):
    failed  noise gain  degree  leading error  worst bias  total error  positions
    0       1.114       4       -0.375 f^(5)   0.0096      0.106        1.5 3 4 6 9
    4       0.2896      4       -0.675 f^(5)   0.016       0.05615      0 1.5 3 6 9
    6       2.26        3       0.375 f^(4)    0.00375     0.1504       1.5 3 4 9
    9       1.821       3       0.25 f^(4)     0.0025      0.135        1.5 3 4 6

    """
  with_tool(() => {
    expect run_command("0 1.5 3 4 6 9 --at 3 --derivative 2 {limits}")
      == CommandResult { stdout: expected, stderr: warning }
  })
}

test "--shift sets the scale, and the accumulator follows it" with scenarios {
  expected = """
    Derivative 1 at 1, from 2 of 3 sensors

    position  exact weight  roughly  integer
           0          -1/2     -0.5       -8
           2           1/2      0.5        8

    Exact to degree  2
    Leading error    0.1667 f^(3)
    Noise gain       0.5
    Fixed point      sum(integer * sample) / 2^4
    Rounding error   none
    Accumulator      16 bits, signed, for 8-bit weights and 12-bit samples

    Tested 4 subsets of 2 to 3 sensors, and found 2 accurate enough.
    The quietest of each size:
    sensors  noise gain  degree  leading error  positions
    2        0.5         2       0.1667 f^(3)   0 2
    3        0.5         2       0.1667 f^(3)   0 1 2

    The quietest if a chosen sensor fails (--failed gives its weights):
    failed  noise gain  degree  leading error  positions
    0       -           -       -              none accurate enough
    2       -           -       -              none accurate enough

    """
  with_tool(() => {
    expect run_command("0 1 2 --shift 4 --weight-bits 8 --sample-bits 12")
      == CommandResult { stdout: expected }
  })
}

test "a shift of zero divides by 2^0" with scenarios {
  expected = """
    Derivative 1 at 0.1, from 3 of 3 sensors

    position  exact weight  roughly  integer
           0         -20/3   -6.667       -7
         0.1             5        5        5
         0.3           5/3    1.667        2

    Exact to degree  2
    Leading error    0.003333 f^(3)
    Noise gain       72.22
    Fixed point      sum(integer * sample) / 2^0
    Rounding error   0.1 f^(1) + 0.005 f^(2) + 0.0005 f^(3)
    Accumulator      20 bits, signed, for 16-bit weights and 16-bit samples

    Tested 4 subsets of 2 to 3 sensors, and found 1 accurate enough.
    The quietest of each size:
    sensors  noise gain  degree  leading error   positions
    3        72.22       2       0.003333 f^(3)  0 0.1 0.3

    The quietest if a chosen sensor fails (--failed gives its weights):
    failed  noise gain  degree  leading error  positions
    0       -           -       -              none accurate enough
    0.1     -           -       -              none accurate enough
    0.3     -           -       -              none accurate enough

    """
  with_tool(() => {
    expect run_command("0 0.1 0.3 --at 0.1 --shift 0")
      == CommandResult { stdout: expected, stderr: warning }
  })
}

test "a negative shift multiplies" with scenarios {
  expected = """
    Derivative 1 at 0.001, from 3 of 3 sensors

    position  exact weight  roughly  integer
           0       -2000/3   -666.7     -167
       0.001           500      500      125
       0.003         500/3    166.7       42

    Exact to degree  2
    Leading error    3.333e-7 f^(3)
    Noise gain       7.222e5
    Fixed point      sum(integer * sample) * 2^2
    Rounding error   0.004 f^(1) + 2e-6 f^(2) + 2e-9 f^(3)
    Accumulator      25 bits, signed, for 16-bit weights and 16-bit samples

    Tested 4 subsets of 2 to 3 sensors, and found 1 accurate enough.
    The quietest of each size:
    sensors  noise gain  degree  leading error   positions
    3        7.222e5     2       3.333e-7 f^(3)  0 0.001 0.003

    The quietest if a chosen sensor fails (--failed gives its weights):
    failed  noise gain  degree  leading error  positions
    0       -           -       -              none accurate enough
    0.001   -           -       -              none accurate enough
    0.003   -           -       -              none accurate enough

    """
  with_tool(() => {
    expect run_command("0 0.001 0.003 --at 0.001 --shift -2") == CommandResult { stdout: expected }
  })
}

test "at a given shift, the weights are still rounded together" with scenarios {
  expected = """
    Derivative 2 at 3, from 3 of 3 sensors

    position  exact weight  roughly  integer
           0           1/9   0.1111       29
           3          -2/9  -0.2222      -57
           6           1/9   0.1111       28

    Exact to degree  3
    Leading error    0.75 f^(4)
    Noise gain       0.07407
    Fixed point      sum(integer * sample) / 2^8
    Rounding error   -0.01172 f^(1) + 0.001953 f^(2) - 0.01758 f^(3) + 0.001465 f^(4)
    Accumulator      23 bits, signed, for 8-bit weights and 16-bit samples

    Tested 1 subset of 3 sensors, and found 1 accurate enough.
    The quietest of each size:
    sensors  noise gain  degree  leading error  positions
    3        0.07407     3       0.75 f^(4)     0 3 6

    The quietest if a chosen sensor fails (--failed gives its weights):
    failed  noise gain  degree  leading error  positions
    0       -           -       -              none accurate enough
    3       -           -       -              none accurate enough
    6       -           -       -              none accurate enough

    """
  with_tool(() => {
    expect run_command("0 3 6 --derivative 2 --shift 8 --weight-bits 8")
      == CommandResult { stdout: expected, stderr: warning }
  })
}

test "the tower at 30 m takes the logger's shift" with scenarios {
  expected = report_at_30(
    integers: [-6847, 5863, 984],
    shift: 16,
    rounding_error: "6.866e-6 f^(1) + 0.0002291 f^(2) + 0.0007689 f^(3)",
    accumulator_bits: 30,
  )
  with_tool(() => {
    expect run_command("{tower_at_30} {by_total_error} --shift 16")
      == CommandResult { stdout: expected }
  })
}

test "its fallback is on the same scale" with scenarios {
  expected = """
    Derivative 1 at 30, from 3 of 7 sensors

    position  exact weight   roughly  integer
        16.2    -735/21463  -0.03424    -2244
        33.1      -44/2873  -0.01532    -1004
        41.6      107/2159   0.04956     3248

    Exact to degree  2
    Leading error    27.82 f^(3)
    Noise gain       0.003863
    Worst bias       0.2238
    Total error      0.2238
    Fixed point      sum(integer * sample) / 2^16
    Rounding error   -6.714e-5 f^(1) + 0.0004202 f^(2) - 0.001742 f^(3)
    Accumulator      29 bits, signed, for 16-bit weights and 16-bit samples

    Tested 57 subsets of 2 to 6 sensors, and found 42 accurate enough.
    The best of each size:
    sensors  noise gain  degree  leading error  worst bias  total error  positions
    3        0.003863    2       27.82 f^(3)    0.2238      0.2238       16.2 33.1 41.6
    4        0.004904    3       184.5 f^(4)    0.5432      0.5432       0.5 16.2 33.1 41.6
    5        0.03014     4       695.2 f^(5)    2.454       2.454        0.5 7.85 16.2 33.1 41.6
    6        0.5289      5       2759 f^(6)     29.89       29.89        0.5 2.3 7.85 16.2 33.1 41.6

    The best if a chosen sensor fails (--failed gives its weights):
    failed  noise gain  degree  leading error  worst bias  total error  positions
    16.2    0.007123    2       48.27 f^(3)    0.3901      0.3902       7.85 33.1 41.6
    33.1    0.003747    2       15.86 f^(3)    0.3604      0.3604       0.5 16.2 41.6
    41.6    0.01651     2       -45.48 f^(3)   1.068       1.068        0.5 16.2 33.1

    """
  with_tool(() => {
    expect run_command("{tower_at_30} {by_total_error} --shift 16 --failed 24.75")
      == CommandResult { stdout: expected }
  })
}

test "so is the tower at 2 m" with scenarios {
  expected = """
    Derivative 1 at 2, from 3 of 7 sensors

    position  exact weight  roughly  integer
         0.5      -205/441  -0.4649   -30465
         2.3       145/333   0.4354    28537
        7.85      160/5439  0.02942     1928

    Exact to degree  2
    Leading error    1.245 f^(3)
    Noise gain       0.4066
    Worst bias       0.00996
    Total error      0.03341
    Fixed point      sum(integer * sample) / 2^16
    Rounding error   2.136e-5 f^(1) + 2.335e-5 f^(2) + 6.278e-5 f^(3)
    Accumulator      32 bits, signed, for 16-bit weights and 16-bit samples

    Tested 120 subsets of 2 to 7 sensors, and found 99 accurate enough.
    The best of each size:
    sensors  noise gain  degree  leading error  worst bias  total error  positions
    3        0.4066      2       1.245 f^(3)    0.00996     0.03341      0.5 2.3 7.85
    4        0.3781      3       -12.44 f^(4)   0.0227      0.03822      0.5 2.3 7.85 41.6
    5        0.3078      4       36.18 f^(5)    0.04924     0.05651      0.5 2.3 7.85 16.2 41.6
    6        0.2791      5       -189.6 f^(6)   0.1398      0.1422       0.5 2.3 7.85 16.2 33.1 41.6
    7        0.2464      6       625.4 f^(7)    0.512       0.5126       0.5 2.3 7.85 16.2 24.75 33.1 41.6

    The best if a chosen sensor fails (--failed gives its weights):
    failed  noise gain  degree  leading error  worst bias  total error  positions
    0.5     0.1683      2       -14.85 f^(3)   0.2859      0.2866       2.3 7.85 16.2
    2.3     0.07411     2       -8.832 f^(3)   0.1827      0.1833       0.5 7.85 16.2
    7.85    0.5209      2       2.915 f^(3)    0.02332     0.04297      0.5 2.3 16.2

    """
  with_tool(() => {
    expect run_command("{seven_sensors} --at 2 {by_total_error} --shift 16")
      == CommandResult { stdout: expected }
  })
}

test "the program's own shift prints the same report, and the next overflows" with scenarios {
  tower = "{tower_at_30} {by_total_error}"
  reason = "makes an integer too large for --weight-bits 16; without it, the scale is 2^18"
  with_tool(() => {
    expect run_command("{tower} --shift 18") == run_command(tower)
    expect run_command("{tower} --shift 19") == refused(1, "--shift 19 {reason}")

    // These sensors would fit, but a shift never changes the choice.
    expect chosen("{tower} --shift 19 --failed 24.75") == "16.2 33.1 41.6"
  })
}

test "a shift whose integers the logger couldn't use is refused" with scenarios {
  too_large = "makes an integer too large for --weight-bits 8; without it, the scale is 2^7"
  too_small = "rounds every weight to zero; without it, the scale is 2^7"
  with_tool(() => {
    for shift in [8, 255] {
      expect run_command("0 1 2 --weight-bits 8 --shift {shift}")
        == refused(1, "--shift {shift} {too_large}")
    }

    for shift in [0, -255] {
      expect run_command("0 1 2 --weight-bits 8 --shift {shift}")
        == refused(1, "--shift {shift} {too_small}")
    }
  })
}

test "a shift is read as the other whole numbers are, from -255 to 255" with scenarios {
  with_tool(() => {
    expect run_command("0 1e77 --shift 255").stdout.contains("sample) / 2^255\n")
    expect run_command("0 1e-77 --shift -255").stdout.contains("sample) * 2^255\n")
    expect run_command("0 1 2 --shift=+04") == run_command("0 1 2 --shift 4")
    for shift in ["256", "-256", "1.5", "4.0", "1e1", "8/2", "x", "9".repeat(20), ""] {
      expect_invalid("0 1 2 --shift {shift}", "--shift")
    }
  })
}

test "every other refusal comes before that of a shift" with scenarios {
  tower = each("0 1 1", "0 1 -d 2", "0 1 --at 0", "0 1 2 --bound 1 --max-bias 0")
  with_tool(() => {
    expect run_command("{tower} --shift 255") == run_command(tower)
  })
}

test "integers that would double the slope come with a warning" with scenarios {
  with_tool(() => {
    outcome = run_command("2 1 0 --shift 0")
    expect outcome.exit_code == 0 and outcome.stderr == warning
    expect outcome.stdout.contains("Rounding error   1 f^(1) + 0.1667 f^(3)\n")
  })
}

test "so do integers whose error dwarfs the total error" with scenarios {
  expected = report_at_30(
    integers: [-1, 1, 0],
    shift: 3,
    rounding_error: "0.04375 f^(1) - 1.122 f^(2) - 3.234 f^(3)",
    accumulator_bits: 17,
  )
  with_tool(() => {
    expect run_command("{tower_at_30} {by_total_error} --shift 3")
      == CommandResult { stdout: expected, stderr: warning }
  })
}

test "the warning doesn't need --shift" with scenarios {
  expected = """
    Derivative 2 at 21.05, from 3 of 3 sensors

    position  exact weight   roughly  integer
         0.5       400/411    0.9732      125
        0.55      -800/821   -0.9744     -125
        41.6    400/337431  0.001185        0

    Exact to degree  2
    Leading error    -6.833 f^(3)
    Noise gain       1.897
    Fixed point      sum(integer * sample) / 2^7
    Rounding error   -0.04883 f^(1) + 0.002197 f^(2) - 3.452 f^(3)
    Accumulator      24 bits, signed, for 8-bit weights and 16-bit samples

    Tested 1 subset of 3 sensors, and found 1 accurate enough.
    The quietest of each size:
    sensors  noise gain  degree  leading error  positions
    3        1.897       2       -6.833 f^(3)   0.5 0.55 41.6

    The quietest if a chosen sensor fails (--failed gives its weights):
    failed  noise gain  degree  leading error  positions
    0.5     -           -       -              none accurate enough
    0.55    -           -       -              none accurate enough
    41.6    -           -       -              none accurate enough

    """
  with_tool(() => {
    expect run_command("0.5 0.55 41.6 --derivative 2 --degree 2 --weight-bits 8")
      == CommandResult { stdout: expected, stderr: warning }
  })
}

test "the warning starts just above a hundredth" with scenarios {
  expected = """
    Derivative 1 at 0.50505, from 2 of 2 sensors

    position  exact weight  roughly  integer
           0  -10000/10101    -0.99       -1
      1.0101   10000/10101     0.99        1

    Exact to degree  2
    Leading error    0.04251 f^(3)
    Noise gain       1.96
    Fixed point      sum(integer * sample) / 2^0
    Rounding error   0.0101 f^(1) + 0.0004294 f^(3)
    Accumulator      17 bits, signed, for 16-bit weights and 16-bit samples

    Tested 1 subset of 2 sensors, and found 1 accurate enough.
    The quietest of each size:
    sensors  noise gain  degree  leading error  positions
    2        1.96        2       0.04251 f^(3)  0 1.0101

    The quietest if a chosen sensor fails (--failed gives its weights):
    failed  noise gain  degree  leading error  positions
    0       -           -       -              none accurate enough
    1.0101  -           -       -              none accurate enough

    """
  with_tool(() => {
    expect run_command("0 1.0101 --shift 0") == CommandResult { stdout: expected, stderr: warning }
    expect run_command("0 1.01{"0".repeat(40)}1 --shift 0").stderr == warning
    expect run_command("0 0.98{"9".repeat(40)} --shift 0").stderr == warning
    for position in ["1.01", "0.99"] {
      outcome = run_command("0 {position} --shift 0")
      expect outcome.exit_code == 0 and outcome.stderr == ""
    }
  })
}

test "a tighter --max-error can give a larger worst bias" with scenarios {
  expected = """
    Derivative 1 at 30, from 4 of 7 sensors

    position     exact weight   roughly  integer
         0.5   222700/9485469   0.02348    12309
        7.85  -152288/3314115  -0.04595   -24092
        16.2   -54285/3329813   -0.0163    -8547
        41.6   273239/7046595   0.03878    20330

    Exact to degree  3
    Leading error    284.6 f^(4)
    Noise gain       0.004432
    Worst bias       1.608
    Fixed point      sum(integer * sample) / 2^19
    Rounding error   2.079e-5 f^(1) - 0.000244 f^(2) + 0.002732 f^(3) - 0.01852 f^(4)
    Accumulator      32 bits, signed, for 16-bit weights and 16-bit samples

    Tested 120 subsets of 2 to 7 sensors, and found 68 accurate enough.
    The quietest of each size:
    sensors  noise gain  degree  leading error  worst bias  positions
    3        0.01114     2       -5.882 f^(3)   2.695       2.3 7.85 41.6
    4        0.004432    3       284.6 f^(4)    1.608       0.5 7.85 16.2 41.6
    5        0.03014     4       695.2 f^(5)    2.454       0.5 7.85 16.2 33.1 41.6
    6        0.04626     5       313.4 f^(6)    1.754       0.5 2.3 7.85 16.2 24.75 33.1
    7        0.05854     6       287.3 f^(7)    2.083       0.5 2.3 7.85 16.2 24.75 33.1 41.6

    The quietest if a chosen sensor fails (--failed gives its weights):
    failed  noise gain  degree  leading error  worst bias  positions
    0.5     0.005365    3       172 f^(4)      0.5623      2.3 16.2 33.1 41.6
    7.85    0.004904    3       184.5 f^(4)    0.5432      0.5 16.2 33.1 41.6
    16.2    0.005889    3       303.9 f^(4)    1.884       0.5 7.85 24.75 41.6
    41.6    0.03514     2       -5.225 f^(3)   0.1043      7.85 24.75 33.1

    """
  with_tool(() => {
    expect run_command("{tower_at_30} --bound 0.008 --max-error 7")
      == CommandResult { stdout: expected }
    expect run_command("{tower_at_30} --bound 0.008").stdout.contains("Worst bias       0.1981\n")
  })
}

test "a third derivative beyond the sensors, in the widest words" with scenarios {
  widest = "--weight-bits 64 --sample-bits 64"
  expected = """
    Derivative 3 at 13, from 5 of 6 sensors

    position  exact weight  roughly               integer
        10/3    -2673/3250  -0.8225  -3792934377617356267
           0        29/300  0.09667    445796315114647497
         7.5     -608/1125  -0.5404  -2492360088181201640
           5           6/5      1.2   5534023222112865485
          12        31/468  0.06624    305474928571044925

    Exact to degree  4
    Leading error    -25.59 f^(5)
    Noise gain       2.422
    Fixed point      sum(integer * sample) / 2^62
    Rounding error   3.614e-19 f^(1) - 4.999e-18 f^(2) + 2.723e-17 f^(3) - 9.643e-17 f^(4) + 2.593e-16 f^(5)
    Accumulator      128 bits, signed, for 64-bit weights and 64-bit samples

    Tested 22 subsets of 4 to 6 sensors, and found 7 accurate enough.
    The quietest of each size:
    sensors  noise gain  degree  leading error  positions
    5        2.422       4       -25.59 f^(5)   10/3 0 7.5 5 12
    6        520.7       5       -81.25 f^(6)   10/3 0 7.5 1/7 5 12

    The quietest if a chosen sensor fails (--failed gives its weights):
    failed  noise gain  degree  leading error  positions
    10/3    14.28       4       -29.98 f^(5)   0 7.5 1/7 5 12
    0       2.559       4       -25.42 f^(5)   10/3 7.5 1/7 5 12
    7.5     98.67       4       -37.24 f^(5)   10/3 0 1/7 5 12
    5       36.19       4       -32.68 f^(5)   10/3 0 7.5 1/7 12
    12      340.4       4       -47.03 f^(5)   10/3 0 7.5 1/7 5

    """
  with_tool(() => {
    expect run_command("10/3 0 7.5 1/7 5 12 --at 13 --derivative 3 {widest}")
      == CommandResult { stdout: expected }
  })
}

test "a shift may take an integer to the word's most negative value" with scenarios {
  expected = """
    Derivative 2 at 1, from 3 of 3 sensors

    position  exact weight  roughly  integer
           0             1        1       64
           1            -2       -2     -128
           2             1        1       64

    Exact to degree  3
    Leading error    0.08333 f^(4)
    Noise gain       6
    Fixed point      sum(integer * sample) / 2^6
    Rounding error   none
    Accumulator      24 bits, signed, for 8-bit weights and 16-bit samples

    Tested 1 subset of 3 sensors, and found 1 accurate enough.
    The quietest of each size:
    sensors  noise gain  degree  leading error  positions
    3        6           3       0.08333 f^(4)  0 1 2

    The quietest if a chosen sensor fails (--failed gives its weights):
    failed  noise gain  degree  leading error  positions
    0       -           -       -              none accurate enough
    1       -           -       -              none accurate enough
    2       -           -       -              none accurate enough

    """
  with_tool(() => {
    expect run_command("0 1 2 --derivative 2 --weight-bits 8 --shift 6")
      == CommandResult { stdout: expected }
  })
}

test "a fallback that was offered may not fit the shift" with scenarios {
  reason = "makes an integer too large for --weight-bits 16; without it, the scale is 2^15"
  with_tool(() => {
    expect run_command("{seven_sensors} --at 2 {by_total_error} --shift 16 --failed 7.85")
      == refused(1, "--shift 16 {reason}")
  })
}
