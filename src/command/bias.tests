// Tests of --bound and --max-bias, and of the limit that a refusal offers.
import server/scenarios { CommandResult, run_command }
import ../main { chosen, refused, with_tool }

test "--bound prints the worst bias, rounded up" with scenarios {
  expected = """
    Derivative 1 at 0, from 2 of 3 sensors

    position  exact weight  roughly  integer
          -1          -1/2     -0.5   -16384
           1           1/2      0.5    16384

    Exact to degree  2
    Leading error    0.1667 f^(3)
    Noise gain       0.5
    Worst bias       0.3334
    Fixed point      sum(integer * sample) / 2^15
    Rounding error   none
    Accumulator      31 bits, signed, for 16-bit weights and 16-bit samples

    Tested 4 subsets of 2 to 3 sensors, and found 2 accurate enough.
    The quietest of each size:
    sensors  noise gain  degree  leading error  worst bias  positions
    2        0.5         2       0.1667 f^(3)   0.3334      -1 1
    3        0.5         2       0.1667 f^(3)   0.3334      -1 0 1

    The quietest if a chosen sensor fails (--failed gives its weights):
    failed  noise gain  degree  leading error  worst bias  positions
    -1      -           -       -              -           none accurate enough
    1       -           -       -              -           none accurate enough

    """
  with_tool(() => {
    expect run_command("-1 0 1 --bound 2") == CommandResult { stdout: expected }
    expect run_command("-1 0 1 --bound 0").stdout.contains("Worst bias       0\n")
  })
}

test "--bound is on the derivative above --degree, even if a subset does better" with scenarios {
  with_tool(() => {
    output = run_command("-1 1 --degree 1 --bound 3").stdout
    expect output.contains("Exact to degree  2\n") and output.contains("Worst bias       1.5\n")
  })
}

test "--max-bias leaves only the subsets within it" with scenarios {
  expected = """
    Derivative 1 at 2, from 2 of 5 sensors

    position  exact weight  roughly  integer
           1          -1/2     -0.5   -16384
           3           1/2      0.5    16384

    Exact to degree  2
    Leading error    0.1667 f^(3)
    Noise gain       0.5
    Worst bias       0.1667
    Fixed point      sum(integer * sample) / 2^15
    Rounding error   none
    Accumulator      31 bits, signed, for 16-bit weights and 16-bit samples

    Tested 26 subsets of 2 to 5 sensors, and found 4 accurate enough.
    The quietest of each size:
    sensors  noise gain  degree  leading error  worst bias  positions
    2        0.5         2       0.1667 f^(3)   0.1667      1 3
    3        0.5         2       0.1667 f^(3)   0.1667      0 1 3

    The quietest if a chosen sensor fails (--failed gives its weights):
    failed  noise gain  degree  leading error  worst bias  positions
    1       -           -       -              -           none accurate enough
    3       -           -       -              -           none accurate enough

    """
  with_tool(() => {
    expect run_command("0 1 2 3 4 --bound 1 --max-bias 1/6") == CommandResult { stdout: expected }
    expect run_command("0 1 2 3 4 --bound 1 --max-bias 0.1{"6".repeat(40)}").exit_code == 1
    expect chosen("0 1 2 3 4 --bound 0 --max-bias 0") == "0 4"
  })
}

test "a refusal names --max-bias, whichever limit was missed" with scenarios {
  limits = "--bound 1 --max-bias 1"
  degree = each(5, 1_000_000_000, Int.max_value())
  reason = "no subset of up to 3 sensors is exact to --degree 2 and within --max-error"
  with_tool(() => {
    expect run_command("0 1 2 --degree {degree} {limits}")
      == refused(1, "no tested subset is exact to --degree {degree} and within --max-bias")
    expect run_command("0 1 2 3 4 --max-error 0.16 --max-sensors 3 {limits}")
      == refused(1, "{reason} and within --max-bias; raise --max-sensors to test larger ones")
  })
}

test "a refusal offers the least --max-bias that would do, rounded up" with scenarios {
  tower = "0 1 2 3 4 --bound 2"
  reason = "exact to --degree 2 and within --max-bias"
  larger = "raise --max-sensors to test larger ones"
  with_tool(() => {
    expect run_command("{tower} --max-bias 0.3333")
      == refused(1, "no tested subset is {reason}; try --max-bias 0.3334")
    expect run_command("{tower} --max-bias 0 --max-sensors 2")
      == refused(1, "no subset of up to 2 sensors is {reason}; {larger}; try --max-bias 0.3334")
    expect chosen("{tower} --max-bias 0.3334") == "1 3"
  })
}

test "the offer leaves out subsets that miss another limit, or have a failed sensor"
    with scenarios {
  tower = "0 1 2 3 4 --bound 2 --max-bias 0"
  with_tool(() => {
    expect run_command("{tower} --max-error 0").stderr.ends_with("try --max-bias 0.8889\n")
    expect run_command("{tower} --failed 1").stderr.ends_with("try --max-bias 0.6667\n")
  })
}

test "an offer's exponent stays within what's accepted, so it can be given back" with scenarios {
  (tower, figure) = each(
    ("0 1 2 --bound 1e-999", "0.1667e-999"),
    ("0 1 2 --bound 1e999 --at 1e3", "664100000000e999"),
    ("0 1 2 --bound 6e-999", "1e-999"),
    ("0 1 2 --bound 5.9999e-999", "1e-999"),
    ("0 1 2 --bound 59.994e999", "9.999e999"),
    ("0 1 2 --bound 59.995e999", "10e999"),
    ("0 1 2 --bound 100e999", "16.67e999"),
    ("0 1e-999 2e-999 --bound 1e-999", "0.{"0".repeat(1998)}1667e-999"),
    ("0 1e999 2e999 --bound 1e999", "1667{"0".repeat(1994)}e999"),
  )

  reason = "no tested subset is exact to --degree 2 and within --max-bias"
  with_tool(() => {
    expect run_command("{tower} --max-bias 0") == refused(1, "{reason}; try --max-bias {figure}")
    expect run_command("{tower} --max-bias {figure}").exit_code == 0
  })
}

test "the report's own figures keep their exponents" with scenarios {
  with_tool(() => {
    expect run_command("0 1 2 --bound 1e-999").stdout.contains("Worst bias       1.667e-1000\n")
  })
}
