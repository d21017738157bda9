// Tests of the warning that the integers are too coarse.
import server/scenarios { CommandResult, run_command }
import ../main { by_total_error, report_at_30, tower_at_30, warning, with_tool }

test "integers that would double the slope come with a warning" with scenarios {
  with_tool(() => {
    outcome = run_command("2 1 0 --shift 0")
    expect outcome.exit_code == 0 and outcome.stderr == warning
    expect outcome.stdout.contains("Rounding error   1 f^(1) + 0.1667 f^(3)\n")
  })
}

test "so do integers whose error dwarfs the total error" with scenarios {
  expected = report_at_30(
    integers: [-1, 1, 0],
    shift: 3,
    rounding_error: "0.04375 f^(1) - 1.122 f^(2) - 3.234 f^(3)",
    accumulator_bits: 17,
  )
  with_tool(() => {
    expect run_command("{tower_at_30} {by_total_error} --shift 3")
      == CommandResult { stdout: expected, stderr: warning }
  })
}

test "the warning doesn't need --shift" with scenarios {
  expected = """
    Derivative 2 at 21.05, from 3 of 3 sensors

    position  exact weight   roughly  integer
         0.5       400/411    0.9732      125
        0.55      -800/821   -0.9744     -125
        41.6    400/337431  0.001185        0

    Exact to degree  2
    Leading error    -6.833 f^(3)
    Noise gain       1.897
    Fixed point      sum(integer * sample) / 2^7
    Rounding error   -0.04883 f^(1) + 0.002197 f^(2) - 3.452 f^(3)
    Accumulator      24 bits, signed, for 8-bit weights and 16-bit samples

    Tested 1 subset of 3 sensors, and found 1 accurate enough.
    The quietest of each size:
    sensors  noise gain  degree  leading error  positions
    3        1.897       2       -6.833 f^(3)   0.5 0.55 41.6

    The quietest if a chosen sensor fails (--failed gives its weights):
    failed  noise gain  degree  leading error  positions
    0.5     -           -       -              none accurate enough
    0.55    -           -       -              none accurate enough
    41.6    -           -       -              none accurate enough

    """
  with_tool(() => {
    expect run_command("0.5 0.55 41.6 --derivative 2 --degree 2 --weight-bits 8")
      == CommandResult { stdout: expected, stderr: warning }
  })
}

test "the warning starts just above a hundredth" with scenarios {
  expected = """
    Derivative 1 at 0.50505, from 2 of 2 sensors

    position  exact weight  roughly  integer
           0  -10000/10101    -0.99       -1
      1.0101   10000/10101     0.99        1

    Exact to degree  2
    Leading error    0.04251 f^(3)
    Noise gain       1.96
    Fixed point      sum(integer * sample) / 2^0
    Rounding error   0.0101 f^(1) + 0.0004294 f^(3)
    Accumulator      17 bits, signed, for 16-bit weights and 16-bit samples

    Tested 1 subset of 2 sensors, and found 1 accurate enough.
    The quietest of each size:
    sensors  noise gain  degree  leading error  positions
    2        1.96        2       0.04251 f^(3)  0 1.0101

    The quietest if a chosen sensor fails (--failed gives its weights):
    failed  noise gain  degree  leading error  positions
    0       -           -       -              none accurate enough
    1.0101  -           -       -              none accurate enough

    """
  with_tool(() => {
    expect run_command("0 1.0101 --shift 0") == CommandResult { stdout: expected, stderr: warning }
    expect run_command("0 1.01{"0".repeat(40)}1 --shift 0").stderr == warning
    expect run_command("0 0.98{"9".repeat(40)} --shift 0").stderr == warning
    for position in ["1.01", "0.99"] {
      outcome = run_command("0 {position} --shift 0")
      expect outcome.exit_code == 0 and outcome.stderr == ""
    }
  })
}
