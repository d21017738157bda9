// Tests of --shift.
import server/scenarios { CommandResult, run_command }
import ../main {
  by_total_error, chosen, expect_invalid, refused, report_at_30, seven_sensors, tower_at_30,
  warning, with_tool,
}

test "--shift sets the scale, and the accumulator follows it" with scenarios {
  expected = """
    Derivative 1 at 1, from 2 of 3 sensors

    position  exact weight  roughly  integer
           0          -1/2     -0.5       -8
           2           1/2      0.5        8

    Exact to degree  2
    Leading error    0.1667 f^(3)
    Noise gain       0.5
    Fixed point      sum(integer * sample) / 2^4
    Rounding error   none
    Accumulator      16 bits, signed, for 8-bit weights and 12-bit samples

    Tested 4 subsets of 2 to 3 sensors, and found 2 accurate enough.
    The quietest of each size:
    sensors  noise gain  degree  leading error  positions
    2        0.5         2       0.1667 f^(3)   0 2
    3        0.5         2       0.1667 f^(3)   0 1 2

    The quietest if a chosen sensor fails (--failed gives its weights):
    failed  noise gain  degree  leading error  positions
    0       -           -       -              none accurate enough
    2       -           -       -              none accurate enough

    """
  with_tool(() => {
    expect run_command("0 1 2 --shift 4 --weight-bits 8 --sample-bits 12")
      == CommandResult { stdout: expected }
  })
}

test "a shift of zero divides by 2^0" with scenarios {
  expected = """
    Derivative 1 at 0.1, from 3 of 3 sensors

    position  exact weight  roughly  integer
           0         -20/3   -6.667       -7
         0.1             5        5        5
         0.3           5/3    1.667        2

    Exact to degree  2
    Leading error    0.003333 f^(3)
    Noise gain       72.22
    Fixed point      sum(integer * sample) / 2^0
    Rounding error   0.1 f^(1) + 0.005 f^(2) + 0.0005 f^(3)
    Accumulator      20 bits, signed, for 16-bit weights and 16-bit samples

    Tested 4 subsets of 2 to 3 sensors, and found 1 accurate enough.
    The quietest of each size:
    sensors  noise gain  degree  leading error   positions
    3        72.22       2       0.003333 f^(3)  0 0.1 0.3

    The quietest if a chosen sensor fails (--failed gives its weights):
    failed  noise gain  degree  leading error  positions
    0       -           -       -              none accurate enough
    0.1     -           -       -              none accurate enough
    0.3     -           -       -              none accurate enough

    """
  with_tool(() => {
    expect run_command("0 0.1 0.3 --at 0.1 --shift 0")
      == CommandResult { stdout: expected, stderr: warning }
  })
}

test "a negative shift multiplies" with scenarios {
  expected = """
    Derivative 1 at 0.001, from 3 of 3 sensors

    position  exact weight  roughly  integer
           0       -2000/3   -666.7     -167
       0.001           500      500      125
       0.003         500/3    166.7       42

    Exact to degree  2
    Leading error    3.333e-7 f^(3)
    Noise gain       7.222e5
    Fixed point      sum(integer * sample) * 2^2
    Rounding error   0.004 f^(1) + 2e-6 f^(2) + 2e-9 f^(3)
    Accumulator      25 bits, signed, for 16-bit weights and 16-bit samples

    Tested 4 subsets of 2 to 3 sensors, and found 1 accurate enough.
    The quietest of each size:
    sensors  noise gain  degree  leading error   positions
    3        7.222e5     2       3.333e-7 f^(3)  0 0.001 0.003

    The quietest if a chosen sensor fails (--failed gives its weights):
    failed  noise gain  degree  leading error  positions
    0       -           -       -              none accurate enough
    0.001   -           -       -              none accurate enough
    0.003   -           -       -              none accurate enough

    """
  with_tool(() => {
    expect run_command("0 0.001 0.003 --at 0.001 --shift -2") == CommandResult { stdout: expected }
  })
}

test "at a given shift, the weights are still rounded together" with scenarios {
  expected = """
    Derivative 2 at 3, from 3 of 3 sensors

    position  exact weight  roughly  integer
           0           1/9   0.1111       29
           3          -2/9  -0.2222      -57
           6           1/9   0.1111       28

    Exact to degree  3
    Leading error    0.75 f^(4)
    Noise gain       0.07407
    Fixed point      sum(integer * sample) / 2^8
    Rounding error   -0.01172 f^(1) + 0.001953 f^(2) - 0.01758 f^(3) + 0.001465 f^(4)
    Accumulator      23 bits, signed, for 8-bit weights and 16-bit samples

    Tested 1 subset of 3 sensors, and found 1 accurate enough.
    The quietest of each size:
    sensors  noise gain  degree  leading error  positions
    3        0.07407     3       0.75 f^(4)     0 3 6

    The quietest if a chosen sensor fails (--failed gives its weights):
    failed  noise gain  degree  leading error  positions
    0       -           -       -              none accurate enough
    3       -           -       -              none accurate enough
    6       -           -       -              none accurate enough

    """
  with_tool(() => {
    expect run_command("0 3 6 --derivative 2 --shift 8 --weight-bits 8")
      == CommandResult { stdout: expected, stderr: warning }
  })
}

test "a shift may take an integer to the word's most negative value" with scenarios {
  expected = """
    Derivative 2 at 1, from 3 of 3 sensors

    position  exact weight  roughly  integer
           0             1        1       64
           1            -2       -2     -128
           2             1        1       64

    Exact to degree  3
    Leading error    0.08333 f^(4)
    Noise gain       6
    Fixed point      sum(integer * sample) / 2^6
    Rounding error   none
    Accumulator      24 bits, signed, for 8-bit weights and 16-bit samples

    Tested 1 subset of 3 sensors, and found 1 accurate enough.
    The quietest of each size:
    sensors  noise gain  degree  leading error  positions
    3        6           3       0.08333 f^(4)  0 1 2

    The quietest if a chosen sensor fails (--failed gives its weights):
    failed  noise gain  degree  leading error  positions
    0       -           -       -              none accurate enough
    1       -           -       -              none accurate enough
    2       -           -       -              none accurate enough

    """
  with_tool(() => {
    expect run_command("0 1 2 --derivative 2 --weight-bits 8 --shift 6")
      == CommandResult { stdout: expected }
  })
}

test "the tower at 30 m takes the logger's shift" with scenarios {
  expected = report_at_30(
    integers: [-6847, 5863, 984],
    shift: 16,
    rounding_error: "6.866e-6 f^(1) + 0.0002291 f^(2) + 0.0007689 f^(3)",
    accumulator_bits: 30,
  )
  with_tool(() => {
    expect run_command("{tower_at_30} {by_total_error} --shift 16")
      == CommandResult { stdout: expected }
  })
}

test "its fallback is on the same scale" with scenarios {
  expected = """
    Derivative 1 at 30, from 3 of 7 sensors

    position  exact weight   roughly  integer
        16.2    -735/21463  -0.03424    -2244
        33.1      -44/2873  -0.01532    -1004
        41.6      107/2159   0.04956     3248

    Exact to degree  2
    Leading error    27.82 f^(3)
    Noise gain       0.003863
    Worst bias       0.2238
    Total error      0.2238
    Fixed point      sum(integer * sample) / 2^16
    Rounding error   -6.714e-5 f^(1) + 0.0004202 f^(2) - 0.001742 f^(3)
    Accumulator      29 bits, signed, for 16-bit weights and 16-bit samples

    Tested 57 subsets of 2 to 6 sensors, and found 42 accurate enough.
    The best of each size:
    sensors  noise gain  degree  leading error  worst bias  total error  positions
    3        0.003863    2       27.82 f^(3)    0.2238      0.2238       16.2 33.1 41.6
    4        0.004904    3       184.5 f^(4)    0.5432      0.5432       0.5 16.2 33.1 41.6
    5        0.03014     4       695.2 f^(5)    2.454       2.454        0.5 7.85 16.2 33.1 41.6
    6        0.5289      5       2759 f^(6)     29.89       29.89        0.5 2.3 7.85 16.2 33.1 41.6

    The best if a chosen sensor fails (--failed gives its weights):
    failed  noise gain  degree  leading error  worst bias  total error  positions
    16.2    0.007123    2       48.27 f^(3)    0.3901      0.3902       7.85 33.1 41.6
    33.1    0.003747    2       15.86 f^(3)    0.3604      0.3604       0.5 16.2 41.6
    41.6    0.01651     2       -45.48 f^(3)   1.068       1.068        0.5 16.2 33.1

    """
  with_tool(() => {
    expect run_command("{tower_at_30} {by_total_error} --shift 16 --failed 24.75")
      == CommandResult { stdout: expected }
  })
}

test "so is the tower at 2 m" with scenarios {
  expected = """
    Derivative 1 at 2, from 3 of 7 sensors

    position  exact weight  roughly  integer
         0.5      -205/441  -0.4649   -30465
         2.3       145/333   0.4354    28537
        7.85      160/5439  0.02942     1928

    Exact to degree  2
    Leading error    1.245 f^(3)
    Noise gain       0.4066
    Worst bias       0.00996
    Total error      0.03341
    Fixed point      sum(integer * sample) / 2^16
    Rounding error   2.136e-5 f^(1) + 2.335e-5 f^(2) + 6.278e-5 f^(3)
    Accumulator      32 bits, signed, for 16-bit weights and 16-bit samples

    Tested 120 subsets of 2 to 7 sensors, and found 99 accurate enough.
    The best of each size:
    sensors  noise gain  degree  leading error  worst bias  total error  positions
    3        0.4066      2       1.245 f^(3)    0.00996     0.03341      0.5 2.3 7.85
    4        0.3781      3       -12.44 f^(4)   0.0227      0.03822      0.5 2.3 7.85 41.6
    5        0.3078      4       36.18 f^(5)    0.04924     0.05651      0.5 2.3 7.85 16.2 41.6
    6        0.2791      5       -189.6 f^(6)   0.1398      0.1422       0.5 2.3 7.85 16.2 33.1 41.6
    7        0.2464      6       625.4 f^(7)    0.512       0.5126       0.5 2.3 7.85 16.2 24.75 33.1 41.6

    The best if a chosen sensor fails (--failed gives its weights):
    failed  noise gain  degree  leading error  worst bias  total error  positions
    0.5     0.1683      2       -14.85 f^(3)   0.2859      0.2866       2.3 7.85 16.2
    2.3     0.07411     2       -8.832 f^(3)   0.1827      0.1833       0.5 7.85 16.2
    7.85    0.5209      2       2.915 f^(3)    0.02332     0.04297      0.5 2.3 16.2

    """
  with_tool(() => {
    expect run_command("{seven_sensors} --at 2 {by_total_error} --shift 16")
      == CommandResult { stdout: expected }
  })
}

test "the program's own shift prints the same report, and the next overflows" with scenarios {
  tower = "{tower_at_30} {by_total_error}"
  reason = "makes an integer too large for --weight-bits 16; without it, the scale is 2^18"
  with_tool(() => {
    expect run_command("{tower} --shift 18") == run_command(tower)
    expect run_command("{tower} --shift 19") == refused(1, "--shift 19 {reason}")

    // These sensors would fit, but a shift never changes the choice.
    expect chosen("{tower} --shift 19 --failed 24.75") == "16.2 33.1 41.6"
  })
}

test "a shift whose integers the logger couldn't use is refused" with scenarios {
  too_large = "makes an integer too large for --weight-bits 8; without it, the scale is 2^7"
  too_small = "rounds every weight to zero; without it, the scale is 2^7"
  with_tool(() => {
    for shift in [8, 255] {
      expect run_command("0 1 2 --weight-bits 8 --shift {shift}")
        == refused(1, "--shift {shift} {too_large}")
    }

    for shift in [0, -255] {
      expect run_command("0 1 2 --weight-bits 8 --shift {shift}")
        == refused(1, "--shift {shift} {too_small}")
    }
  })
}

test "a fallback that was offered may not fit the shift" with scenarios {
  reason = "makes an integer too large for --weight-bits 16; without it, the scale is 2^15"
  with_tool(() => {
    expect run_command("{seven_sensors} --at 2 {by_total_error} --shift 16 --failed 7.85")
      == refused(1, "--shift 16 {reason}")
  })
}

test "a shift is read as the other whole numbers are, from -255 to 255" with scenarios {
  with_tool(() => {
    expect run_command("0 1e77 --shift 255").stdout.contains("sample) / 2^255\n")
    expect run_command("0 1e-77 --shift -255").stdout.contains("sample) * 2^255\n")
    expect run_command("0 1 2 --shift=+04") == run_command("0 1 2 --shift 4")
    for shift in ["256", "-256", "1.5", "4.0", "1e1", "8/2", "x", "9".repeat(20), ""] {
      expect_invalid("0 1 2 --shift {shift}", "--shift")
    }
  })
}

test "every other refusal comes before that of a shift" with scenarios {
  tower = each("0 1 1", "0 1 -d 2", "0 1 --at 0", "0 1 2 --bound 1 --max-bias 0")
  with_tool(() => {
    expect run_command("{tower} --shift 255") == run_command(tower)
  })
}
