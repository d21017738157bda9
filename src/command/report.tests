// Tests of the report, with the scale that the program picks.
import server/scenarios { CommandResult, run_command }
import ../main { with_tool }

test "two sensors give the slope midway between them" with scenarios {
  expected = """
    Derivative 1 at 1, from 2 of 2 sensors

    position  exact weight  roughly  integer
         2.5           1/3   0.3333    21845
        -0.5          -1/3  -0.3333   -21845

    Exact to degree  2
    Leading error    0.375 f^(3)
    Noise gain       0.2222
    Fixed point      sum(integer * sample) / 2^16
    Rounding error   -1.526e-5 f^(1) - 5.722e-6 f^(3)
    Accumulator      32 bits, signed, for 16-bit weights and 16-bit samples

    Tested 1 subset of 2 sensors, and found 1 accurate enough.
    The quietest of each size:
    sensors  noise gain  degree  leading error  positions
    2        0.2222      2       0.375 f^(3)    2.5 -0.5

    The quietest if a chosen sensor fails (--failed gives its weights):
    failed  noise gain  degree  leading error  positions
    2.5     -           -       -              none accurate enough
    -0.5    -           -       -              none accurate enough

    """
  with_tool(() => {
    expect run_command("5/2 -.5") == CommandResult { stdout: expected }
  })
}

test "a third derivative beyond the sensors, in the widest words" with scenarios {
  widest = "--weight-bits 64 --sample-bits 64"
  expected = """
    Derivative 3 at 13, from 5 of 6 sensors

    position  exact weight  roughly               integer
        10/3    -2673/3250  -0.8225  -3792934377617356267
           0        29/300  0.09667    445796315114647497
         7.5     -608/1125  -0.5404  -2492360088181201640
           5           6/5      1.2   5534023222112865485
          12        31/468  0.06624    305474928571044925

    Exact to degree  4
    Leading error    -25.59 f^(5)
    Noise gain       2.422
    Fixed point      sum(integer * sample) / 2^62
    Rounding error   3.614e-19 f^(1) - 4.999e-18 f^(2) + 2.723e-17 f^(3) - 9.643e-17 f^(4) + 2.593e-16 f^(5)
    Accumulator      128 bits, signed, for 64-bit weights and 64-bit samples

    Tested 22 subsets of 4 to 6 sensors, and found 7 accurate enough.
    The quietest of each size:
    sensors  noise gain  degree  leading error  positions
    5        2.422       4       -25.59 f^(5)   10/3 0 7.5 5 12
    6        520.7       5       -81.25 f^(6)   10/3 0 7.5 1/7 5 12

    The quietest if a chosen sensor fails (--failed gives its weights):
    failed  noise gain  degree  leading error  positions
    10/3    14.28       4       -29.98 f^(5)   0 7.5 1/7 5 12
    0       2.559       4       -25.42 f^(5)   10/3 7.5 1/7 5 12
    7.5     98.67       4       -37.24 f^(5)   10/3 0 1/7 5 12
    5       36.19       4       -32.68 f^(5)   10/3 0 7.5 1/7 12
    12      340.4       4       -47.03 f^(5)   10/3 0 7.5 1/7 5

    """
  with_tool(() => {
    expect run_command("10/3 0 7.5 1/7 5 12 --at 13 --derivative 3 {widest}")
      == CommandResult { stdout: expected }
  })
}

test "weights that are too large for the word are scaled down" with scenarios {
  expected = """
    Fixed point      sum(integer * sample) * 2^3
    Rounding error   none
    Accumulator      20 bits, signed, for 8-bit weights and 12-bit samples
    """
  with_tool(() => {
    expect run_command("0 0.001 --weight-bits 8 --sample-bits 12").stdout.contains(expected)
  })
}

// On (x - 39)^4 / 4!, the exact weights are off by -120.4, and the integers by -211.4.
test "the rounding error goes as far as the leading error's derivative" with scenarios {
  with_tool(() => {
    output = run_command("0.5 7.85 33.1 41.6 --at 39 --degree 3 --weight-bits 8").stdout
    expect output.contains("Leading error    -120.4 f^(4)\n")
    expect output.contains("0.03662 f^(1) - 0.7628 f^(2) + 9.678 f^(3) - 91.05 f^(4)\n")
  })
}
