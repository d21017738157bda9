// Tests of choosing by the total error.
import server/scenarios { CommandResult, run_command }
import ../main { by_total_error, chosen, report_at_30, tower_at_30, warning, with_tool }

test "with --noise, the least total error wins" with scenarios {
  expected = report_at_30(
    integers: [-27389, 23454, 3935],
    shift: 18,
    rounding_error: "6.294e-6 f^(1) - 4.344e-5 f^(2) - 9.358e-5 f^(3)",
    accumulator_bits: 32,
  )
  with_tool(() => {
    expect run_command("{tower_at_30} {by_total_error}") == CommandResult { stdout: expected }
  })
}

test "with --noise, --failed gives the subset that was offered" with scenarios {
  expected = """
    Derivative 1 at 30, from 3 of 7 sensors

    position  exact weight   roughly  integer
        16.2        -5/171  -0.02924   -15330
       24.75    -880/57627  -0.01527    -8006
        41.6        15/337   0.04451    23336

    Exact to degree  2
    Leading error    24.76 f^(3)
    Noise gain       0.003069
    Worst bias       0.1981
    Total error      0.1981
    Fixed point      sum(integer * sample) / 2^19
    Rounding error   -9.346e-6 f^(1) - 1.756e-5 f^(2) - 0.0001877 f^(3)
    Accumulator      32 bits, signed, for 16-bit weights and 16-bit samples

    Tested 57 subsets of 2 to 6 sensors, and found 42 accurate enough.
    The best of each size:
    sensors  noise gain  degree  leading error  worst bias  total error  positions
    3        0.003069    2       24.76 f^(3)    0.1981      0.1981       16.2 24.75 41.6
    4        0.007433    3       217.6 f^(4)    0.6604      0.6604       0.5 16.2 24.75 41.6
    5        0.1033      4       1171 f^(5)     4.368       4.368        0.5 7.85 16.2 24.75 41.6
    6        2.911       5       6167 f^(6)     69.36       69.36        0.5 2.3 7.85 16.2 24.75 41.6

    The best if a chosen sensor fails (--failed gives its weights):
    failed  noise gain  degree  leading error  worst bias  total error  positions
    16.2    0.003818    2       33.59 f^(3)    0.2688      0.2688       7.85 24.75 41.6
    24.75   0.003747    2       15.86 f^(3)    0.3604      0.3604       0.5 16.2 41.6
    41.6    0.1131      2       -105.7 f^(3)   2.661       2.661        0.5 16.2 24.75

    """
  with_tool(() => {
    expect run_command("{tower_at_30} --bound 8e-3 --noise 1/20 --failed 33.1")
      == CommandResult { stdout: expected }
  })
}

// The sensors at 1 and 2 have just the winner's total error.
test "a tie in total error goes to less noise gain" with scenarios {
  expected = """
    Derivative 1 at 0, from 2 of 3 sensors

    position  exact weight  roughly  integer
           1          -1/3  -0.3333   -21845
           4           1/3   0.3333    21845

    Exact to degree  1
    Leading error    2.5 f^(2)
    Noise gain       0.2222
    Worst bias       2.834
    Total error      2.873
    Fixed point      sum(integer * sample) / 2^16
    Rounding error   -1.526e-5 f^(1) - 3.815e-5 f^(2)
    Accumulator      32 bits, signed, for 16-bit weights and 16-bit samples

    Tested 4 subsets of 2 to 3 sensors, and found 4 accurate enough.
    The best of each size:
    sensors  noise gain  degree  leading error  worst bias  total error  positions
    2        0.2222      1       2.5 f^(2)      2.834       2.873        1 4
    3        10.5        2       -2.333 f^(3)   10          10.52        1 2 4

    The best if a chosen sensor fails (--failed gives its weights):
    failed  noise gain  degree  leading error  worst bias  total error  positions
    1       0.5         1       3 f^(2)        5           5.05         2 4
    4       2           1       1.5 f^(2)      2.5         2.873        1 2

    """
  with_tool(() => {
    expect run_command("1 2 4 --at 0 --degree 1 --bound 1 --noise 1")
      == CommandResult { stdout: expected }
    expect chosen("1 2 4 --at 0 --degree 1 --bound 1 --noise 0.{"9".repeat(40)}") == "1 2"
    expect chosen("{tower_at_30} --bound 0 --noise 0") == chosen(tower_at_30)
  })
}

test "every limit applies along with --noise" with scenarios {
  limits = "--max-error 0.7 --bound 0.01 --max-bias 0.02 --noise 0.1 --weight-bits 8"
  expected = """
    Derivative 2 at 3, from 4 of 6 sensors

    position  exact weight   roughly  integer
           0          5/54   0.09259       24
           4         -3/10      -0.3      -77
           6           2/9    0.2222       57
           9        -2/135  -0.01481       -4

    Exact to degree  3
    Leading error    0.25 f^(4)
    Noise gain       0.1482
    Worst bias       0.01875
    Total error      0.04282
    Fixed point      sum(integer * sample) / 2^8
    Rounding error   -0.007812 f^(1) - 0.007812 f^(2) - 0.03255 f^(3) - 0.03841 f^(4)
    Accumulator      24 bits, signed, for 8-bit weights and 16-bit samples

    Tested 42 subsets of 3 to 6 sensors, and found 9 accurate enough.
    The best of each size:
    sensors  noise gain  degree  leading error  worst bias  total error  positions
    4        0.1482      3       0.25 f^(4)     0.01875     0.04282      0 4 6 9
    5        0.2896      4       -0.675 f^(5)   0.016       0.05615      0 1.5 3 6 9
    6        3.186       5       -0.1125 f^(6)  0.004725    0.1786       0 1.5 3 4 6 9

    The best if a chosen sensor fails (--failed gives its weights):
    failed  noise gain  degree  leading error  worst bias  total error  positions
    0       1.114       4       -0.375 f^(5)   0.0096      0.106        1.5 3 4 6 9
    4       0.2896      4       -0.675 f^(5)   0.016       0.05615      0 1.5 3 6 9
    6       2.26        3       0.375 f^(4)    0.00375     0.1504       1.5 3 4 9
    9       1.821       3       0.25 f^(4)     0.0025      0.135        1.5 3 4 6

    """
  with_tool(() => {
    expect run_command("0 1.5 3 4 6 9 --at 3 --derivative 2 {limits}")
      == CommandResult { stdout: expected, stderr: warning }
  })
}
