// Tests that numbers are read and used exactly, however they're written.
import server/scenarios { CommandResult, run_command }
import ../main { chosen, refused, with_tool }

test "an exponent is read wherever a decimal is, and changes nothing that's printed"
    with scenarios {
  with_tool(() => {
    tower = "-1.5e1 2.5e-1 785E-2 16.2e0 3e+1 --at 1e1 --failed 1/4"
    expect chosen(tower) == "-15 7.85 30"
    expect run_command(tower) == run_command("-15 0.25 7.85 16.2 30 --at 10 --failed 0.25")

    // The error of these two sensors is just the limit.
    expect chosen("0 0.03 0.06 0.09 0.12 --max-error 1.5e-4 --failed 6e-2") == "0.03 0.09"
    expect run_command("0 0.25 1 2.5e-1") == refused(2, "two sensors are at 0.25")
    expect chosen("-1e999 1e-999") == "-1{"0".repeat(999)} 0.{"0".repeat(998)}1"
  })
}

test "a long --at is used with all of its digits" with scenarios {
  tower = "-0.6 -0.5 -0.4 -0.3 -0.2 -0.1 0.0 0.1 0.2 0.3 0.4 0.5 --bound 0.008 --noise 0.05"
  expected = """
    Derivative 1 at -0.0000000000000002220446049250313, from 3 of 12 sensors

    position                                                    exact weight  roughly  integer
        -0.6   -45454545454545656404186295483/100000000000000000000000000000  -0.4545    -7447
        -0.4  -166666666666665926517983583229/300000000000000000000000000000  -0.5556    -9102
         0.5   151515151515151447865271234839/150000000000000000000000000000     1.01    16549

    Exact to degree  2
    Leading error    0.04333 f^(3)
    Noise gain       1.536
    Worst bias       0.0003467
    Total error      0.06196
    Fixed point      sum(integer * sample) / 2^14
    Rounding error   -3.052e-5 f^(1) + 3.052e-7 f^(2) - 1.373e-6 f^(3)
    Accumulator      32 bits, signed, for 16-bit weights and 16-bit samples

    Tested 4,083 subsets of 2 to 12 sensors, and found 4,017 accurate enough.
    The best of each size:
    sensors  noise gain  degree  leading error      worst bias  total error  positions
    3        1.536       2       0.04333 f^(3)      0.0003467   0.06196      -0.6 -0.4 0.5
    4        9.983       3       0.001667 f^(4)     0.0003601   0.158        -0.6 -0.4 -0.2 0.2
    5        10.4        4       -0.000255 f^(5)    0.000498    0.1613       -0.6 -0.3 0.3 0.4 0.5
    6        22.21       5       -5.889e-6 f^(6)    0.0003458   0.2357       -0.6 -0.5 -0.2 0.1 0.2 0.4
    7        27.23       6       4.365e-7 f^(7)     0.000373    0.261        -0.6 -0.5 -0.2 -0.1 0.2 0.4 0.5
    8        48.95       7       1.984e-8 f^(8)     0.0007928   0.3499       -0.6 -0.5 -0.4 -0.2 0.1 0.2 0.4 0.5
    9        62.08       8       -2.646e-10 f^(9)   0.0002572   0.394        -0.6 -0.5 -0.4 -0.1 0.1 0.2 0.3 0.4 0.5
    10       77.73       9       -7.937e-12 f^(10)  0.0003962   0.4409       -0.6 -0.5 -0.4 -0.3 -0.2 -0.1 0.1 0.3 0.4 0.5
    11       147.6       10      5.411e-14 f^(11)   0.0001196   0.6075       -0.6 -0.5 -0.3 -0.2 -0.1 0 0.1 0.2 0.3 0.4 0.5
    12       171.4       11      1.804e-15 f^(12)   0.0001774   0.6547       -0.6 -0.5 -0.4 -0.3 -0.2 -0.1 0 0.1 0.2 0.3 0.4 0.5

    The best if a chosen sensor fails (--failed gives its weights):
    failed  noise gain  degree  leading error  worst bias  total error  positions
    -0.6    2           2       0.04167 f^(3)  0.0003334   0.07072      -0.5 0.4 0.5
    -0.4    1.587       2       0.045 f^(3)    0.0003601   0.06299      -0.6 -0.3 0.5
    0.5     2.431       2       0.02833 f^(3)  0.0002267   0.07797      -0.5 -0.3 0.4

    """
  with_tool(() => {
    expect run_command("{tower} --at -2.220446049250313e-16") == CommandResult { stdout: expected }
  })
}

test "long positions are used with all of their digits, beside one that has failed" with scenarios {
  almost_zero = "-2.220446049250313e-16"
  positions = "-0.2 -0.1 0.30000000000000004 0.1 {almost_zero} 0.2 0.4"
  expected = """
    Derivative 1 at 0.25, from 3 of 7 sensors

               position                                                        exact weight  roughly  integer
    0.30000000000000004  125000000000000000000000000000000/12500000000000007500000000000001       10    20480
                    0.1                                                -10/5000000000000001   -2e-15        0
                    0.2                                 -24999999999999990/2500000000000001      -10   -20480

    Exact to degree  2
    Leading error    0.0004167 f^(3)
    Noise gain       200
    Worst bias       0.1251
    Total error      0.7181
    Fixed point      sum(integer * sample) / 2^11
    Rounding error   4e-16 f^(1) + 2e-17 f^(2) - 8.333e-19 f^(3)
    Accumulator      32 bits, signed, for 16-bit weights and 16-bit samples

    Tested 57 subsets of 2 to 6 sensors, and found 43 accurate enough.
    The best of each size:
    sensors  noise gain  degree  leading error    worst bias  total error  positions
    2        22.22       2       0.00375 f^(3)    1.125       1.15         0.1 0.4
    3        200         2       0.0004167 f^(3)  0.1251      0.7181       0.30000000000000004 0.1 0.2
    4        183.1       3       6.25e-5 f^(4)    0.3797      0.7759       -0.2 0.30000000000000004 0.1 0.2
    5        253.5       4       -4.688e-7 f^(5)  0.2813      0.8443       -0.1 0.30000000000000004 0.1 0.2 0.4
    6        245         5       -6.25e-8 f^(6)   0.419       0.8877       -0.2 -0.1 0.30000000000000004 0.1 0.2 0.4

    The best if a chosen sensor fails (--failed gives its weights):
    failed               noise gain  degree  leading error    worst bias  total error  positions
    0.30000000000000004  22.22       2       0.00375 f^(3)    1.125       1.15         0.1 0.4
    0.1                  200         2       0.0004167 f^(3)  0.1251      0.7181       -0.1 0.30000000000000004 0.2
    0.2                  22.22       2       0.00375 f^(3)    1.125       1.15         0.1 0.4

    """
  with_tool(() => {
    expect run_command("{positions} --at 0.25 --failed {almost_zero} --bound 300 --noise 0.05")
      == CommandResult { stdout: expected }
  })
}
