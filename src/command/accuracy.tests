// Tests of --degree and --max-error, and of the refusal when no subset meets them.
import server/scenarios { CommandResult, run_command }
import ../main { chosen, refused, seven_sensors, tower_at_30, with_tool }

test "the accuracy that's asked for decides which sensors are chosen" with scenarios {
  with_tool(() => {
    expect chosen("0 1 2 3 4") == "0 4"
    expect chosen("0 1 2 3 4 --max-error 1/6") == "1 3"
    expect chosen("0 1 2 3 4 --max-error 0.16") == "0 1 3 4"
    expect chosen("4 3 2 1 0 --degree 4 --max-sensors {Int.max_value()}") == "4 3 1 0"
  })
}

test "--max-error limits the error's size exactly, whatever its sign" with scenarios {
  tower = "0 1 2 -d 2 --degree 2 --at {each(0, 2)}"  // The error is 1 at 0, and -1 at 2.
  with_tool(() => {
    expect chosen("{tower} --max-error 1") == "0 1 2"
    expect run_command("{tower} --max-error 0.{"9".repeat(40)}").exit_code == 1
  })
}

test "a subset of a higher degree meets a --max-error of zero" with scenarios {
  with_tool(() => {
    expect chosen("0 2 3 --at 1 --degree 1") == "0 3"
    expect chosen("0 2 3 --at 1 --degree 1 --max-error 0") == "0 2"
  })
}

test "a tighter --max-error can give a larger worst bias" with scenarios {
  expected = """
    Derivative 1 at 30, from 4 of 7 sensors

    position     exact weight   roughly  integer
         0.5   222700/9485469   0.02348    12309
        7.85  -152288/3314115  -0.04595   -24092
        16.2   -54285/3329813   -0.0163    -8547
        41.6   273239/7046595   0.03878    20330

    Exact to degree  3
    Leading error    284.6 f^(4)
    Noise gain       0.004432
    Worst bias       1.608
    Fixed point      sum(integer * sample) / 2^19
    Rounding error   2.079e-5 f^(1) - 0.000244 f^(2) + 0.002732 f^(3) - 0.01852 f^(4)
    Accumulator      32 bits, signed, for 16-bit weights and 16-bit samples

    Tested 120 subsets of 2 to 7 sensors, and found 68 accurate enough.
    The quietest of each size:
    sensors  noise gain  degree  leading error  worst bias  positions
    3        0.01114     2       -5.882 f^(3)   2.695       2.3 7.85 41.6
    4        0.004432    3       284.6 f^(4)    1.608       0.5 7.85 16.2 41.6
    5        0.03014     4       695.2 f^(5)    2.454       0.5 7.85 16.2 33.1 41.6
    6        0.04626     5       313.4 f^(6)    1.754       0.5 2.3 7.85 16.2 24.75 33.1
    7        0.05854     6       287.3 f^(7)    2.083       0.5 2.3 7.85 16.2 24.75 33.1 41.6

    The quietest if a chosen sensor fails (--failed gives its weights):
    failed  noise gain  degree  leading error  worst bias  positions
    0.5     0.005365    3       172 f^(4)      0.5623      2.3 16.2 33.1 41.6
    7.85    0.004904    3       184.5 f^(4)    0.5432      0.5 16.2 33.1 41.6
    16.2    0.005889    3       303.9 f^(4)    1.884       0.5 7.85 24.75 41.6
    41.6    0.03514     2       -5.225 f^(3)   0.1043      7.85 24.75 33.1

    """
  with_tool(() => {
    expect run_command("{tower_at_30} --bound 0.008 --max-error 7")
      == CommandResult { stdout: expected }
    expect run_command("{tower_at_30} --bound 0.008").stdout.contains("Worst bias       0.1981\n")
  })
}

test "accuracy that's out of reach is refused" with scenarios {
  with_tool(() => {
    expect run_command("0 1 --at 0") == refused(1, "no tested subset is exact to --degree 2")
    expect run_command("0 1 2 --max-error 0.16")
      == refused(1, "no tested subset is exact to --degree 2 and within --max-error")
    expect run_command("0 1 --degree {Int.max_value()}").exit_code == 1
  })
}

test "a refusal says so if larger subsets weren't tested" with scenarios {
  tower = List.filled_by(72, i => "{i * i}").join(" ")
  reason = "no subset of up to 3 sensors is exact to --degree 2 and within --max-error"
  refusal = refused(1, "{reason}; raise --max-sensors to test larger ones")
  with_tool(() => {
    expect run_command("0 1 2 3 4 --max-error 0.16 --max-sensors 3") == refusal
    expect run_command("{tower} --max-error 0") == refusal
  })
}

test "it doesn't advise larger subsets if there are too few sensors for the degree" with scenarios {
  tower = "{seven_sensors} --max-sensors 4"
  reason = "no subset of up to 4 sensors is exact to --degree 7"
  with_tool(() => {
    expect run_command("{tower} --degree 8")
      == refused(1, "no tested subset is exact to --degree 8")
    expect run_command("{tower} --degree 7 --failed 0.5")
      == refused(1, "no tested subset is exact to --degree 7")
    expect run_command("{tower} --degree 8 --max-error 1")
      == refused(1, "no tested subset is exact to --degree 8 and within --max-error")
    expect run_command("{tower} --degree 7")
      == refused(1, "{reason}; raise --max-sensors to test larger ones")
  })
}
