// Tests of where the sensors are, and of those that have failed.
import server/scenarios { CommandResult, run_command }
import ../main { chosen, refused, seven_sensors, with_tool }

test "a layout that has no weights is refused" with scenarios {
  too_few = refused(1, "a derivative needs more working sensors than its order")
  with_tool(() => {
    expect run_command("0.5 3 1/2") == refused(2, "two sensors are at 0.5")
    expect run_command("1 3 2 3 1") == refused(2, "two sensors are at 3")
    expect run_command("1 2 --failed 3") == refused(2, "--failed: there's no sensor at 3")
    expect run_command("1 2 --failed 2") == too_few
    expect run_command("1 2 -d 2") == too_few
    expect run_command("1 2 3 --derivative 2 --failed 2") == too_few
    expect run_command("1 2 -d {Int.max_value()}") == too_few
  })
}

test "--failed gives the subset that was offered for that failure" with scenarios {
  with_tool(() => {
    output = run_command(seven_sensors).stdout
    table = output.split_text("\n\n").last() else panic("there's no output")
    rows = table.lines()[2..].map(line => line.words().list())
    expect rows.map(row => row[0]).join(" ") == chosen(seven_sensors)
    for row in rows {
      expect not row[5..].has(row[0])
      expect chosen("{seven_sensors} --failed {row[0]}") == row[5..].join(" ")
    }
  })
}

test "several sensors may fail, and each is known by its value" with scenarios {
  with_tool(() => {
    expect chosen("0 1 2 3 4 5 6 --failed 6.0 --failed 2/2 --failed 1") == "0 2 5"
  })
}

test "a failed sensor is in no table, however its position is written" with scenarios {
  failed = each("-0.25", "-1/4", "-.250", "-25/100")
  with_tool(() => {
    output = run_command("3 -1/4 0.25 -2 7 --failed {failed}").stdout
    expect output.words().has("0.25") and not output.words().has("-0.25")
    expect run_command("3 -1/4 0.25 --failed -0.25{"0".repeat(30)}1").exit_code == 2
  })
}

test "a second number after --failed is one more sensor" with scenarios {
  expected = """
    Derivative 1 at 20, from 3 of 8 sensors

    position  exact weight   roughly  integer
         2.3   -1160/40479  -0.02866   -30049
        41.6       25/1834   0.01363    14294
        33.2       65/4326   0.01503    15755

    Exact to degree  2
    Leading error    55.14 f^(3)
    Noise gain       0.001233
    Fixed point      sum(integer * sample) / 2^20
    Rounding error   7.343e-6 f^(1) + 5.18e-5 f^(2) + 0.0007002 f^(3)
    Accumulator      32 bits, signed, for 16-bit weights and 16-bit samples

    Tested 120 subsets of 2 to 7 sensors, and found 99 accurate enough.
    The quietest of each size:
    sensors  noise gain  degree  leading error  positions
    3        0.001233    2       55.14 f^(3)    2.3 41.6 33.2
    4        0.009212    3       -121.3 f^(4)   7.85 16.2 33.1 41.6
    5        0.01019     4       -468.2 f^(5)   2.3 7.85 24.75 33.1 41.6
    6        0.03746     5       106.6 f^(6)    2.3 7.85 16.2 24.75 41.6 33.2
    7        1.363       6       20.01 f^(7)    2.3 7.85 16.2 24.75 33.1 41.6 33.2

    The quietest if a chosen sensor fails (--failed gives its weights):
    failed  noise gain  degree  leading error  positions
    2.3     0.003003    2       25.9 f^(3)     7.85 24.75 33.2
    41.6    0.002513    2       29.83 f^(3)    2.3 7.85 33.2
    33.2    0.001233    2       55.2 f^(3)     2.3 33.1 41.6

    """
  with_tool(() => {
    expect run_command("{seven_sensors} --at 20 --failed 0.5 33.2")
      == CommandResult { stdout: expected }
  })
}
