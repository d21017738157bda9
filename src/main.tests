// What the tests in command/ share. They run the real main on a simulated machine, and each file
// there has the tests of one subject.
import server/scenarios { CommandResult, run_command }

pub const seven_sensors = "0.5 2.3 7.85 16.2 24.75 33.1 41.6"
pub const tower_at_30 = "{seven_sensors} --at 30"
pub const by_total_error = "--bound 0.008 --noise 0.05"
pub const warning = "weights: warning: the integers are too coarse; see Rounding error\n"

pub fn with_tool(scene: fn()) { scenarios.run(main, autostart: false, scene) }

pub fn refused(exit_code: u8, message: Str) -> CommandResult {
  CommandResult { exit_code, stderr: "weights: {message}\n" }
}

pub fn expect_invalid(arguments: Str, message: Str) {
  outcome = run_command(arguments)
  expect outcome.exit_code == 2 and outcome.stdout == ""
  expect outcome.stderr.contains(message)
}

// Returns the positions in the table of weights.
pub fn chosen(arguments: Str) -> Text {
  output = run_command(arguments).stdout
  table = output.split_text("\n\n").get(1) else panic("there's no table")
  table.lines()[1..].map(line => line.trim().cut(' ').0).join(" ")
}

// The report for `tower_at_30` and `by_total_error`, given all that a shift changes in it.
pub fn report_at_30(
  integers: [Int],
  shift: Int,
  rounding_error: Str,
  accumulator_bits: Int,
) -> Text {
  cells = integers.map(integer => "{integer}".pad_start("integer".size))
  """
    Derivative 1 at 30, from 3 of 7 sensors

    position  exact weight  roughly  integer
       24.75   -5880/56279  -0.1045  {cells[0]}
        33.1      254/2839  0.08947  {cells[1]}
        41.6       86/5729  0.01501  {cells[2]}

    Exact to degree  2
    Leading error    6.869 f^(3)
    Noise gain       0.01915
    Worst bias       0.05496
    Total error      0.05539
    Fixed point      sum(integer * sample) / 2^{shift}
    Rounding error   {rounding_error}
    Accumulator      {accumulator_bits} bits, signed, for 16-bit weights and 16-bit samples

    Tested 120 subsets of 2 to 7 sensors, and found 99 accurate enough.
    The best of each size:
    sensors  noise gain  degree  leading error  worst bias  total error  positions
    3        0.01915     2       6.869 f^(3)    0.05496     0.05539      24.75 33.1 41.6
    4        0.03472     3       15.83 f^(4)    0.07871     0.07925      16.2 24.75 33.1 41.6
    5        0.04119     4       71.7 f^(5)     0.125       0.1254       0.5 16.2 24.75 33.1 41.6
    6        0.05025     5       157.9 f^(6)    0.3587      0.3589       0.5 7.85 16.2 24.75 33.1 41.6
    7        0.05854     6       287.3 f^(7)    2.083       2.083        0.5 2.3 7.85 16.2 24.75 33.1 41.6

    The best if a chosen sensor fails (--failed gives its weights):
    failed  noise gain  degree  leading error  worst bias  total error  positions
    24.75   0.003863    2       27.82 f^(3)    0.2238      0.2238       16.2 33.1 41.6
    33.1    0.003069    2       24.76 f^(3)    0.1981      0.1981       16.2 24.75 41.6
    41.6    0.04091     2       -2.232 f^(3)   0.08642     0.08701      16.2 24.75 33.1

    """
}
