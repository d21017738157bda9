// These tests run the real main on a simulated machine.
import server/scenarios { CommandResult, run_command }

fn with_tool(scene: fn()) { scenarios.run(main, autostart: false, scene) }

fn refused(exit_code: u8, message: Str) -> CommandResult {
  CommandResult { exit_code, stderr: "weights: {message}\n" }
}

test "two sensors give the slope midway between them" with scenarios {
  expected = """
    Derivative 1 at 1, from 2 of 2 sensors

    position  exact weight  roughly  integer
         2.5           1/3   0.3333    21845
        -0.5          -1/3  -0.3333   -21845

    Exact to degree  2
    Leading error    0.375 f^(3)
    Noise gain       0.2222
    Fixed point      sum(integer * sample) / 2^16
    Rounding error   -1.526e-5 f^(1)
    Accumulator      32 bits, signed, for 16-bit weights and 16-bit samples

    """
  with_tool(() => {
    expect run_command("5/2 -.5") == CommandResult { stdout: expected }
  })
}

test "weights that are too large for the word are scaled down" with scenarios {
  expected = """
    Fixed point      sum(integer * sample) * 2^3
    Rounding error   none
    Accumulator      20 bits, signed, for 8-bit weights and 12-bit samples
    """
  with_tool(() => {
    expect run_command("0 0.001 --weight-bits 8 --sample-bits 12").stdout.contains(expected)
  })
}

test "a layout that has no weights is refused" with scenarios {
  too_few = refused(2, "a derivative needs more sensors than its order")
  with_tool(() => {
    expect run_command("0.5 3 1/2") == refused(2, "two sensors are at 0.5")
    expect run_command("1 2 -d 2") == too_few
    expect run_command("1 2 -d {Int.max_value()}") == too_few
  })
}

fn expect_invalid(arguments: Str, message: Str) {
  outcome = run_command(arguments)
  expect outcome.exit_code == 2 and outcome.stdout == ""
  expect outcome.stderr.contains(message)
}

test "an invalid argument is named" with scenarios {
  with_tool(() => {
    expect_invalid("1", "POSITION: give at least two")
    expect_invalid("1 2m", "has to be a number")
    expect_invalid("1 2 --at 1/0", "--at has to be a number")
    expect_invalid("1 2 --derivative 0", "--derivative")
    expect_invalid("1 2 --weight-bits 2", "--weight-bits")
    expect_invalid("1 2 --sample-bits 65", "--sample-bits")
  })
}
