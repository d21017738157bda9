// These tests run the real main on a simulated machine.
import server/scenarios { CommandResult, run_command }

fn with_tool(scene: fn()) { scenarios.run(main, autostart: false, scene) }

fn refused(exit_code: u8, message: Str) -> CommandResult {
  CommandResult { exit_code, stderr: "weights: {message}\n" }
}

test "two sensors give the slope midway between them" with scenarios {
  expected = """
    Derivative 1 at 1, from 2 of 2 sensors

    position  exact weight  roughly
         2.5           1/3   0.3333
        -0.5          -1/3  -0.3333

    Exact to degree  2
    Leading error    0.375 f^(3)
    Noise gain       0.2222

    """
  with_tool(() => {
    expect run_command("5/2 -.5") == CommandResult { stdout: expected }
  })
}

test "a layout that has no weights is refused" with scenarios {
  too_few = refused(2, "a derivative needs more sensors than its order")
  with_tool(() => {
    expect run_command("0.5 3 1/2") == refused(2, "two sensors are at 0.5")
    expect run_command("1 2 -d 2") == too_few
    expect run_command("1 2 -d {Int.max_value()}") == too_few
  })
}

fn expect_invalid(arguments: Str, message: Str) {
  outcome = run_command(arguments)
  expect outcome.exit_code == 2 and outcome.stdout == ""
  expect outcome.stderr.contains(message)
}

test "an invalid argument is named" with scenarios {
  with_tool(() => {
    expect_invalid("1", "POSITION: give at least two")
    expect_invalid("1 2m", "has to be a number")
    expect_invalid("1 2 --at 1/0", "--at has to be a number")
    expect_invalid("1 2 --derivative 0", "--derivative")
  })
}
