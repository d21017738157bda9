// Tests of the help, and of arguments that are refused.
import server/scenarios { run_command }
import ../main { expect_invalid, with_tool }

test "help goes to standard output" with scenarios {
  with_tool(() => {
    outcome = run_command(each("--help", "-h"))
    expect outcome.exit_code == 0 and outcome.stderr == ""
    expect outcome.stdout.starts_with("usage: weights [options] [POSITION...]\nDerives exact")
    expect outcome.stdout.ends_with("\n  -h, --help\n")
    for name in ["bound", "max-bias", "noise"] { expect outcome.stdout.contains("--{name} NUMBER") }
    expect outcome.stdout.contains("--shift N")
  })
}

test "an invalid argument is named" with scenarios {
  with_tool(() => {
    expect_invalid("1", "POSITION: give at least two")
    expect_invalid("1 2m", "has to be a number")
    expect_invalid("1 2 --at 1/0", "--at has to be a number")
    expect_invalid("0 1 2 --at 1/2e1", "--at has to be a number")
    expect_invalid("0 1 2 --max-error 1e-1000", "--max-error has to be a number")
    expect_invalid("0 1 2 --degree 2e0", "--degree has to be an integer")
    expect_invalid("1 2 --derivative 0", "--derivative")
    expect_invalid("1 2 3 -d 2 --degree 1", "--degree is below --derivative")
    expect_invalid("1 2 --max-error -1", "can't be negative")
    expect_invalid("1 2 --bound -1e-9", "--bound: can't be negative")
    expect_invalid("1 2 --bound 1 --max-bias -1/3", "--max-bias: can't be negative")
    expect_invalid("1 2 --max-bias 0", "--max-bias needs --bound")
    expect_invalid("1 2 --bound 1 --noise -0.05", "--noise: can't be negative")
    expect_invalid("0 1 2 --noise 0.05", "--noise needs --bound")
    expect_invalid("1 2 --max-sensors 1", "--max-sensors")
    expect_invalid("1 2 --weight-bits 2", "--weight-bits")
    expect_invalid("1 2 --sample-bits 65", "--sample-bits")
  })
}
