// Writes to standard output and standard error. Each u8 that's returned is an exit code.
import cli
import io
import system
import ./refusal { Refusal }

pub fn print(text: Str) -> u8 {
  io.with_stdout(add => add(text)) catch e { return io.report(3, "weights: output was lost: {e}") }

  0
}

// The help goes through `print`, so that losing it is reported as losing a report is.
pub fn help_or_complain(error: cli.Error) -> u8 {
  if error.reason is :help { return print(error.help.map(line => "{line}\n").join("")) }
  cli.report(error)
}

pub fn refuse(refusal: Refusal) -> u8 {
  io.report(refusal.exit_code(), "weights: {system.unquoted_line(refusal.text())}")
}

pub const coarse_warning = "weights: warning: the integers are too coarse; see Rounding error"
