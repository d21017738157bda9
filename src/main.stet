// weights POSITION... [OPTIONS]
import cli
import io
import system
import ./answer { Answer }
import ./coarse { has_large_term, is_too_coarse }
import ./options { Options }
import ./report
import ./search { Search }
import ./solve { solve }

// No search of more than 100,000,000 subsets starts, unless the command line has --max-sensors.
claim before Search.run(search) {
  search.length() <= 100_000_000
    or any cli.read<Options>(_, _, _, _, _) returned options { options.max_sensors is not none }
}

// Nor does one that has nothing to test.
claim before Search.run(search) { search.length() > 0 }

const coarse_warning = "weights: warning: the integers are too coarse; see Rounding error"

fn main() -> u8 {
  // A report comes with the warning if and only if its integers are too coarse.
  claim before report.describe(described) { solve(_) returned described }
  claim (io.print_error(coarse_warning) called) == any solve(_) returned solved {
    Answer { rounding_errors, chosen, search, .. } = solved
    has_large_term(rounding_errors, search.order, chosen.positions, search.grid.at)
  }

  options = cli.read<Options>("weights", prints_help: false) catch e {
    if e.reason is :help { return print(e.help.map(line => "{line}\n").join("")) }
    return cli.report(e)
  }

  solution = solve(options) catch refusal {
    return io.report(refusal.exit_code(), "weights: {system.unquoted_line(refusal.text())}")
  }

  exit_code = print(report.describe(solution))
  Answer { rounding_errors, chosen, search, .. } = solution
  if is_too_coarse(rounding_errors, search.order, chosen.positions, search.grid.at) {
    io.print_error(coarse_warning)
  }

  exit_code
}

// Returns the exit code.
fn print(output: Str) -> u8 {
  io.with_stdout(add => add(output)) catch e {
    return io.report(3, "weights: output was lost: {e}")
  }

  0
}
