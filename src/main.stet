// weights POSITION... [OPTIONS]
import cli
import io
import ./options { Options }
import ./output { coarse_warning }
import ./report
import ./search { Search }
import ./solve { solve }

// No search of more than 100,000,000 subsets starts, unless the command line has --max-sensors.
claim before Search.run(search) {
  search.length() <= 100_000_000
    or any cli.read<Options>(_, _, _, _, _) returned options { options.max_sensors is not none }
}

// Nor does one that has nothing to test.
claim before Search.run(search) { search.length() > 0 }

fn main() -> u8 {
  // A report comes with the warning if and only if its integers are too coarse.
  claim before report.describe(described) { solve(_) returned described }
  claim (io.print_error(coarse_warning) called)
    == any solve(_) returned solved { solved.is_too_coarse }

  options = cli.read<Options>("weights", prints_help: false) catch e {
    return output.help_or_complain(e)
  }

  answer = solve(options) catch refusal { return output.refuse(refusal) }
  exit_code = output.print(report.describe(answer))
  if answer.is_too_coarse { io.print_error(coarse_warning) }
  exit_code
}
