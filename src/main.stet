// weights POSITION... [OPTIONS]
import cli
import io
import system
import ./fixed_point { Logger, SampleBits, WeightBits }
import ./formula { Formula, Order, is_ascending }
import ./fraction { Fraction }
import ./grid { Grid, are_distinct }
import ./report
import ./search { Accuracy, ErrorLimit, Search, default_max_sensors }

// Derives exact weights that estimate a derivative from unevenly spaced sensors, and converts them
// to small integers for a fixed-point logger.
data Options {
  positions: Positions,  // where each sensor is, as in 12, -0.75 or 10/3
  at: Fraction?,  // where to estimate (default: midway between the outermost sensors)
  derivative: Order = 1,  // which derivative to estimate
  degree: Int?,  // be exact up to this degree (default: one above the derivative)
  max_error: ErrorLimit?,  // limit the error's coefficient for the next degree
  max_sensors: SensorCount?,  // use at most N sensors (default: all, if there are up to 20)
  failed: List<Fraction>,  // leave out the sensor at this position
  weight_bits: WeightBits = 16,  // the width of the logger's signed weights
  sample_bits: SampleBits = 16,  // the width of its readings, signed or unsigned
} where (degree else derivative) >= derivative, "--degree is below --derivative"

type Positions = List<Fraction> where it.size >= 2, "give at least two"
type SensorCount = Int where it >= 2

Options is cli.Cli {
  positions as "POSITION"
  at as "--at POSITION"
  derivative as "-d --derivative N"
  degree as "--degree N"
  max_error as "--max-error NUMBER"
  max_sensors as "--max-sensors N"
  failed as "--failed POSITION"
  weight_bits as "--weight-bits N"
  sample_bits as "--sample-bits N"
}

type Refusal =
  | repeated_position(Fraction)
  | no_such_sensor(Fraction)
  | too_few_sensors
  | not_accurate(Accuracy)

Refusal is Shown {
  fn text(self) -> Text {
    match self {
      :repeated_position(position) => "two sensors are at {position.decimal_or_ratio()}"
      :no_such_sensor(position) => "--failed: there's no sensor at {position.decimal_or_ratio()}"
      :too_few_sensors => "a derivative needs more working sensors than its order"
      :not_accurate(accuracy) => {
        error = if accuracy.max_error is none { "" } else { " and within --max-error" }
        "no tested subset is exact to --degree {accuracy.degree}{error}"
      }
    }
  }
}

table Refusal.exit_code(self) -> u8 {
  :too_few_sensors or :not_accurate(_)        => 1
  :repeated_position(_) or :no_such_sensor(_) => 2
}

fn has_position(positions: [Fraction], wanted: Fraction) -> Bool {
  positions.any(position => position.compare(wanted) == 0)
}

fn middle(positions: Positions) -> Fraction {
  var lowest = positions[0], highest = positions[0]
  for position in positions {
    if position.compare(lowest) < 0 { lowest = position }
    if position.compare(highest) > 0 { highest = position }
  }

  lowest.midpoint(highest)
}

fn working_sensors(positions: [Fraction], failed: [Fraction]) -> List<Size> {
  claim if succeeds {
    every sensor in result {
      sensor < positions.size and not has_position(failed, positions[sensor])
    }
  }

  claim if succeeds { is_ascending(result) }

  for position in failed {
    if not has_position(positions, position) { fail Refusal.no_such_sensor(position) }
  }

  var working = List<Size>()
  for sensor, position in positions {
    if not has_position(failed, position) { working.push(sensor) }
  }

  working
}

// The defaults count the failed sensors too, so that --failed gives the very subset that was
// offered for that failure.
fn plan(options: Options) -> Search {
  claim if succeeds {
    are_distinct(result.grid.positions) and is_ascending(result.working)
  }

  positions = options.positions
  for i, position in positions {
    invariant are_distinct(positions[..i])

    if has_position(positions[..i], position) { fail Refusal.repeated_position(position) }
  }

  working = working_sensors(positions, options.failed)
  order = options.derivative
  if working.size <= order { fail Refusal.too_few_sensors }

  grid = Grid(positions, options.at else middle(positions))
  accuracy = Accuracy { degree: options.degree else (order + 1), max_error: options.max_error }
  max_sensors = options.max_sensors else default_max_sensors(positions.size, accuracy.degree)
  Search { grid, order, accuracy, working, max_sensors }
}

fn run(options: Options) -> Text {
  search = plan(options)
  standings = search.run()
  chosen = search.best(standings, :overall) else fail Refusal.not_accurate(search.accuracy)
  logger = Logger { weight_bits: options.weight_bits, sample_bits: options.sample_bits }
  report.describe(search, standings, Formula(search.grid, search.order, chosen), logger)
}

fn main() -> u8 {
  options = cli.read<Options>("weights") catch e { return cli.report(e) }
  output = run(options) catch refusal {
    return io.report(refusal.exit_code(), "weights: {system.unquoted_line(refusal.text())}")
  }

  io.with_stdout(add => add(output)) catch e {
    return io.report(3, "weights: output was lost: {e}")
  }

  0
}
