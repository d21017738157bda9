// weights POSITION... [OPTIONS]
import cli
import io
import system
import ./fixed_point { Logger, SampleBits, WeightBits }
import ./formula { Formula, Order }
import ./fraction { Fraction }
import ./grid { Grid }
import ./report

// Derives exact weights that estimate a derivative from unevenly spaced sensors, and converts them
// to small integers for a fixed-point logger.
data Options {
  positions: Positions,  // where each sensor is, as in 12, -0.75 or 10/3
  at: Fraction?,  // where to estimate (default: midway between the outermost sensors)
  derivative: Order = 1,  // which derivative to estimate
  weight_bits: WeightBits = 16,  // the width of the logger's signed weights
  sample_bits: SampleBits = 16,  // the width of its readings, signed or unsigned
}

type Positions = List<Fraction> where it.size >= 2, "give at least two"

Options is cli.Cli {
  positions as "POSITION"
  at as "--at POSITION"
  derivative as "-d --derivative N"
  weight_bits as "--weight-bits N"
  sample_bits as "--sample-bits N"
}

type Refusal = repeated_position(Fraction) | too_few_sensors

Refusal is Shown {
  fn text(self) -> Text {
    match self {
      :repeated_position(position) => "two sensors are at {position.decimal_or_ratio()}"
      :too_few_sensors => "a derivative needs more sensors than its order"
    }
  }
}

fn find_position(positions: [Fraction], wanted: Fraction) -> Size? {
  positions.find_where(position => position.compare(wanted) == 0)
}

fn middle(positions: Positions) -> Fraction {
  var lowest = positions[0], highest = positions[0]
  for position in positions {
    if position.compare(lowest) < 0 { lowest = position }
    if position.compare(highest) > 0 { highest = position }
  }

  lowest.midpoint(highest)
}

fn run(options: Options) -> Text {
  positions = options.positions
  for i, position in positions {
    if find_position(positions[..i], position) is not none {
      fail Refusal.repeated_position(position)
    }
  }

  if positions.size <= options.derivative { fail Refusal.too_few_sensors }

  grid = Grid(positions, options.at else middle(positions))
  sensors = List.filled_by(positions.size, i => Size(i))
  logger = Logger { weight_bits: options.weight_bits, sample_bits: options.sample_bits }
  report.describe(grid, Formula(grid, options.derivative, sensors), logger)
}

fn main() -> u8 {
  options = cli.read<Options>("weights") catch e { return cli.report(e) }
  output = run(options) catch refusal {
    return io.report(2, "weights: {system.unquoted_line(refusal.text())}")
  }

  io.with_stdout(add => add(output)) catch e {
    return io.report(3, "weights: output was lost: {e}")
  }

  0
}
