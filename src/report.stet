// The text that the command prints.
import unicode
import ./fixed_point { FixedPoint, Logger }
import ./formula { Formula }
import ./fraction { Fraction }
import ./grid { Grid }
import ./search { Search, Standings, fewest_sensors }

pub fn describe(search: Search, standings: Standings, formula: Formula, logger: Logger) -> Text {
  proved require search.is_finished(standings)

  fixed = FixedPoint(formula.weights(), logger.weight_bits)
  sections = [
    heading(search.grid, formula),
    weight_table(search.grid, formula, fixed),
    properties(formula, fixed, logger),
    size_table(search, standings),
    failure_table(search, standings, formula),
  ]

  sections.join("\n")
}

fn heading(grid: Grid, formula: Formula) -> Text {
  sensors = "{formula.sensors.size} of {grid.positions.size} sensors"
  "Derivative {formula.order} at {grid.at.decimal_or_ratio()}, from {sensors}\n"
}

fn weight_table(grid: Grid, formula: Formula, fixed: FixedPoint) -> Text {
  var rows: List<List<Text>> = [["position", "exact weight", "roughly", "integer"]]
  for i, weight in formula.weights().fractions() {
    position = grid.positions[formula.sensors[i]].decimal_or_ratio()
    rows.push([position, "{weight}", weight.approximate(), "{fixed.integers[i]}"])
  }

  unicode.format_table(rows, [:right, :right, :right, :right])
}

fn properties(formula: Formula, fixed: FixedPoint, logger: Logger) -> Text {
  scale = if fixed.shift >= 0 { "/ 2^{fixed.shift}" } else { "* 2^{-fixed.shift}" }
  widths = "{logger.weight_bits}-bit weights and {logger.sample_bits}-bit samples"
  rows: List<List<Text>> = [
    ["Exact to degree", "{formula.degree()}"],
    ["Leading error", leading_error(formula)],
    ["Noise gain", formula.noise_gain().approximate()],
    ["Fixed point", "sum(integer * sample) {scale}"],
    ["Rounding error", rounding_error(formula, fixed)],
    ["Accumulator", "{fixed.accumulator_bits(logger.sample_bits)} bits, signed, for {widths}"],
  ]

  unicode.format_table(rows, [])
}

fn leading_error(formula: Formula) -> Text { term(formula.leading_error(), formula.degree() + 1) }

// The errors that the integers make up to the degree at which the exact weights make none.
fn rounding_error(formula: Formula, fixed: FixedPoint) -> Text {
  var terms = List<Text>()
  for power in 1..=formula.degree() {
    coefficient = formula.error_term(fixed.weights(), power)
    if not coefficient.numerator.is_zero() { terms.push(term(coefficient, power)) }
  }

  if terms.is_empty() { "none" } else { terms.join(" + ").replace("+ -", "- ") }
}

fn size_table(search: Search, standings: Standings) -> Text {
  proved require search.is_finished(standings)

  fewest = fewest_sensors(search.order, search.accuracy)
  most = min(search.max_sensors, search.working.size)
  var rows: List<List<Text>> = [comparison_header("sensors")]
  for size in fewest..=most {
    if search.best(standings, :of_size(size)) is some(winner) {
      rows.push(comparison_row("{size}", search, winner))
    }
  }

  sizes = if fewest == most { "{most}" } else { "{fewest} to {most}" }
  tested = "Tested {standings.tested_count.with_noun("subset", "subsets")} of {sizes} sensors"
  accurate = "found {standings.accurate_count.with_commas()} accurate enough"
  "{tested}, and {accurate}.\nThe quietest of each size:\n{unicode.format_table(rows, [])}"
}

// Losing a sensor that wasn't chosen changes nothing, so those have no rows.
fn failure_table(search: Search, standings: Standings, chosen: Formula) -> Text {
  proved require search.is_finished(standings)

  var rows: List<List<Text>> = [comparison_header("failed")]
  for sensor in chosen.sensors {
    position = search.grid.positions[sensor].decimal_or_ratio()
    if search.best(standings, :without(sensor)) is some(winner) {
      rows.push(comparison_row(position, search, winner))
    } else {
      rows.push([position, "-", "-", "-", "none accurate enough"])
    }
  }

  "The quietest if a chosen sensor fails (--failed gives its weights):\n{unicode.format_table(rows, [])}"
}

fn comparison_header(label: Str) -> List<Text> {
  [label, "noise gain", "degree", "leading error", "positions"]
}

fn comparison_row(label: Str, search: Search, sensors: [Size]) -> List<Text> {
  formula = Formula(search.grid, search.order, sensors)
  noise_gain = formula.noise_gain().approximate()
  positions = sensors.map(sensor => search.grid.positions[sensor].decimal_or_ratio()).join(" ")
  [label, noise_gain, "{formula.degree()}", leading_error(formula), positions]
}

// Writes a multiple of a derivative of the measured profile f.
fn term(coefficient: Fraction, order: Int) -> Text { "{coefficient.approximate()} f^({order})" }
