// The text that the command prints.
import unicode
import ./formula { Formula }
import ./fraction { Fraction }
import ./grid { Grid }

pub fn describe(grid: Grid, formula: Formula) -> Text {
  [heading(grid, formula), weight_table(grid, formula), properties(formula)].join("\n")
}

fn heading(grid: Grid, formula: Formula) -> Text {
  sensors = "{formula.sensors.size} of {grid.positions.size} sensors"
  "Derivative {formula.order} at {grid.at.decimal_or_ratio()}, from {sensors}\n"
}

fn weight_table(grid: Grid, formula: Formula) -> Text {
  var rows: List<List<Text>> = [["position", "exact weight", "roughly"]]
  for i, weight in formula.weights().fractions() {
    position = grid.positions[formula.sensors[i]].decimal_or_ratio()
    rows.push([position, "{weight}", weight.approximate()])
  }

  unicode.format_table(rows, [:right, :right, :right])
}

fn properties(formula: Formula) -> Text {
  rows: List<List<Text>> = [
    ["Exact to degree", "{formula.degree()}"],
    ["Leading error", leading_error(formula)],
    ["Noise gain", formula.weights().noise_gain().approximate()],
  ]

  unicode.format_table(rows, [])
}

fn leading_error(formula: Formula) -> Text { term(formula.leading_error(), formula.degree() + 1) }

// Writes a multiple of a derivative of the measured profile f.
fn term(coefficient: Fraction, order: Int) -> Text { "{coefficient.approximate()} f^({order})" }
