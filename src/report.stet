// The text that the command prints.
import unicode
import ./answer { Answer, Summary }
import ./figure
import ./fraction { Fraction }
import ./numeral { spells }

pub fn describe(answer: Answer) -> Text {
  sections = [
    heading(answer),
    weight_table(answer),
    properties(answer),
    size_table(answer),
    failure_table(answer),
  ]

  sections.join("\n")
}

fn heading(answer: Answer) -> Text {
  grid = answer.search.grid
  sensors = "{answer.chosen.sensors.size} of {grid.positions.size} sensors"
  "Derivative {answer.search.order} at {grid.at.decimal_or_ratio()}, from {sensors}\n"
}

fn weight_table(answer: Answer) -> Text {
  var rows: List<List<Text>> = [["position", "exact weight", "roughly", "integer"]]
  for i in 0..answer.weights.size { rows.push(weight_row(answer, i)) }

  unicode.format_table(rows, [:right, :right, :right, :right])
}

fn weight_row(answer: Answer, i: Size) -> List<Text> {
  claim result.size == 4
  claim spells(result[0], answer.chosen.positions[i].value())
  claim spells(result[1], answer.weights[i].value())
  claim result[3] == signed_decimal(answer.fixed.integers[i].value())

  position = answer.chosen.positions[i].decimal_or_ratio()
  weight = answer.weights[i]
  [position, weight.text(), figure.nearest(weight), answer.fixed.integers[i].decimal()]
}

fn properties(answer: Answer) -> Text {
  Answer { chosen, fixed, logger, .. } = answer
  scale = if fixed.shift >= 0 { "/ 2^{fixed.shift}" } else { "* 2^{-fixed.shift}" }
  widths = "{logger.weight_bits}-bit weights and {logger.sample_bits}-bit samples"
  var rows: List<List<Text>> = [
    ["Exact to degree", "{chosen.degree}"],
    ["Leading error", leading_error(chosen)],
    ["Noise gain", figure.nearest(chosen.noise_gain)],
  ]

  for (name, shown) in real_errors(chosen) { rows.push([name, shown]) }

  rows += [
    ["Fixed point", "sum(integer * sample) {scale}"],
    ["Rounding error", rounding_error(answer.rounding_errors)],
    ["Accumulator", "{fixed.accumulator_bits(logger.sample_bits)} bits, signed, for {widths}"],
  ]

  unicode.format_table(rows, [])
}

// The name and the figure of each error that the options ask for.
fn real_errors(summary: Summary) -> List<(Text, Text)> {
  var errors = List<(Text, Text)>()
  if summary.worst_bias is some(bias) { errors.push(("Worst bias", figure.rounded_up(bias))) }
  if summary.squared_error is some(square) {
    errors.push(("Total error", figure.root_rounded_up(square)))
  }

  errors
}

fn winners(answer: Answer) -> Str {
  if answer.search.accuracy.bound?.noise is none { "The quietest" } else { "The best" }
}

fn leading_error(summary: Summary) -> Text { term(summary.leading_error, summary.degree + 1) }

fn rounding_error(coefficients: [Fraction]) -> Text {
  var terms = List<Text>()
  for i, coefficient in coefficients {
    if not coefficient.numerator.is_zero() { terms.push(term(coefficient, i + 1)) }
  }

  if terms.is_empty() { "none" } else { terms.join(" + ").replace("+ -", "- ") }
}

fn size_table(answer: Answer) -> Text {
  Answer { standings, fewest, most, .. } = answer
  var rows: List<List<Text>> = [comparison_header("sensors", answer.chosen)]
  for best in answer.by_size {
    if best is some(winner) { rows.push(comparison_row("{winner.sensors.size}", winner)) }
  }

  sizes = if fewest == most { "{most}" } else { "{fewest} to {most}" }
  tested = "Tested {standings.tested_count.with_noun("subset", "subsets")} of {sizes} sensors"
  accurate = "found {standings.accurate_count.with_commas()} accurate enough"
  "{tested}, and {accurate}.\n{winners(answer)} of each size:\n{unicode.format_table(rows, [])}"
}

fn failure_table(answer: Answer) -> Text {
  header = comparison_header("failed", answer.chosen)
  var rows: List<List<Text>> = [header]
  for i, fallback in answer.fallbacks {
    position = answer.chosen.positions[i].decimal_or_ratio()
    if fallback is some(winner) {
      rows.push(comparison_row(position, winner))
    } else {
      rows.push([position] + List.filled(header.size - 2, "-") + ["none accurate enough"])
    }
  }

  "{winners(answer)} if a chosen sensor fails (--failed gives its weights):\n{unicode.format_table(rows, [])}"
}

// Every subset has the same columns as the chosen one.
fn comparison_header(label: Str, chosen: Summary) -> List<Text> {
  names = real_errors(chosen).map(((name, _)) => name.lower_ascii())
  [label, "noise gain", "degree", "leading error"] + names + ["positions"]
}

fn comparison_row(label: Str, summary: Summary) -> List<Text> {
  positions = summary.positions.map(position => position.decimal_or_ratio()).join(" ")
  [label, figure.nearest(summary.noise_gain), "{summary.degree}", leading_error(summary)]
    + real_errors(summary).map(((_, shown)) => shown)
    + [positions]
}

// Writes a multiple of a derivative of the measured profile f.
fn term(coefficient: Fraction, order: Int) -> Text { "{figure.nearest(coefficient)} f^({order})" }
