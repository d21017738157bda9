// Why the command prints no report for options that it has read, and how it says so.
import big { Integer }
import ./accuracy { Accuracy }
import ./figure
import ./fixed_point { BadShift }
import ./fraction { Fraction }
import ./numeral { value_of_input }

pub type Refusal =
  | repeated_position(Fraction)
  | no_such_sensor(Fraction)
  | too_few_sensors
  | too_long(subsets: Integer, max_sensors: Int)
  // `up_to` is the limit on sizes, if raising it would test more subsets.
  | not_accurate(Accuracy, up_to: Int?, nearest_miss: Fraction?)
  | bad_shift(BadShift)

// The refusal for a search that has no subset that's accurate enough.
pub fn found_nothing(
  accuracy: Accuracy,
  working: Size,
  max_sensors: Int,
  nearest_miss: Fraction?,
) -> Refusal {
  is_cut_short = max_sensors < working and accuracy.degree <= working
  :not_accurate(accuracy, if is_cut_short { max_sensors } else { none }, nearest_miss)
}

pub table Refusal.exit_code(self) -> u8 {
  :too_few_sensors or :not_accurate(_, _, _) or :bad_shift(_)    => 1
  :repeated_position(_) or :no_such_sensor(_) or :too_long(_, _) => 2
}

pub Refusal is Shown {
  fn text(self) -> Text {
    match self {
      :repeated_position(position) => "two sensors are at {position.decimal_or_ratio()}"
      :no_such_sensor(position) => "--failed: there's no sensor at {position.decimal_or_ratio()}"
      :too_few_sensors => "a derivative needs more working sensors than its order"
      :too_long(subsets, max_sensors) => {
        reason = "this would test {subsets.decimal().with_commas()} subsets"
        "{reason}; give --max-sensors {max_sensors} to go ahead"
      }
      :not_accurate(accuracy, up_to, nearest_miss) => {
        "{none_is_accurate(accuracy, up_to)}{offer(nearest_miss)}"
      }
      :bad_shift(BadShift { shift, bits, misfit, own_shift }) => {
        reason = match misfit {
          :overflow => "makes an integer too large for --weight-bits {bits}"
          :all_zero => "rounds every weight to zero"
        }

        "--shift {shift} {reason}; without it, the scale is 2^{own_shift}"
      }
    }
  }
}

fn none_is_accurate(accuracy: Accuracy, up_to: Int?) -> Text {
  wanted = describe(accuracy)
  most = up_to else return "no tested subset is {wanted}"
  "no subset of up to {most} sensors is {wanted}; raise --max-sensors to test larger ones"
}

fn describe(accuracy: Accuracy) -> Text {
  error = if accuracy.max_error is none { "" } else { " and within --max-error" }
  bias = if accuracy.bound?.max_bias is none { "" } else { " and within --max-bias" }
  "exact to --degree {accuracy.degree}{error}{bias}"
}

fn offer(nearest_miss: Fraction?) -> Text {
  // The limit can be given back just as it's written, and that bias is then within it.
  claim if nearest_miss is some(bias) {
    result.bytes.strip_prefix("; try --max-bias ") is some(written)
      and value_of_input(written) is some(limit)
      and bias.value().is_at_most(limit)
  }

  least = nearest_miss else return ""
  "; try --max-bias {figure.rounded_up_as_input(least)}"
}
