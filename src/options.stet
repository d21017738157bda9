// The command line, and the search that it asks for.
import cli
import ./fixed_point { SampleBits, Shift, WeightBits }
import ./formula { Order }
import ./fraction { Fraction, NonNegative }
import ./grid { are_distinct }
import ./layout { Positions, are_working, is_among, is_midway }
import ./search { Search }
import ./sizes { subset_count }

// Derives exact weights that estimate a derivative from unevenly spaced sensors, and converts them
// to small integers for a fixed-point logger.
pub data Options {
  positions: Positions,  // where each sensor is, as in 12, -0.75 or 10/3
  at: Fraction?,  // where to estimate (default: midway between the outermost sensors)
  derivative: Order = 1,  // which derivative to estimate
  degree: Int?,  // be exact up to this degree (default: one above the derivative)
  max_error: NonNegative?,  // limit the error's coefficient for the next degree
  bound: NonNegative?,  // the profile's derivative of that next degree is at most this in size
  max_bias: NonNegative?,  // limit the worst bias (needs --bound)
  noise: NonNegative?,  // a reading's standard deviation: least total error wins (needs --bound)
  max_sensors: SensorCount?,  // use at most N sensors (default: all, if there are up to 20)
  failed: List<Fraction>,  // leave out the sensor at this position
  weight_bits: WeightBits = 16,  // the width of the logger's signed weights
  sample_bits: SampleBits = 16,  // the width of its readings, signed or unsigned
  shift: Shift?,  // multiply the weights by 2^N (default: the largest that fits)
}
  where (degree else derivative) >= derivative, "--degree is below --derivative",
    max_bias is none or bound is not none, "--max-bias needs --bound",
    noise is none or bound is not none, "--noise needs --bound"

type SensorCount = Int where it >= 2

pub Options is cli.Cli {
  positions as "POSITION"
  at as "--at POSITION"
  derivative as "-d --derivative N"
  degree as "--degree N"
  max_error as "--max-error NUMBER"
  bound as "--bound NUMBER"
  max_bias as "--max-bias NUMBER"
  noise as "--noise NUMBER"
  max_sensors as "--max-sensors N"
  failed as "--failed POSITION"
  weight_bits as "--weight-bits N"
  sample_bits as "--sample-bits N"
  shift as "--shift N"
}

pub spec fn Options.working_count(self) -> Int {
  @positions.count(position => not is_among(position, @failed))
}

pub spec fn Options.are_workable(self) -> Bool {
  are_distinct(@positions)
    and (every position in @failed { is_among(position, @positions) })
    and @working_count() > @derivative
}

pub spec fn Options.fewest_sensors(self) -> Int { max(@derivative + 1, @degree else 0) }

// How many subsets these options would test, with that --max-sensors.
pub spec fn Options.search_length(self, max_sensors: Int) -> Int {
  subset_count(@working_count(), @fewest_sensors(), max_sensors)
}

pub spec fn Options.ask_for(self, search: Search) -> Bool {
  search.grid.positions == @positions
    and (if @at is some(at) { search.grid.at == at } else { is_midway(search.grid.at, @positions) })
    and search.order == @derivative
    and search.accuracy.degree == (@degree else (@derivative + 1))
    and search.accuracy.max_error == @max_error
    and search.accuracy.bound?.size == @bound
    and search.accuracy.bound?.max_bias == @max_bias
    and search.accuracy.bound?.noise == @noise
    and are_working(search.working, @positions, @failed)
    and if @max_sensors is some(most) { search.max_sensors == most }
}
