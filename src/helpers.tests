import big { Integer }
import ./fraction { Fraction }
import ./grid { Grid }

// A position in quarters. The range is narrow, so that symmetric layouts and ties are common.
pub type Quarters = Int where -12 <= it <= 12
pub type Layout = List<Quarters> where it.size <= 7
pub type LowOrder = Int where 1 <= it <= 3
pub type NotZero = i32 where it != 0

pub fn number(text: Str) -> Fraction { fraction.parse(text) else panic("not a number") }

pub fn quotient(numerator: Int, denominator: Int) -> Fraction {
  Fraction(Integer.from_int(numerator), Integer.from_int(denominator))
}

fn whole_grid(positions: [Fraction], at: Fraction) -> Grid {
  Grid(positions, at, List.filled_by(positions.size, i => Size(i)))
}

pub fn grid_of(positions: Str, at: Str) -> Grid {
  whole_grid(positions.words().map(word => number(word)), number(at))
}

// Leaves out repeated positions, which the command refuses.
pub fn grid_in_quarters(layout: [Quarters], at: Quarters) -> Grid {
  whole_grid(Set.of(layout).keys().map(quarters => number("{quarters}/4")), number("{at}/4"))
}

pub fn all_sensors(grid: Grid) -> List<Size> { List.filled_by(grid.points.size, i => Size(i)) }
