// The places that a sheet can show with so many decimal places. Paths are planned on this grid, and
// not rounded for printing, since rounding a safe path can make it too fast or too close.
import ./geometry { Coordinate, Point }

pub const max_decimals = 3

pub type Decimals = Int where 0 <= it <= max_decimals

// How far apart the grid's lines are, in thousandths.
pub table spacing(decimals: Decimals) -> Int {
  0 => 1000
  1 => 100
  2 => 10
  3 => 1
}

// Whether the length needs no more decimal places than that.
pub fn fits(decimals: Decimals, thousandths: Int) -> Bool { thousandths % spacing(decimals) == 0 }

pub fn has(decimals: Decimals, place: Point) -> Bool {
  fits(decimals, place.x) and fits(decimals, place.y)
}

// Returns the nearest line from `low` to `high`, which needn't be on the grid themselves.
pub fn nearest(decimals: Decimals, wanted: F64, low: Coordinate, high: Coordinate) -> Coordinate {
  claim low <= result <= high and fits(decimals, result)

  unit = spacing(decimals)
  (wanted / F64(unit)).round().to_int_clamped(low.ceil_div(unit), high.floor_div(unit)) * unit
}
