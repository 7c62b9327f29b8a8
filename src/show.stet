// What the choreographer asks for.
import decimal
import ./geometry { Coordinate, Length, Point, Step, is_no_longer_than, squared_distance }
import ./grid { Decimals, max_decimals }
import ./permits { Keeper }

pub const max_counts = 10_000

pub type Counts = Int where 1 <= it <= max_counts

// A line break in a name could pass for a row of a sheet.
pub type Name = Text where not it.has('\n')

pub data Dancer { name: Name, start: Point }

// `counts` is the time for getting here from the formation before. `keepers` says whom each spot is
// kept for.
pub data Formation { name: Name, counts: Counts, spots: List<Point>, keepers: List<Keeper?> }
  where keepers.size == spots.size

// A rectangle, which includes its edges.
pub data Stage { low: Point, high: Point } where low.x <= high.x and low.y <= high.y

// `speed` is the longest step that anyone may take in one count. `decimals` is for the places on
// the sheets, and the other limits may have more.
pub data Limits { speed: Length, distance: Length, stage: Stage, decimals: Decimals = max_decimals }

pub data Show { limits: Limits, dancers: List<Dancer>, formations: List<Formation> }
  where dancers.size > 0,
    every formation in formations { formation.spots.size == dancers.size },
    every dancer in dancers { limits.stage.has(dancer.start) },
    every formation in formations {
      every spot in formation.spots { limits.stage.has(spot) }
    },
    every dancer in dancers { grid.has(limits.decimals, dancer.start) },
    every formation in formations {
      every spot in formation.spots { grid.has(limits.decimals, spot) }
    }

pub fn Formation.has_kept_spots(self) -> Bool { permits.is_any_kept(@keepers) }

pub fn Show.has_kept_spots(self) -> Bool {
  @formations.any(formation => formation.has_kept_spots())
}

pub fn Limits.can_reach(self, from: Point, to: Point, counts: Int) -> Bool {
  claim result == is_no_longer_than(Step { from, to }, @speed * counts)

  reach = i128(@speed * counts)
  squared_distance(from, to) <= reach * reach
}

// Returns the fewest counts for which `can_reach` is true.
pub fn Limits.counts_to_reach(self, from: Point, to: Point) -> Int {
  claim result >= 0 and is_no_longer_than(Step { from, to }, @speed * result)
  claim every fewer in 0..result { not is_no_longer_than(Step { from, to }, @speed * fewer) }

  whole_counts = geometry.distance(from, to) / @speed
  if @can_reach(from, to, whole_counts) { whole_counts } else { whole_counts + 1 }
}

pub fn Stage.has(self, point: Point) -> Bool {
  @low.x <= point.x <= @high.x and @low.y <= point.y <= @high.y
}

// Whether each edge has one of the points on it.
pub spec fn Stage.is_touched_by(self, points: [Point]) -> Bool {
  (any point in points { point.x == @low.x })
    and (any point in points { point.x == @high.x })
    and (any point in points { point.y == @low.y })
    and any point in points { point.y == @high.y }
}

// Returns the smallest stage that has all the points.
pub fn Stage.around(points: [Point]) -> Stage {
  require points.size > 0
  claim result.is_touched_by(points) and every point in points { result.has(point) }

  var low = points[0], high = points[0]
  for point in points {
    low = Point { x: min(low.x, point.x), y: min(low.y, point.y) }
    high = Point { x: max(high.x, point.x), y: max(high.y, point.y) }
  }

  Stage { low, high }
}

// Lengths as people write them

type Units = Decimal(3)

pub fn read_coordinate(text: Str) -> Coordinate? {
  claim if result is some(number) { decimal.read(text, 3) == number }

  Coordinate.of((try Units.read(text)).units)
}

// Writes just so many decimal places, so that a column lines up. Any further ones are dropped.
pub fn column_text(decimals: Decimals, thousandths: Int) -> Text {
  claim result == fixed_point_text(thousandths / grid.spacing(decimals), decimals)
  claim result.size > 0 and every byte in result.bytes { byte > ' ' }

  decimal.text(thousandths / grid.spacing(decimals), decimals)
}

pub fn length_text(thousandths: Int) -> Text {
  column_text(max_decimals, thousandths).without_trailing_zeros()
}

pub fn point_text(point: Point) -> Text { "({length_text(point.x)}, {length_text(point.y)})" }
