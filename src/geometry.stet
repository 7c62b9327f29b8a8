// Places and steps on the stage. Lengths are whole thousandths of the choreographer's unit, so the
// two safety tests are exact, and a sheet can print the very numbers that were tested.

// This is 100,000 units, which keeps the square of any distance well inside an Int.
pub const max_length = 100_000_000

pub type Coordinate = Int where -max_length <= it <= max_length
pub type Length = Int where 1 <= it <= max_length

pub data Point { x: Coordinate, y: Coordinate }

// A move in a straight line at an even pace.
pub data Step { from: Point, to: Point }

pub fn squared_distance(a: Point, b: Point) -> Int {
  claim result == square(a.x - b.x) + square(a.y - b.y)

  (a.x - b.x) * (a.x - b.x) + (a.y - b.y) * (a.y - b.y)
}

// This is rounded down, so it's for showing to people and not for deciding what's safe.
pub fn distance(a: Point, b: Point) -> Int {
  claim result >= 0 and square(result) <= square(a.x - b.x) + square(a.y - b.y) < square(result + 1)

  squared_distance(a, b).isqrt()
}

pub fn Step.is_within(self, limit: Length) -> Bool {
  claim result == is_no_longer_than(self, limit)

  squared_distance(@from, @to) <= limit * limit
}

// Returns whether two dancers who take these steps together stay at least `least` apart all the
// way.
pub fn keep_apart(a: Step, b: Step, least: Length) -> Bool {
  claim result == are_always_apart(a, b, least)

  // As b sees it, a moves in a straight line from p to q. When a fraction t of the time has gone,
  // the square of their distance exceeds the square of `least` by
  //     start (1 - t)² + 2 middle t (1 - t) + end t².
  (px, py) = (a.from.x - b.from.x, a.from.y - b.from.y)
  (qx, qy) = (a.to.x - b.to.x, a.to.y - b.to.y)
  start = px * px + py * py - least * least
  middle = px * qx + py * qy - least * least
  end = qx * qx + qy * qy - least * least
  prove every instant: Instant {
    are_apart_at(a, b, least, instant) == (curve(start, middle, end, instant) >= 0)
  }

  proof lowest_point(start, middle, end)
  start >= 0 and end >= 0 and (middle >= 0 or i128(middle) * middle <= i128(start) * end)
}

// What the two tests mean

pub spec fn square(n: Int) -> Int { n * n }

pub spec fn is_no_longer_than(step: Step, limit: Int) -> Bool {
  square(step.to.x - step.from.x) + square(step.to.y - step.from.y) <= square(limit)
}

// The instant that divides a step's time in the ratio `gone` to `left`. These numbers have no
// limit, so there's one for every fraction of a count.
pub spec data Instant { gone: Int, left: Int }

// A coordinate at that instant, multiplied by `gone + left` to keep it whole.
pub spec fn scaled_position(from: Int, to: Int, instant: Instant) -> Int {
  from * instant.left + to * instant.gone
}

pub spec fn are_apart_at(a: Step, b: Step, least: Int, instant: Instant) -> Bool {
  dx = scaled_position(a.from.x, a.to.x, instant) - scaled_position(b.from.x, b.to.x, instant)
  dy = scaled_position(a.from.y, a.to.y, instant) - scaled_position(b.from.y, b.to.y, instant)
  square(dx) + square(dy) >= square(least * (instant.gone + instant.left))
}

pub spec fn are_always_apart(a: Step, b: Step, least: Int) -> Bool {
  opaque
  every instant: Instant {
    if instant.gone >= 0 and instant.left >= 0 { are_apart_at(a, b, least, instant) }
  }
}

pub spec fn are_too_close(a: Point, b: Point, least: Int) -> Bool {
  square(a.x - b.x) + square(a.y - b.y) < square(least)
}

pub proof fn apart_at_ends(a: Step, b: Step, least: Length) {
  require are_always_apart(a, b, least)
  claim not are_too_close(a.from, b.from, least) and not are_too_close(a.to, b.to, least)
  claim a.to != b.to

  prove are_apart_at(a, b, least, Instant { gone: 0, left: 1 })
  prove are_apart_at(a, b, least, Instant { gone: 1, left: 0 })
}

pub proof fn apart_when_still(a: Point, b: Point, least: Length) {
  spec (still_a, still_b) = (Step { from: a, to: a }, Step { from: b, to: b })
  claim are_always_apart(still_a, still_b, least) != are_too_close(a, b, least)

  prove keep_apart(still_a, still_b, least) != are_too_close(a, b, least)
}

pub proof fn apart_either_way(a: Step, b: Step, least: Int) {
  claim are_always_apart(a, b, least) == are_always_apart(b, a, least)
}

// A dancer who is far enough to one side of another on both counts is so in between.
pub proof fn apart_on_one_axis(a: Step, b: Step, least: Length) {
  claim if a.from.x - b.from.x >= least and a.to.x - b.to.x >= least {
    are_always_apart(a, b, least)
  }

  claim if a.from.y - b.from.y >= least and a.to.y - b.to.y >= least {
    are_always_apart(a, b, least)
  }

  prove every instant: Instant {
    if instant.gone >= 0
        and instant.left >= 0
        and (a.from.x - b.from.x >= least and a.to.x - b.to.x >= least
          or a.from.y - b.from.y >= least and a.to.y - b.to.y >= least) {
      are_apart_at(a, b, least, instant)
    }
  } by {
    stays_ahead(a.from.x, a.to.x, b.from.x, b.to.x, least, instant)
    stays_ahead(a.from.y, a.to.y, b.from.y, b.to.y, least, instant)
  }
}

// No detour is shorter than the straight line.
pub proof fn lengths_add_up(a: Point, b: Point, c: Point, first: Int, second: Int) {
  require first >= 0, is_no_longer_than(Step { from: a, to: b }, first)
  require second >= 0, is_no_longer_than(Step { from: b, to: c }, second)
  claim is_no_longer_than(Step { from: a, to: c }, first + second)

  product_is_limited(b.x - a.x, b.y - a.y, c.x - b.x, c.y - b.y, first, second)
}

proof fn product_is_limited(ux: Int, uy: Int, vx: Int, vy: Int, u: Int, v: Int) {
  require u >= 0, square(ux) + square(uy) <= square(u)
  require v >= 0, square(vx) + square(vy) <= square(v)
  claim ux * vx + uy * vy <= u * v

  prove square(ux * vx + uy * vy) + square(ux * vy - uy * vx)
    == (square(ux) + square(uy)) * (square(vx) + square(vy))

  products_grow(square(ux) + square(uy), square(u), square(vx) + square(vy), square(v))
  squares_grow(u * v + 1, ux * vx + uy * vy)
}

proof fn products_grow(a: Int, b: Int, c: Int, d: Int) {
  claim if 0 <= a <= b and 0 <= c <= d { a * c <= b * d }
}

proof fn stays_ahead(
  a_from: Int,
  a_to: Int,
  b_from: Int,
  b_to: Int,
  least: Length,
  instant: Instant,
) {
  require instant.gone >= 0, instant.left >= 0

  spec lead = scaled_position(a_from, a_to, instant) - scaled_position(b_from, b_to, instant)
  claim square(lead) >= 0
  claim if a_from - b_from >= least and a_to - b_to >= least {
    square(lead) >= square(least * (instant.gone + instant.left))
  } by {
    squares_grow(least * (instant.gone + instant.left), lead)
  }
}

pub proof fn squares_grow(small: Int, large: Int) {
  claim if 0 <= small <= large { square(small) <= square(large) }
}

// Why `keep_apart` is right

spec fn curve(start: Int, middle: Int, end: Int, instant: Instant) -> Int {
  start * square(instant.left)
    + 2 * middle * instant.left * instant.gone
    + end * square(instant.gone)
}

proof fn lowest_point(start: Int, middle: Int, end: Int) {
  claim (start >= 0 and end >= 0 and (middle >= 0 or middle * middle <= start * end))
    == every instant: Instant {
      if instant.gone >= 0 and instant.left >= 0 { curve(start, middle, end, instant) >= 0 }
    }

  prove curve(start, middle, end, Instant { gone: 0, left: 1 }) == start
  prove curve(start, middle, end, Instant { gone: 1, left: 0 }) == end
  prove curve(start, middle, end, Instant { gone: start - middle, left: end - middle })
    == (start + end - 2 * middle) * (start * end - middle * middle)
  prove every instant: Instant {
    start * curve(start, middle, end, instant)
      == square(start * instant.left + middle * instant.gone)
        + (start * end - middle * middle) * square(instant.gone)
  }
}
