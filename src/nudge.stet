// Mends one breach by moving the dancers in it as little as will do. Floats only choose where to
// push: the places are whole numbers again before anything is tested.
import random
import ./faults { Breach }
import ./geometry { Point, Step }
import ./grid { Decimals, max_decimals }
import ./plan { is_on_grid, is_on_stage }
import ./show { Limits }

// A push goes this much further than it has to, which settles a crowd in far fewer rounds.
const overshoot = 1.5

// It's also longer by this many thousandths, so that rounding can't keep undoing it.
fn margin(limits: Limits) -> F64 { max(1.0, 0.1 * F64(grid.spacing(limits.decimals))) }

// A stretch of counts in which everyone goes straight. An end that's a formation can't be moved.
pub data Leg { counts: Int, is_start_free: Bool, is_end_free: Bool }

type Vector { x: F64, y: F64 }

fn Vector.between(from: Point, to: Point) -> Vector {
  Vector { x: F64(to.x - from.x), y: F64(to.y - from.y) }
}

fn Vector.plus(self, other: Vector) -> Vector { Vector { x: @x + other.x, y: @y + other.y } }
fn Vector.times(self, factor: F64) -> Vector { Vector { x: @x * factor, y: @y * factor } }
fn Vector.dot(self, other: Vector) -> F64 { @x * other.x + @y * other.y }
fn Vector.length(self) -> F64 { @dot(self).sqrt() }

// Returns the same direction with a length of 1, or none if there's too little to go by.
fn Vector.direction(self) -> Vector? {
  length = @length()
  if length < 1e-6 { none } else { @times(1.0 / length) }
}

// An earlier push may have mended the breach already, and then this does nothing.
pub fn mend(
  limits: Limits,
  leg: Leg,
  breach: Breach,
  edit before: [Point],
  edit after: [Point],
  edit rng: random.Rng,
) {
  claim leg.is_start_free or before == old before
  claim leg.is_end_free or after == old after
  claim if is_on_stage(limits, old before) { is_on_stage(limits, before) }
  claim if is_on_stage(limits, old after) { is_on_stage(limits, after) }
  claim if is_on_grid(limits.decimals, old before) { is_on_grid(limits.decimals, before) }
  claim if is_on_grid(limits.decimals, old after) { is_on_grid(limits.decimals, after) }

  match breach {
    :too_fast(dancer) => slow_down(limits, leg, edit before[dancer], edit after[dancer], edit rng)
    :too_close(a, b) => separate(limits, leg, a, b, edit before, edit after, edit rng)
  }
}

// Brings each dancer back to within `leash` of their place in `homes`, along each axis.
pub fn rein_in(limits: Limits, homes: [Point], leash: Int, edit frame: [Point]) {
  claim if is_on_stage(limits, old frame) { is_on_stage(limits, frame) }
  claim if is_on_grid(limits.decimals, old frame) { is_on_grid(limits.decimals, frame) }

  for dancer, home in homes {
    Point { x, y } = frame[dancer]
    if max((x - home.x).abs(), (y - home.y).abs()) <= leash { continue }
    near_x = x.clamp(home.x - leash, home.x + leash)
    near_y = y.clamp(home.y - leash, home.y + leash)
    frame[dancer] = nearest_place(limits, F64(near_x), F64(near_y))
  }
}

fn slow_down(limits: Limits, leg: Leg, edit from: Point, edit to: Point, edit rng: random.Rng) {
  if limits.can_reach(from, to, leg.counts) { return }
  step = Vector.between(from, to)
  forward = step.direction() else panic("a step that's too long has a direction")
  excess = step.length() - F64(limits.speed * leg.counts)
  free_ends = if leg.is_start_free and leg.is_end_free { 2.0 } else { 1.0 }
  pull = overshoot * excess / free_ends + margin(limits)
  if leg.is_start_free { push(limits, edit from, forward.times(pull), edit rng) }
  if leg.is_end_free { push(limits, edit to, forward.times(-pull), edit rng) }
}

// Pushes two dancers apart at the instant when they're nearest, each by half.
fn separate(
  limits: Limits,
  leg: Leg,
  a: Int,
  b: Int,
  edit before: [Point],
  edit after: [Point],
  edit rng: random.Rng,
) {
  (step_a, step_b) =
    (Step { from: before[a], to: after[a] }, Step { from: before[b], to: after[b] })
  if geometry.keep_apart(step_a, step_b, limits.distance) { return }

  // This is where a is as b sees it, and `time` is the fraction of the leg when they're nearest.
  start = Vector.between(before[b], before[a])
  drift = Vector.between(after[b], after[a]).plus(start.times(-1.0))
  is_drifting = drift.length() > 0.0
  time = if is_drifting { (-start.dot(drift) / drift.dot(drift)).clamp(0.0, 1.0) } else { 0.5 }
  gap = start.plus(drift.times(time))

  // Dancers who would meet head on step to the side.
  sideways = Vector { x: -drift.y, y: drift.x }
  away = gap.direction() else sideways.direction() else Vector { x: 1.0, y: 0.0 }

  // An end of the leg moves that instant's place by its leverage. With little leverage the push
  // would be huge, so it's held to half the least distance, and a later round does the rest.
  start_leverage = if leg.is_start_free { 1.0 - time } else { 0.0 }
  end_leverage = if leg.is_end_free { time } else { 0.0 }
  strongest = max(start_leverage, end_leverage)
  if strongest == 0.0 { return }
  least = F64(limits.distance)
  total = 2.0 * (start_leverage * start_leverage + end_leverage * end_leverage)
  size = min(overshoot * (least - gap.length()) * strongest / total, least / 2.0) + margin(limits)

  if leg.is_start_free {
    at_start = away.times(size * start_leverage / strongest)
    push(limits, edit before[a], at_start, edit rng)
    push(limits, edit before[b], at_start.times(-1.0), edit rng)
  }

  if leg.is_end_free {
    at_end = away.times(size * end_leverage / strongest)
    push(limits, edit after[a], at_end, edit rng)
    push(limits, edit after[b], at_end.times(-1.0), edit rng)
  }
}

// Where a space of the grid is a good part of a step, pushes that always round the same way can
// undo each other for ever. With this added, they round up or down by chance. Thousandths don't
// need it.
fn dither(decimals: Decimals, edit rng: random.Rng) -> F64 {
  if decimals == max_decimals { 0.0 } else { (rng.float() - 0.5) * F64(grid.spacing(decimals)) }
}

fn push(limits: Limits, edit place: Point, by: Vector, edit rng: random.Rng) {
  claim limits.stage.has(place) and grid.has(limits.decimals, place)

  x = F64(place.x) + by.x + dither(limits.decimals, edit rng)
  y = F64(place.y) + by.y + dither(limits.decimals, edit rng)
  place = nearest_place(limits, x, y)
}

// A dancer who is pushed against the edge of the stage slides along it.
fn nearest_place(limits: Limits, x: F64, y: F64) -> Point {
  claim limits.stage.has(result) and grid.has(limits.decimals, result)

  Limits { stage, decimals, .. } = limits
  Point {
    x: grid.nearest(decimals, x, stage.low.x, stage.high.x),
    y: grid.nearest(decimals, y, stage.low.y, stage.high.y),
  }
}
