// The rules of a safe plan, and the one check that makes a Plan. Sheets are only made from a Plan,
// and the search is proved to propose nothing that the check would refuse.
import ./geometry { Point, Step, are_always_apart, are_too_close, is_no_longer_than, keep_apart }
import ./grid { Decimals }
import ./permits { Keeper, Permits, may_take }
import ./show { Limits, Show }

part proofs/plan

// Where everyone is on one count, in the order of the show's dancers.
pub type Frame = List<Point>

// `frames` begins with count 0, the starting places.
pub type Plan { pub readonly show: Show, pub readonly frames: List<Frame> }
  claim covers_every_count(@show, @frames)
  claim obeys_limits(@show.limits, @frames)
  claim makes_formations(@show, @frames)
  claim can_be_printed(@show.limits, @frames)

pub spec fn covers_every_count(show: Show, frames: [Frame]) -> Bool {
  frames.size == show.formations.sum(formation => formation.counts) + 1
    and frames.size > 0
    and frames[0] == show.dancers.map(dancer => dancer.start)
    and every frame in frames { frame.size == show.dancers.size }
}

pub spec fn obeys_limits(limits: Limits, frames: [Frame]) -> Bool {
  (every frame in frames { is_on_stage(limits, frame) })
    and every count in 1..frames.size { is_safe_count(limits, frames[count - 1], frames[count]) }
}

// The stage is convex, so a step between two places on it stays on it.
pub spec fn is_on_stage(limits: Limits, frame: [Point]) -> Bool {
  every place in frame {
    limits.stage.low.x <= place.x <= limits.stage.high.x
      and limits.stage.low.y <= place.y <= limits.stage.high.y
  }
}

// This is apart from `obeys_limits`, so that "no safe plan exists" holds with any decimal places.
pub spec fn can_be_printed(limits: Limits, frames: [Frame]) -> Bool {
  every frame in frames { is_on_grid(limits.decimals, frame) }
}

pub spec fn is_on_grid(decimals: Decimals, frame: [Point]) -> Bool {
  every place in frame { grid.has(decimals, place) }
}

pub spec fn is_safe_count(limits: Limits, before: [Point], after: [Point]) -> Bool {
  before.size == after.size
    and (every a in 0..before.size { is_no_longer_than(step_at(before, after, a), limits.speed) })
    and every a in 0..before.size {
      every b in 0..a {
        are_always_apart(step_at(before, after, a), step_at(before, after, b), limits.distance)
      }
    }
}

pub spec fn step_at(before: [Point], after: [Point], dancer: Int) -> Step {
  require 0 <= dancer < before.size, dancer < after.size

  Step { from: before[dancer], to: after[dancer] }
}

pub spec fn makes_formations(show: Show, frames: [Frame]) -> Bool {
  every index in 0..show.formations.size { is_made(show, frames, index) }
}

// Whether the frames are a safe plan for the show, cut off after `count` formations.
pub spec fn makes_first(show: Show, count: Int, frames: [Frame]) -> Bool {
  0 <= count <= show.formations.size
    and frames.size == show.formations[..count].sum(each => each.counts) + 1
    and begins_by_making(show, count, frames)
    and can_be_printed(show.limits, frames)
}

// The same, but the frames may go on, and may be off the grid.
pub spec fn begins_by_making(show: Show, count: Int, frames: [Frame]) -> Bool {
  0 <= count <= show.formations.size
    and frames.size > 0
    and frames[0] == show.dancers.map(dancer => dancer.start)
    and (every frame in frames { frame.size == show.dancers.size })
    and obeys_limits(show.limits, frames)
    and every index in 0..count { is_made(show, frames, index) }
}

// Whether no safe plan gets as far as the formation at `index`.
pub spec fn cannot_make(show: Show, index: Int) -> Bool {
  every frames: List<Frame> { not begins_by_making(show, index + 1, frames) }
}

pub spec fn is_made(show: Show, frames: [Frame], index: Int) -> Bool {
  require 0 <= index < show.formations.size

  arrival = show.formations[..index + 1].sum(each => each.counts)
  0 <= arrival < frames.size
    and fills(frames[arrival], show.formations[index].spots)
    and honors(frames[arrival], show.formations[index].spots, show.formations[index].keepers)
}

// Nobody is on a spot that they may not take.
pub spec fn honors(frame: [Point], spots: [Point], keepers: [Keeper?]) -> Bool {
  every dancer in 0..frame.size {
    every spot in 0..spots.size {
      frame[dancer] != spots[spot] or may_take(keepers, dancer, spot)
    }
  }
}

// Each spot has exactly one dancer, and each dancer is on a spot.
pub spec fn fills(frame: [Point], spots: [Point]) -> Bool {
  (every spot in spots { frame.count(place => place == spot) == 1 })
    and every place in frame { spots.has(place) }
}

// On a formation's last count, each kept spot has the dancer it's kept for, or one of its group.
pub proof fn kept_spot_is_taken(safe: Plan, index: Int, spot: Int) {
  require 0 <= index < safe.show.formations.size, 0 <= spot < safe.show.dancers.size

  spec frame = safe.frames[safe.show.formations[..index + 1].sum(each => each.counts)]
  claim if safe.show.formations[index].keepers[spot] is some(keeper) {
    any dancer in 0..frame.size {
      keeper.includes(dancer) and frame[dancer] == safe.show.formations[index].spots[spot]
    }
  }

  prove is_made(safe.show, safe.frames, index)
  prove frame.has(safe.show.formations[index].spots[spot])
}

// Returns a Plan if the frames keep every rule, and none if they don't.
pub fn Plan.check(show: Show, frames: [Frame]) -> Plan? {
  claim (result is not none)
    == (covers_every_count(show, frames)
      and obeys_limits(show.limits, frames)
      and makes_formations(show, frames)
      and can_be_printed(show.limits, frames))
  claim if result is some(plan) { plan.show == show and plan.frames == frames }

  if not check_counts(show, frames) { return none }
  if not check_limits(show.limits, frames) { return none }
  if not check_formations(show, frames) { return none }
  if not check_grid(show.limits, frames) { return none }
  Plan { show, frames }
}

fn check_counts(show: Show, frames: [Frame]) -> Bool {
  claim result == covers_every_count(show, frames)

  frames.size == show.formations.sum(formation => formation.counts) + 1
    and frames[0] == show.dancers.map(dancer => dancer.start)
    and frames.all(frame => frame.size == show.dancers.size)
}

fn check_limits(limits: Limits, frames: [Frame]) -> Bool {
  claim result == obeys_limits(limits, frames)

  if not frames.all(frame => frame.all(place => limits.stage.has(place))) { return false }
  for count in 1..frames.size {
    if not check_count(limits, frames[count - 1], frames[count]) { return false }
  }

  true
}

fn check_grid(limits: Limits, frames: [Frame]) -> Bool {
  claim result == can_be_printed(limits, frames)

  frames.all(frame => frame.all(place => grid.has(limits.decimals, place)))
}

fn check_count(limits: Limits, before: [Point], after: [Point]) -> Bool {
  claim result == is_safe_count(limits, before, after)

  if before.size != after.size { return false }
  for a in 0..before.size {
    step = step_of(before, after, a)
    if not step.is_within(limits.speed) { return false }
    for b in 0..a {
      if not keep_apart(step, step_of(before, after, b), limits.distance) { return false }
    }
  }

  true
}

fn check_formations(show: Show, frames: [Frame]) -> Bool {
  proved require every frame in frames { frame.size == show.dancers.size }
  claim result == makes_formations(show, frames)

  var arrival = 0
  for formation in show.formations {
    arrival += formation.counts
    frame = frames.get(arrival) else return false
    if not check_fills(frame, formation.spots) { return false }
    if not check_keepers(frame, formation.spots, formation.keepers) { return false }
  }

  true
}

pub fn check_fills(frame: [Point], spots: [Point]) -> Bool {
  claim result == fills(frame, spots)

  spots.all(spot => frame.count(place => place == spot) == 1)
    and frame.all(place => spots.has(place))
}

fn check_keepers(frame: [Point], spots: [Point], keepers: [Keeper?]) -> Bool {
  proved require frame.size == spots.size == keepers.size
  claim result == honors(frame, spots, keepers)

  permits = Permits(keepers)
  for dancer in 0..frame.size {
    for spot in 0..spots.size {
      if not permits.allow(dancer, spot) and frame[dancer] == spots[spot] { return false }
    }
  }

  true
}

pub fn step_of(before: [Point], after: [Point], dancer: Int) -> Step {
  claim result == step_at(before, after, dancer)

  Step { from: before[dancer], to: after[dancer] }
}
