// Plans the way from one formation to the next.
import random
import ./dead_ends { DeadEnd, DeadEnds }
import ./detours
import ./effort
import ./faults { Fault, come_too_close }
import ./geometry { Point, Step, are_too_close, is_no_longer_than, max_length, squared_distance }
import ./grid
import ./matching
import ./paths { Attempt }
import ./permits { Permits }
import ./plan { Frame, can_be_printed, fills, has_room, obeys_limits, step_at }
import ./shortages { Shortage, are_some_of, is_crowd, places_the_unnamed }
import ./show { Counts, Limits }

part proofs/transition

// What's added to the cost of giving a dancer a spot, as that has led to trouble before. Each retry
// adds less than 5e16.
type Penalty = Int where 0 <= it <= effort.max_retries * 50_000_000_000_000_000

pub data Transition {
  limits: Limits,
  from: Frame,
  spots: List<Point>,
  permits: Permits,
  counts: Counts,
}
  where from.size == spots.size,
    every place in from { limits.stage.has(place) and grid.has(limits.decimals, place) },
    every spot in spots { limits.stage.has(spot) and grid.has(limits.decimals, spot) }

pub spec fn Transition.is_solved_by(self, frames: [Frame]) -> Bool {
  frames.size == @counts + 1
    and frames[0] == @from
    and (every frame in frames { frame.size == @from.size })
    and obeys_limits(@limits, frames)
    and can_be_printed(@limits, frames)
    and fills(frames[@counts], @spots)
    and every dancer, place in frames[@counts] {
      every spot in 0..@spots.size { place != @spots[spot] or @permits.allow(dancer, spot) }
    }
}

pub spec fn Transition.is_tried_by(self, attempt: Attempt) -> Bool {
  attempt.is_honest(@limits, @from, @counts) and every dancer, place in attempt.frames[@counts] {
    any spot in 0..@spots.size { place == @spots[spot] and @permits.allow(dancer, spot) }
  }
}

// Why a transition has no plan. All but the last rule out every plan from these places.
pub type Obstacle =
  | crowded_start(pairs: List<(Int, Int)>)
  // The pairs are of dancers, and `choices` has each dancer's spot.
  | crowded_spots(pairs: List<(Int, Int)>, choices: List<Int>)
  | out_of_reach(found: List<Shortage>)
  // The search gave up, and its best try had these faults.
  | unsolved(faults: List<Fault>)

pub spec fn Obstacle.names(self, dancer: Int) -> Bool {
  match self {
    :crowded_start(pairs) | :crowded_spots(pairs, _) => any pair in pairs {
      dancer == pair.0 or dancer == pair.1
    }
    :out_of_reach(found) => any shortage in found { shortage.names(dancer) }
    :unsolved(found) => any fault in found { fault.breach.names(dancer) }
  }
}

// Whether the obstacle is really there. Each kind has someone to name.
pub spec fn Obstacle.is_true_of(self, transition: Transition) -> Bool {
  least = transition.limits.distance
  match self {
    :crowded_start(pairs) => pairs.size > 0 and are_the_crowded(pairs, least, transition.from)
    :crowded_spots(pairs, choices) => pairs.size > 0
      and transition.allows(choices)
      and are_the_crowded(pairs, least, choices.map(spot => transition.spots[spot]))
    :out_of_reach(found) => found.size > 0
      and (every shortage in found { shortage.is_true_of(transition) })
      and any owners: List<Int?> { places_the_unnamed(owners, transition, found) }
    :unsolved(found) => found.size > 0
      and any attempt: Attempt { transition.is_tried_by(attempt) and attempt.faults == found }
  }
}

// Whether these are just the pairs of places that are closer than `least`.
pub spec fn are_the_crowded(pairs: [(Int, Int)], least: Int, places: [Point]) -> Bool {
  (every pair in pairs {
    0 <= pair.0 < pair.1 < places.size and are_too_close(places[pair.0], places[pair.1], least)
  })
    and every b in 0..places.size {
      every a in 0..b {
        if are_too_close(places[a], places[b], least) { pairs.has((a, b)) }
      }
    }
}

// Whether `choices` gives each dancer a spot of their own, and one that they may take.
spec fn Transition.allows(self, choices: [Int]) -> Bool {
  choices.size == @spots.size
    and are_some_of(@spots.size, choices)
    and every dancer, spot in choices { @permits.allow(dancer, spot) }
}

// Whether those spots are in reach too.
pub spec fn Transition.is_shared_out_by(self, choices: [Int]) -> Bool {
  @allows(choices) and every dancer, spot in choices { @reaches(dancer, spot) }
}

// Which moves are laid out again with everyone on a leash.
pub type Leashing = far_detours | far_detours_and_failures

// Returns a frame for each count, beginning with `from`. It adds the search's work to `work`, and
// that's the same for a dead end that's remembered.
pub fn Transition.solve(
  self,
  leashing: Leashing,
  edit dead_ends: DeadEnds,
  edit work: Int,
) -> List<Frame> {
  claim if succeeds { @is_solved_by(result) }
  claim if fails obstacle { obstacle.is_true_of(self) }

  best = @best_attempt(leashing, edit dead_ends)
  work += best.work
  if not best.faults.is_empty() { fail Obstacle.unsolved(best.faults) }
  proof plan.safe_arrival_fills(@limits, best.frames[@counts - 1], best.frames[@counts], @spots)
  proof pigeonhole(best.frames[@counts], place => place, @spots)
  best.frames
}

// Tries spots and then leashes, but neither of them twice for the same dead end.
fn Transition.best_attempt(self, leashing: Leashing, edit dead_ends: DeadEnds) -> Attempt {
  claim if succeeds { @is_tried_by(result) }
  claim if fails obstacle { obstacle.is_true_of(self) }

  var best = match dead_ends.recall(self) {
    some(known) if known.is_leashed or leashing is :far_detours => return known.best
    some(known) => known.best
    none => @search(@first_choices())
  }

  is_leashed = best.faults.is_empty() or leashing is :far_detours_and_failures
  if is_leashed { best = detours.try_leashes(@limits, @from, @counts, best) }
  if not best.faults.is_empty() {
    dead_ends.remember(DeadEnd { transition: self, best, is_leashed })
  }

  best
}

// Returns each dancer's spot for the first try, unless no try could succeed.
pub fn Transition.first_choices(self) -> List<Int> {
  claim if succeeds { @is_shared_out_by(result) }
  claim if fails obstacle { obstacle.is_true_of(self) and obstacle is not :unsolved(_) }

  crowded = @crowded_pairs(@from)
  if not crowded.is_empty() { fail Obstacle.crowded_start(crowded) }

  choices = @nearest_spots()
  neighbors = @crowded_pairs(@places(choices))
  if not neighbors.is_empty() { fail Obstacle.crowded_spots(neighbors, choices) }
  choices
}

// Returns the spots that are too close, if any, whether or not they're in reach. Dancers are named
// for the nearest spots that they may take.
pub fn Transition.crowding(self) -> Obstacle? {
  claim (result is none) == has_room(@limits, @spots)
  claim if result is some(obstacle) {
    obstacle is :crowded_spots(_, _) and obstacle.is_true_of(self)
  }

  if @crowded_pairs(@spots).is_empty() { return none }
  choices = matching.cheapest(@spots.size, (dancer, spot) => @squared_walk(dancer, spot)) catch _ {
    panic("kept spots don't clash")
  }

  places = @places(choices)
  proof no_spot_is_skipped(self, choices, places)
  :crowded_spots(@crowded_pairs(places), choices)
}

// Returns the first safe attempt, or else the one with the fewest faults. After each failure, the
// spots of the dancers in trouble cost them more, until it's cheaper for some of them to trade.
fn Transition.search(self, take first_choices: List<Int>) -> Attempt {
  proved require @is_shared_out_by(first_choices)
  claim @is_tried_by(result)

  var choices = first_choices, latest = @attempt(choices), best = latest, work = latest.work
  var penalties: List<List<Penalty>> = List.filled(@spots.size, List.filled(@spots.size, 0))

  // The seed is fixed, so that a file always gives the same sheets.
  var rng = random.new(1)
  for _ in 0..effort.max_retries {
    if best.faults.is_empty() or work > effort.max_work_to_retry { break }
    for dancer in Set.of(latest.faults.flat_map(fault => fault.breach.dancers())) {
      spot = choices[dancer]
      scale = @limits.distance * @limits.distance + squared_distance(@from[dancer], @spots[spot])
      penalties[dancer][spot] += rng.below(scale) / 2
    }

    next = matching.cheapest(@spots.size, (dancer, spot) => {
      (try @cost(dancer, spot)) + (try penalties.get(dancer)?.get(spot))
    }) catch _ {
      panic("penalties put no spot out of reach")
    }

    // Sharing the spots out counts as a test for each dancer and spot.
    work += @spots.size * @spots.size
    if next == choices { continue }
    choices = next
    latest = @attempt(choices)
    work += latest.work
    if latest.faults.size < best.faults.size { best = latest }
  }

  Attempt { ..best, work }
}

fn Transition.attempt(self, choices: [Int]) -> Attempt {
  proved require @is_shared_out_by(choices)
  claim @is_tried_by(result)

  paths.lay_out(@limits, @from, @places(choices), @counts, effort.max_try_work)
}

fn Transition.places(self, choices: [Int]) -> Frame { choices.map(spot => @spots[spot]) }

fn Transition.crowded_pairs(self, frame: [Point]) -> List<(Int, Int)> {
  claim are_the_crowded(result, @limits.distance, frame)

  prove every b in 0..frame.size {
    every a in 0..b {
      come_too_close(@limits.distance, frame, frame, a, b)
        == are_too_close(frame[a], frame[b], @limits.distance)
    }
  } by {
    geometry.apart_when_still(frame[a], frame[b], @limits.distance)
  }

  faults.close_pairs(@limits.distance, frame, frame)
}

// Gives each dancer a spot in reach, so that the squares of the distances add up to the least.
// Squares share the walking out, and they leave no two dancers heading against each other, unless
// trading spots would put one out of reach.
fn Transition.nearest_spots(self) -> List<Int> {
  claim if succeeds { @is_shared_out_by(result) }
  claim if fails obstacle { obstacle.is_true_of(self) and obstacle is :out_of_reach(_) }

  matching.cheapest(@spots.size, (dancer, spot) => @cost(dancer, spot)) catch _crowd {
    found = shortages.find(self)
    prove every owners: List<Int?> { not places_the_unnamed(owners, self, []) } by {
      crowd_leaves_one_out(self, _crowd, owners)
    }

    fail Obstacle.out_of_reach(found)
  }
}

// Returns none if the spot is out of reach or not allowed, or there's no such dancer or spot.
pub fn Transition.cost(self, dancer: Int, spot: Int) -> Int? {
  claim never panics
  claim (result is not none) == @reaches(dancer, spot)
  claim if result is some(cost) { 0 <= cost <= 8 * max_length * max_length }

  (from, to) = (try @from.get(dancer), try @spots.get(spot))
  if not @limits.can_reach(from, to, @counts) or not @permits.allow(dancer, spot) { return none }
  squared_distance(from, to)
}

// The same, however far the spot is.
fn Transition.squared_walk(self, dancer: Int, spot: Int) -> Int? {
  if not @permits.allow(dancer, spot) { return none }
  squared_distance(try @from.get(dancer), try @spots.get(spot))
}

// Whether the dancer may take the spot, and it's no further than they can go at the top speed.
pub spec fn Transition.reaches(self, dancer: Int, spot: Int) -> Bool {
  0 <= dancer < @from.size
    and 0 <= spot < @spots.size
    and @permits.allow(dancer, spot)
    and is_no_longer_than(Step { from: @from[dancer], to: @spots[spot] }, @limits.speed * @counts)
}
