// Follows each dancer alone through the formations, to see which spots they could ever get to.
import ./geometry { Point, Step, is_no_longer_than }
import ./matching
import ./permits { Permits, may_take }
import ./plan { Frame, begins_by_making, cannot_make, is_made }
import ./show { Show }

part proofs/prospects

// Returns true if the spots of the formation at `index` couldn't be shared out even if everyone had
// their pick of the earlier ones.
pub fn rule_out(show: Show, index: Int) -> Bool {
  proved require 0 <= index < show.formations.size
  claim if result { cannot_make(show, index) }

  var places: List<List<Point>> = show.dancers.map(dancer => [dancer.start])
  for next in 0..index + 1 {
    // No plan takes a dancer anywhere else, so a shortage among these places rules out every plan.
    invariant cover_every_plan(show, next, places)

    places = next_places(show, next, places)
  }

  spots = show.formations[index].spots
  is_short = leave_one_out(places, spots)
  prove every frames: List<Frame> {
    not (is_short and begins_by_making(show, index + 1, frames))
  } by {
    if begins_by_making(show, index + 1, frames) { arrives_apart(show, index, frames) }
  }

  is_short
}

// Takes the places where each dancer could be before the formation at `index`.
fn next_places(show: Show, index: Int, places: [List<Point>]) -> List<List<Point>> {
  proved require 0 <= index < show.formations.size, cover_every_plan(show, index, places)
  claim cover_every_plan(show, index + 1, result)

  permits = Permits(show.formations[index].keepers)
  next =
    List.filled_by(places.size, dancer => spots_for(show, index, permits, dancer, places[dancer]))
  proof still_cover(show, index, places, next)
  next
}

fn spots_for(show: Show, index: Int, permits: Permits, dancer: Int, from: [Point]) -> List<Point> {
  proved require 0 <= index < show.formations.size,
    0 <= dancer < show.dancers.size,
    permits.are_for(show.formations[index].keepers)
  claim every spot in 0..show.dancers.size { is_followed(show, index, dancer, from, spot, result) }

  formation = show.formations[index]
  var found = List<Point>()
  for spot, to in formation.spots {
    invariant every done in 0..spot { is_followed(show, index, dancer, from, done, found) }

    if permits.allow(dancer, spot)
        and from.any(place => show.limits.can_reach(place, to, formation.counts)) {
      found.push(to)
    }
  }

  found
}

// Whether the dancers can't each have a different one of the spots, from among their own places.
fn leave_one_out(places: [List<Point>], spots: [Point]) -> Bool {
  proved require places.size == spots.size
  claim if result {
    every frame: Frame { not is_drawn_from(frame, places, spots) }
  }

  permits = Permits { barred: places.map(own => spots.map(spot => not own.has(spot))) }
  _ = matching.cheapest(spots.size, (dancer, spot) => cost(permits, dancer, spot)) catch _crowd {
    prove every frame: Frame { not is_drawn_from(frame, places, spots) } by {
      if is_drawn_from(frame, places, spots) {
        pigeonhole(_crowd.rows, dancer => spot_of(frame, spots, dancer), _crowd.columns)
      }
    }

    return true
  }

  false
}

fn cost(permits: Permits, dancer: Int, spot: Int) -> Int? {
  if permits.allow(dancer, spot) { 0 } else { none }
}
