// Why no plan takes a dancer anywhere but to the places that are found for them.
part of prospects

spec fn frame_after(show: Show, count: Int, frames: [Frame]) -> [Point] {
  if not (0 <= count <= show.formations.size) { return [] }
  arrival = show.formations[..count].sum(each => each.counts)
  if 0 <= arrival < frames.size { frames[arrival] } else { [] }
}

spec fn is_among(frame: [Point], places: [List<Point>]) -> Bool {
  frame.size == places.size and every dancer in 0..frame.size { places[dancer].has(frame[dancer]) }
}

// Whether every safe plan has each dancer on one of their places, after `count` formations.
spec fn cover_every_plan(show: Show, count: Int, places: [List<Point>]) -> Bool {
  places.size == show.dancers.size and every frames: List<Frame> {
    if begins_by_making(show, count, frames) { is_among(frame_after(show, count, frames), places) }
  }
}

spec fn is_drawn_from(frame: [Point], places: [List<Point>], spots: [Point]) -> Bool {
  is_among(frame, places)
    and frame.all_distinct(place => place)
    and every place in frame { spots.has(place) }
}

spec fn spot_of(frame: [Point], spots: [Point], dancer: Int) -> Int {
  if 0 <= dancer < frame.size { spots.find(frame[dancer]) else 0 } else { 0 }
}

// Whether `to` has the spot, if the dancer may take it and can reach it from one of the places.
spec fn is_followed(
  show: Show,
  index: Int,
  dancer: Int,
  from: [Point],
  spot: Int,
  to: [Point],
) -> Bool {
  require 0 <= index < show.formations.size, 0 <= spot < show.dancers.size

  formation = show.formations[index]
  reach = show.limits.speed * formation.counts
  to.has(formation.spots[spot])
    or not may_take(formation.keepers, dancer, spot)
    or every place in from {
      not is_no_longer_than(Step { from: place, to: formation.spots[spot] }, reach)
    }
}

proof fn arrives_apart(show: Show, index: Int, frames: [Frame]) {
  require 0 <= index, begins_by_making(show, index + 1, frames)

  spec frame = frame_after(show, index + 1, frames)
  claim frame.all_distinct(place => place)
  claim every place in frame { show.formations[index].spots.has(place) }

  prove is_made(show, frames, index)
}

proof fn still_cover(show: Show, index: Int, from: [List<Point>], to: [List<Point>]) {
  require 0 <= index < show.formations.size,
    cover_every_plan(show, index, from),
    to.size == from.size
  require every dancer in 0..from.size {
    every spot in 0..from.size {
      is_followed(show, index, dancer, from[dancer], spot, to[dancer])
    }
  }

  claim cover_every_plan(show, index + 1, to)

  prove every frames: List<Frame> {
    if begins_by_making(show, index + 1, frames) {
      is_among(frame_after(show, index + 1, frames), to)
    }
  } by {
    prove begins_by_making(show, index, frames) and is_made(show, frames, index)
    prove every dancer in 0..to.size {
      to[dancer].has(frame_after(show, index + 1, frames)[dancer])
    } by {
      walks_in_reach(show, index, frames, dancer)
    }
  }
}

proof fn walks_in_reach(show: Show, index: Int, frames: [Frame], dancer: Int) {
  require 0 <= index, begins_by_making(show, index + 1, frames), 0 <= dancer < show.dancers.size

  spec (before, after) = (frame_after(show, index, frames), frame_after(show, index + 1, frames))
  spec counts = show.formations[index].counts
  claim before.size == after.size == show.dancers.size
    and is_no_longer_than(
      Step { from: before[dancer], to: after[dancer] },
      show.limits.speed * counts,
    )

  start = show.formations[..index].sum(each => each.counts)
  plan.reach_is_limited(show.limits, frames[start..start + counts + 1], dancer, counts)
}
