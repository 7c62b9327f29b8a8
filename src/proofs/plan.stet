// What follows from the rules of a safe plan.
part of plan

pub spec fn has_room(limits: Limits, frame: [Point]) -> Bool {
  every a in 0..frame.size {
    every b in 0..frame.size {
      a == b or not are_too_close(frame[a], frame[b], limits.distance)
    }
  }
}

pub proof fn safe_count_has_room(limits: Limits, before: [Point], after: [Point]) {
  require is_safe_count(limits, before, after)
  claim after.all_distinct(place => place)
  claim has_room(limits, before) and has_room(limits, after)

  prove every a in 0..after.size {
    every b in 0..a {
      after[a] != after[b]
        and not are_too_close(before[a], before[b], limits.distance)
        and not are_too_close(after[a], after[b], limits.distance)
    }
  } by {
    geometry.apart_at_ends(step_at(before, after, a), step_at(before, after, b), limits.distance)
  }
}

// Dancers who arrive safely on spots can't share one, so they leave none empty.
pub proof fn safe_arrival_fills(limits: Limits, before: [Point], after: [Point], spots: [Point]) {
  require is_safe_count(limits, before, after)
  require after.size == spots.size, every place in after { spots.has(place) }
  claim fills(after, spots)

  safe_count_has_room(limits, before, after)
  pigeonhole(after, place => place, spots)
}

// Dancers who arrive safely can stand there for as long as they like.
pub proof fn holding_is_safe(limits: Limits, frames: [Frame], counts: Size) {
  require frames.size >= 2, obeys_limits(limits, frames)

  spec last = frames[frames.size - 1]
  claim obeys_limits(limits, frames + List.filled(counts, last))

  safe_count_has_room(limits, frames[frames.size - 2], last)
  prove every a in 0..last.size {
    every b in 0..a {
      are_always_apart(step_at(last, last, a), step_at(last, last, b), limits.distance)
    }
  } by {
    geometry.apart_when_still(last[a], last[b], limits.distance)
  }
}

// However dancers wait or bend, they get no further than the top speed times the counts.
pub proof fn reach_is_limited(limits: Limits, frames: [Frame], dancer: Int, counts: Int) {
  require obeys_limits(limits, frames), 0 <= counts < frames.size
  require every frame in frames { 0 <= dancer < frame.size }
  decreases counts
  claim is_no_longer_than(step_at(frames[0], frames[counts], dancer), limits.speed * counts)

  if counts > 0 {
    reach_is_limited(limits, frames, dancer, counts - 1)
    (first, previous, last) =
      (frames[0][dancer], frames[counts - 1][dancer], frames[counts][dancer])
    prove is_safe_count(limits, frames[counts - 1], frames[counts])
    geometry.lengths_add_up(first, previous, last, limits.speed * (counts - 1), limits.speed)
  }
}

// Two ways to fill the same spots have the same places.
pub proof fn fills_alike(one: [Point], other: [Point], spots: [Point]) {
  require fills(one, spots), fills(other, spots)
  claim one.all_distinct(place => place) and every place in one { other.has(place) }
}
