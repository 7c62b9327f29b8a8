// What follows from the rules of a safe plan.
part of plan

pub proof fn safe_count_has_room(limits: Limits, before: [Point], after: [Point]) {
  require is_safe_count(limits, before, after)
  claim after.all_distinct(place => place)

  prove every a in 0..after.size {
    every b in 0..a { after[a] != after[b] }
  } by {
    geometry.apart_at_ends(step_at(before, after, a), step_at(before, after, b), limits.distance)
  }
}

// Dancers who arrive safely on spots can't share one, so they leave none empty.
pub proof fn safe_arrival_fills(limits: Limits, before: [Point], after: [Point], spots: [Point]) {
  require is_safe_count(limits, before, after)
  require after.size == spots.size, every place in after { spots.has(place) }
  claim fills(after, spots)

  safe_count_has_room(limits, before, after)
  pigeonhole(after, place => place, spots)
}
