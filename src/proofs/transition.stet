// What follows from a transition's obstacles.
part of transition

proof fn crowd_leaves_one_out(transition: Transition, crowd: matching.Bottleneck, owners: [Int?]) {
  require is_crowd(transition, crowd)
  claim not places_the_unnamed(owners, transition, [])

  if places_the_unnamed(owners, transition, []) {
    prove every dancer in crowd.rows { 0 <= dancer < transition.from.size }
    prove every dancer in crowd.rows {
      0 <= spot_of(owners, dancer) < owners.size and owners[spot_of(owners, dancer)] == dancer
    }

    pigeonhole(crowd.rows, dancer => spot_of(owners, dancer), crowd.columns)
  }
}

spec fn spot_of(owners: [Int?], dancer: Int) -> Int {
  owners.find_where(owner => owner == dancer) else 0
}

// Whether `frames` makes the transition safely, whoever begins on which of its places.
pub spec fn Transition.is_crossed_by(self, frames: [Frame]) -> Bool {
  frames.size == @counts + 1
    and (every frame in frames { frame.size == @from.size })
    and (frames[0] == @from
      or @from.all_distinct(place => place) and every place in @from { frames[0].has(place) })
    and obeys_limits(@limits, frames)
    and fills(frames[@counts], @spots)
}

// Whether the obstacle is one that has nothing to do with who stands where.
pub spec fn Obstacle.stops_anyone(self, transition: Transition) -> Bool {
  self is not :unsolved(_) and (self is not :out_of_reach(_) or transition.permits.are_open())
}

pub proof fn obstacle_rules_out(transition: Transition, obstacle: Obstacle, frames: [Frame]) {
  require obstacle.is_true_of(transition), obstacle.stops_anyone(transition)
  claim not transition.is_crossed_by(frames)

  if transition.is_crossed_by(frames) {
    // This is enough for places that are crowded.
    crossing_has_room(transition, frames)
    if obstacle is :out_of_reach(found) {
      crossing_shares_out(transition, frames)
      shortage_rules_out(transition, found[0], choices_in(transition, frames))
    }
  }
}

proof fn crossing_has_room(transition: Transition, frames: [Frame]) {
  require transition.is_crossed_by(frames)
  claim has_room(transition.limits, transition.from)
    and has_room(transition.limits, transition.spots)

  (limits, last) = (transition.limits, frames[transition.counts])
  plan.safe_count_has_room(limits, frames[0], frames[1])
  plan.safe_count_has_room(limits, frames[transition.counts - 1], last)
  pigeonhole(last, place => place, transition.spots)
}

// The spot that's reached from each of the transition's places.
spec fn choices_in(transition: Transition, frames: [Frame]) -> List<Int> {
  require transition.is_crossed_by(frames)

  transition.from.map(place => {
    if frames[0].find(place) is some(dancer) {
      transition.spots.find(frames[transition.counts][dancer]) else 0
    } else {
      0
    }
  })
}

proof fn crossing_shares_out(transition: Transition, frames: [Frame]) {
  require transition.is_crossed_by(frames), transition.permits.are_open()
  claim transition.is_shared_out_by(choices_in(transition, frames))

  (first, last, choices) = (frames[0], frames[transition.counts], choices_in(transition, frames))
  crossing_has_room(transition, frames)
  prove transition.from.all_distinct(place => place)
  prove every index, place in transition.from {
    first.find(place) is some(dancer)
      and 0 <= choices[index] < transition.spots.size
      and transition.spots[choices[index]] == last[dancer]
  }

  prove every index, place in transition.from { transition.reaches(index, choices[index]) } by {
    plan.reach_is_limited(transition.limits, frames, first.find(place) else 0, transition.counts)
  }
}

proof fn shortage_rules_out(transition: Transition, shortage: Shortage, choices: [Int]) {
  require shortage.is_true_of(transition)
  claim not transition.is_shared_out_by(choices)

  if transition.is_shared_out_by(choices) {
    match shortage.kind {
      :too_few_spots =>
        pigeonhole(shortage.dancers, dancer => choices.get(dancer) else 0, shortage.spots)
      :too_few_dancers => {
        pigeonhole_in_range(choices, spot => spot, 0, choices.size)
        prove every spot in shortage.spots {
          choices.find(spot) is some(dancer) and transition.reaches(dancer, spot)
        }

        pigeonhole(shortage.spots, spot => choices.find(spot) else 0, shortage.dancers)
      }
    }
  }
}

// Every spot is someone's choice, so if the dancers have room on theirs, all the spots do.
proof fn no_spot_is_skipped(transition: Transition, choices: [Int], places: [Point]) {
  require transition.allows(choices), places == choices.map(spot => transition.spots[spot])
  claim if has_room(transition.limits, places) { has_room(transition.limits, transition.spots) }

  pigeonhole_in_range(choices, spot => spot, 0, choices.size)
  prove every spot in 0..choices.size {
    choices.find(spot) is some(dancer) and places[dancer] == transition.spots[spot]
  }
}
