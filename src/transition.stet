// Plans the way from one formation to the next.
import ./faults { Fault }
import ./geometry { Point, squared_distance }
import ./matching
import ./paths
import ./plan { Frame }
import ./show { Counts, Limits }

pub data Transition { limits: Limits, from: Frame, spots: List<Point>, counts: Counts }
  where from.size == spots.size

// Why a transition has no plan. All but the last rule out every plan.
pub type Obstacle =
  | crowded_start(pairs: List<(Int, Int)>)
  // The pairs are of dancers, and `choices` has each dancer's spot.
  | crowded_spots(pairs: List<(Int, Int)>, choices: List<Int>)
  // These dancers can reach only these spots, which are too few.
  | too_few_spots(dancers: List<Int>, spots: List<Int>)
  // These spots can be reached only by these dancers, who are too few.
  | too_few_dancers(dancers: List<Int>, spots: List<Int>)
  // The search gave up, and its best try had these faults.
  | unsolved(faults: List<Fault>)

// Returns a frame for each count, beginning with `from`.
pub fn Transition.solve(self) -> List<Frame> {
  crowded = @crowded_pairs(@from)
  if not crowded.is_empty() { fail Obstacle.crowded_start(crowded) }

  choices = @nearest_spots()
  to = choices.map(spot => @spots[spot])
  neighbors = @crowded_pairs(to)
  if not neighbors.is_empty() { fail Obstacle.crowded_spots(neighbors, choices) }

  attempt = paths.lay_out(@limits, @from, to, @counts)
  if not attempt.faults.is_empty() { fail Obstacle.unsolved(attempt.faults) }
  attempt.frames
}

fn Transition.crowded_pairs(self, frame: [Point]) -> List<(Int, Int)> {
  faults.close_pairs(@limits.distance, frame, frame)
}

// Gives each dancer a spot in reach, so that the squares of the distances add up to the least.
// Squares share the walking out, and they leave no two dancers heading against each other, unless
// trading spots would put one out of reach.
fn Transition.nearest_spots(self) -> List<Int> {
  matching.cheapest(@spots.size, (dancer, spot) => @cost(dancer, spot)) catch shortage {
    fail @simplest_shortage(shortage)
  }
}

fn Transition.cost(self, dancer: Int, spot: Int) -> Int? {
  if not @limits.can_reach(@from[dancer], @spots[spot], @counts) { return none }
  squared_distance(@from[dancer], @spots[spot])
}

// One spot that's too far away leaves the whole company a spot short, which names everybody. So
// this looks from the spots' side too, and takes the smaller group.
fn Transition.simplest_shortage(self, of_spots: matching.Shortage) -> Obstacle {
  _ = matching.cheapest(@spots.size, (spot, dancer) => @cost(dancer, spot)) catch of_dancers {
    if of_dancers.rows.size < of_spots.rows.size {
      return :too_few_dancers(of_dancers.columns, of_dancers.rows)
    }

    return :too_few_spots(of_spots.rows, of_spots.columns)
  }

  panic("a pairing of spots with dancers is also one of dancers with spots")
}
