// Lays out everyone's path through one transition, once it's known who goes where.
import ./geometry { Point }
import ./plan { Frame }

// Returns a frame for each count from 0, with everyone on a straight line at an even pace.
pub fn straight(from: [Point], to: [Point], counts: Int) -> List<Frame> {
  List.filled_by(counts + 1, count => between(from, to, count, counts))
}

// This rounds how far each dancer has come, and not where they are, so that dancers who move in
// parallel keep exactly their spacing.
fn between(from: [Point], to: [Point], count: Int, counts: Int) -> Frame {
  List.filled_by(from.size, dancer => Point {
    x: from[dancer].x + share(to[dancer].x - from[dancer].x, count, counts),
    y: from[dancer].y + share(to[dancer].y - from[dancer].y, count, counts),
  })
}

fn share(length: Int, count: Int, counts: Int) -> Int {
  length.mul_div(count, counts, :half_even) else panic("a share is no more than the whole")
}
