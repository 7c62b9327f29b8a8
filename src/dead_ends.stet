// Remembers the transitions that the search has given up on. A show with kept spots can come to the
// same one several times, and giving up is slow.
import ./paths { Attempt }
import ./transition { Transition }

// `is_leashed` says whether leashes have been tried too.
pub data DeadEnd { transition: Transition, best: Attempt, is_leashed: Bool }

pub type DeadEnds { met: List<DeadEnd> = [] }
  claim every each in @met { each.transition.is_tried_by(each.best) }

pub fn DeadEnds.new() -> DeadEnds { DeadEnds {} }

pub fn DeadEnds.is_empty(self) -> Bool { @met.is_empty() }

pub fn DeadEnds.remember(edit self, take dead_end: DeadEnd) {
  proved require dead_end.transition.is_tried_by(dead_end.best)

  @met.push(dead_end)
}

// Returns the latest that was remembered of the transition.
pub fn DeadEnds.recall(self, transition: Transition) -> DeadEnd? {
  claim if result is some(known) { transition.is_tried_by(known.best) }

  @met.last_where(each => each.transition == transition)
}
