// Chooses which trouble a refusal tells, from what the search met, and says whether it's certain.
import ./geometry { Point }
import ./permits { Permits }
import ./plan { Frame, Plan, begins_by_making, cannot_make, fills, has_room, obeys_limits }
import ./prospects
import ./show { Show }
import ./transition { Obstacle, Transition }

part proofs/verdict

// What stopped a try, on its way to the formation at `at`.
pub data Snag { at: Int, transition: Transition, obstacle: Obstacle }

// How a try with the kept spots in view ended.
pub type Setback =
  | unsafe(Snag)   // Every walk was in reach, but no safe paths were found.
  | stopped(Snag)  // Anything else, which may only be the fault of how the spots were shared out.

// A formation that the search couldn't make. `direct` stopped the move to it from where the dancers
// stood, and `ahead` stopped the try from the start with its kept spots in view, if there was one.
pub data Impasse { direct: Snag, ahead: Setback? = none }

// The show couldn't be planned as far as the formation at `index`, though it could up to the one
// before. The best try met the obstacle on its way to the formation at `at`. That's the same one,
// unless it gave up on an earlier move that would have brought the kept spots in reach.
pub data Trouble {
  index: Int,
  at: Int,
  transition: Transition,
  obstacle: Obstacle,
  is_certain: Bool = false,  // No other choice would help, here or earlier.
}

pub fn Setback.snag(self) -> Snag {
  match self {
    :unsafe(snag) | :stopped(snag) => snag
  }
}

// Tells the snag that best explains the impasse. But if that isn't certain, spots that are too
// close come first, since they stop any plan.
pub fn Impasse.trouble(self, show: Show) -> Trouble {
  proved require @is_true_of(show)
  claim result.is_true_of(show) and result.index == @direct.at
  claim result.is_certain or not result.obstacle.stops_anyone(result.transition)
  claim result.is_certain or has_room(show.limits, show.formations[result.index].spots)

  index = @direct.at
  Snag { at, transition, obstacle } = @best_snag(show)
  best = Trouble { index, at, transition, obstacle }
  if is_certain(show, best) { return Trouble { ..best, is_certain: true } }

  crowding = @direct.transition.crowding() else return best
  proof nothing_leads_to(show, index, @direct.transition, crowding)
  Trouble { index, at: index, transition: @direct.transition, obstacle: crowding, is_certain: true }
}

// The direct move's snag is told, unless it's a shortage. That may only be there because nobody
// looked ahead, so then the try that did look is told, if it has to do with the same formation.
fn Impasse.best_snag(self, show: Show) -> Snag {
  proved require @is_true_of(show)
  claim result.is_true_of(show) and result.at <= @direct.at
  claim result.at == @direct.at or result.obstacle is :unsolved(_)

  if @direct.obstacle is not :out_of_reach(_) { return @direct }
  match @ahead {
    // The dancers did what they could before this move, and it's still ruled out.
    some(:stopped(snag)) if snag.at == @direct.at => snag
    // The formation's kept spots can be reached, but only by a move that couldn't be made safe.
    some(:unsafe(snag)) if show.formations[@direct.at].has_kept_spots() => snag
    else => @direct
  }
}

// Of two searches' troubles, the one that's further into the show is told, or else the second.
pub fn furthest(take first: Trouble, take second: Trouble) -> Trouble {
  if second.index < first.index { first } else { second }
}

// Returns true only if no other choice in earlier formations would help.
fn is_certain(show: Show, trouble: Trouble) -> Bool {
  proved require trouble.is_true_of(show)
  claim if result { cannot_make(show, trouble.index) }
  claim result or not trouble.obstacle.stops_anyone(trouble.transition)

  Trouble { index, transition, obstacle, .. } = trouble
  proof if obstacle.stops_anyone(transition) { nothing_leads_to(show, index, transition, obstacle) }
  match obstacle {
    :crowded_start(_) | :crowded_spots(_, _) => true
    :out_of_reach(_) => transition.permits.are_open()
      or is_ruled_out_for_all(proof_only(show), proof_only(index), transition)
      or prospects.rule_out(show, index)
    :unsolved(_) => false
  }
}

// Whether spots would be out of reach with none of them kept. Every formation is full, so it then
// makes no difference who stands where.
fn is_ruled_out_for_all(
  show: ProofOnly<Show>,
  index: ProofOnly<Int>,
  transition: Transition,
) -> Bool {
  proved require is_part_of(show, index, transition)
  claim if result { cannot_make(show, index) }

  open = Transition { ..transition, permits: Permits {} }
  _ = open.first_choices() catch obstacle {
    proof nothing_leads_to(show, index, open, obstacle)
    return obstacle is :out_of_reach(_)
  }

  false
}

// Whether the transition is the show's and has that obstacle, and the verdict is right.
pub spec fn Trouble.is_true_of(self, show: Show) -> Bool {
  0 <= @at <= @index < show.formations.size
    and is_part_of(show, @at, @transition)
    and @obstacle.is_true_of(@transition)
    and (@obstacle is :unsolved(_)
      or @at == @index and @transition.permits.are_for(show.formations[@at].keepers))
    and if @is_certain { cannot_make(show, @index) }
}

// The same of a snag. A shortage under advice may be the advice's fault, so it doesn't count.
pub spec fn Snag.is_true_of(self, show: Show) -> Bool {
  is_part_of(show, @at, @transition)
    and @obstacle.is_true_of(@transition)
    and (@obstacle is :unsolved(_) or @transition.permits.are_for(show.formations[@at].keepers))
}

// Whether it was met on the way to the formation at `index`, and is true if it might be told.
pub spec fn Setback.is_true_of(self, show: Show, index: Int) -> Bool {
  match self {
    :unsafe(snag) => snag.at <= index and snag.obstacle is :unsolved(_) and snag.is_true_of(show)
    :stopped(snag) => snag.at < index or snag.at == index and snag.is_true_of(show)
  }
}

pub spec fn Impasse.is_true_of(self, show: Show) -> Bool {
  @direct.is_true_of(show)
    and @direct.transition.permits.are_for(show.formations[@direct.at].keepers)
    and if @ahead is some(setback) { setback.is_true_of(show, @direct.at) }
}

spec fn is_part_of(show: Show, index: Int, transition: Transition) -> Bool {
  0 <= index < show.formations.size
    and transition.limits == show.limits
    and transition.spots == show.formations[index].spots
    and transition.counts == show.formations[index].counts
    and can_begin(show, index, transition.from)
}

// Whether the dancers could be standing so when the transition to the formation at `index` begins.
spec fn can_begin(show: Show, index: Int, frame: [Point]) -> Bool {
  require 0 <= index < show.formations.size

  if index == 0 {
    frame == show.dancers.map(dancer => dancer.start)
  } else {
    fills(frame, show.formations[index - 1].spots)
  }
}

// Whether `frames` leads safely to the formation at `index`, from any way of standing before it.
spec fn leads_to(show: Show, index: Int, frames: [Frame]) -> Bool {
  0 <= index < show.formations.size
    and frames.size == show.formations[index].counts + 1
    and (every frame in frames { frame.size == show.dancers.size })
    and can_begin(show, index, frames[0])
    and obeys_limits(show.limits, frames)
    and fills(frames[frames.size - 1], show.formations[index].spots)
}

// Such an obstacle rules its transition out, whoever took which spot before it.
proof fn nothing_leads_to(show: Show, index: Int, stopped: Transition, obstacle: Obstacle) {
  require is_part_of(show, index, stopped),
    obstacle.is_true_of(stopped),
    obstacle.stops_anyone(stopped)
  claim every frames: List<Frame> { not leads_to(show, index, frames) } by {
    transition.obstacle_rules_out(stopped, obstacle, frames)
    if leads_to(show, index, frames) and index > 0 {
      plan.fills_alike(stopped.from, frames[0], show.formations[index - 1].spots)
    }
  }

  claim every frames: List<Frame> { not begins_by_making(show, index + 1, frames) } by {
    if begins_by_making(show, index + 1, frames) { plan_has_each_transition(show, frames, index) }
  }
}

// When a refusal says that no safe plan exists, none does.
pub proof fn no_plan_exists(show: Show, trouble: Trouble) {
  require trouble.is_true_of(show), trouble.is_certain
  claim every safe: Plan { safe.show != show }
}
