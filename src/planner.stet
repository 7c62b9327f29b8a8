// Plans a whole show, a transition at a time. Every formation is full, so who takes which spot of
// one only matters later if there are kept spots to come.
import ./casting { Casting }
import ./dead_ends { DeadEnds }
import ./effort
import ./geometry { Point }
import ./permits { Permits }
import ./plan {
  Frame, Plan, begins_by_making, cannot_make, fills, has_room, makes_first, obeys_limits,
}
import ./prospects
import ./show { Show }
import ./transition { Leashing, Obstacle, Transition }

part proofs/planner

// The show couldn't be planned as far as the formation at `index`, though it could up to the one
// before. The best try met the obstacle on its way to the formation at `at`. That's the same one,
// unless it gave up on an earlier move that would have brought the kept spots in reach.
pub data Trouble {
  index: Int,
  at: Int,
  transition: Transition,
  obstacle: Obstacle,
  is_certain: Bool = false,  // No other choice would help, here or earlier.
}

// How far a try got, and what stopped it. `frames` makes the first `made` formations.
type Outcome { made: Int, frames: List<Frame>, trouble: Trouble? = none }

// One search of a show. `work` is all that it has done so far.
type Search { show: read Show, leashing: Leashing, dead_ends: DeadEnds = DeadEnds(), work: Int = 0 }

pub fn plan_show(show: Show) -> Plan {
  claim if succeeds { result.show == show }
  claim if fails trouble { trouble.is_true_of(show) }
  claim if fails trouble {
    trouble.is_certain or not trouble.obstacle.stops_anyone(trouble.transition)
  }

  // Nobody is sent to try another search when the formation itself is too crowded.
  claim if fails trouble {
    trouble.is_certain or has_room(show.limits, show.formations[trouble.index].spots)
  }

  // Whatever the search finds passes the final check, so the panic below can't happen.
  claim Plan.check never returned none

  // A move that fails may be avoided by other spots, where everyone may even walk straight. So with
  // kept spots, it's only tried on a leash once the show has failed without that.
  leashing: Leashing = if show.has_kept_spots() { :far_detours } else { :far_detours_and_failures }
  var search = Search { show, leashing }
  frames = search.find_frames() catch first {
    can_leash_more = leashing is :far_detours and not search.dead_ends.is_empty()
    if first.is_certain or not can_leash_more { fail first }
    var again = Search { show, leashing: :far_detours_and_failures, dead_ends: search.dead_ends }
    again.find_frames() catch second {
      fail if second.index < first.index { first } else { second }
    }
  }

  Plan.check(show, frames) else panic("the search returned a plan that breaks a rule")
}

// If the show can't be planned as a whole, this starts over and adds a formation at a time, looking
// ahead to any that it can't add. So it fails at just the formation where the show, cut off there,
// would. A large show carries on from as far as the whole got.
fn Search.find_frames(edit self) -> List<Frame> {
  claim if succeeds { makes_first(@show, @show.formations.size, result) }
  claim if fails trouble { trouble.is_true_of(@show) }

  count = @show.formations.size
  whole = @look_ahead(count)
  if whole.made == count { return whole.frames }

  is_large = count * @show.dancers.size > effort.max_spots_to_start_over
  first = if is_large { whole.made } else { 0 }
  var frames = if is_large { copy whole.frames } else { opening(@show) }
  for index in first..count {
    @advance(index, none, edit frames) catch trouble {
      if trouble.obstacle is :crowded_start(_) | :crowded_spots(_, _) {
        fail verdict(@show, trouble, trouble)
      }

      outcome = if index + 1 == count { copy whole } else { @look_ahead(index + 1) }

      if outcome.made == index + 1 {
        frames = outcome.frames
      } else if trouble.obstacle is :out_of_reach(_) and outcome.trouble is some(better) {
        // The shortage may only be there because nobody looked ahead.
        fail verdict(@show, trouble, better)
      } else {
        fail verdict(@show, trouble, trouble)
      }
    }
  }

  frames
}

// Plans the first `count` formations with all their kept spots in view, if there are any. It only
// tells of trouble that would explain why the last of them can't be made.
fn Search.look_ahead(edit self, count: Int) -> Outcome {
  proved require 0 <= count <= @show.formations.size
  claim result.made <= count and makes_first(@show, result.made, result.frames)
  claim if result.trouble is some(trouble) {
    trouble.is_true_of(@show) and trouble.index == count - 1
  }

  last_kept = @show.formations[..count].find_last_where(formation => formation.has_kept_spots())
    else return Outcome { made: 0, frames: opening(@show) }
  casting = Casting(@show, last_kept + 1)
  work_limit = @work + effort.max_work_to_recast
  var outcome = @follow(count, casting.guide())
  trouble = copy outcome.trouble else return outcome
  is_cut_short = trouble.at < count - 1 and last_kept == count - 1
  if is_cut_short and last_move_trouble(@show, casting) is some(later) {
    return Outcome { ..outcome, trouble: later }
  }

  is_unsafe = trouble.obstacle is :unsolved(_) and casting.is_in_reach()
  if is_unsafe { outcome = @recast(count, casting, outcome, work_limit) }

  is_telling = trouble.at == count - 1 or is_unsafe and last_kept == count - 1
  told = if is_telling {
    outcome.trouble.map(each => Trouble { ..each, index: count - 1 })
  } else {
    none
  }

  Outcome { ..outcome, trouble: told }
}

// Returns what would rule out the casting's last move, even if all the moves before it were safe.
// Those may only be unsafe in this casting, and then their dancers aren't the trouble.
fn last_move_trouble(show: Show, casting: Casting) -> Trouble? {
  proved require 2 <= casting.count() <= show.formations.size
  claim if result is some(trouble) {
    trouble.is_true_of(show) and trouble.index == casting.count() - 1 and not trouble.is_certain
  }

  index = casting.count() - 1
  before = show.formations[index - 1].spots
  from = (try casting.spots_before(index)).map(spot => before[spot])
  if not plan.check_fills(from, before) { return none }
  transition = transition_to(show, index, from, none)
  _ = transition.first_choices() catch obstacle {
    return Trouble { index, at: index, transition, obstacle }
  }

  none
}

// A casting knows nothing of dancers getting in each other's way. So after each failure, the walks
// of the dancers in trouble cost more, until it's cheaper to go by other spots. Returns a plan, or
// else the first try that got furthest before it found no safe paths.
fn Search.recast(
  edit self,
  count: Int,
  take casting: Casting,
  take first: Outcome,
  work_limit: Int,
) -> Outcome {
  proved require first.is_planned_or_unsolved(@show, count)
  claim result.is_planned_or_unsolved(@show, count) and result.made >= first.made

  var trouble = copy first.trouble else return first
  var furthest = first
  var tried: List<(List<Permits>, Trouble)> = [(casting.guide(), trouble)]
  for _ in 0..effort.max_recasts {
    if @work > work_limit or trouble.at >= casting.count() { break }
    casting.avoid(trouble.at, places_at_fault(@show, trouble))
    guide = casting.guide()
    if tried.first_where(earlier => earlier.0 == guide) is some(earlier) {
      trouble = copy earlier.1
    } else if casting.is_in_reach() {
      latest = @follow(count, guide)
      trouble = copy latest.trouble else return latest
      tried.push((guide, copy trouble))
      if trouble.obstacle is :unsolved(_) and latest.made > furthest.made { furthest = latest }
    }
  }

  furthest
}

// Returns where the dancers at fault began the transition, as a casting numbers its places.
fn places_at_fault(show: Show, trouble: Trouble) -> List<Int> {
  :unsolved(found) = trouble.obstacle else return []
  dancers = Set.of(found.flat_map(fault => fault.breach.dancers())).keys()
  if trouble.at == 0 { return dancers }
  dancers.filter_map(
    dancer => show.formations[trouble.at - 1].spots.find(trouble.transition.from[dancer])
  )
}

fn Search.follow(edit self, count: Int, guide: [Permits]) -> Outcome {
  proved require 0 <= count <= @show.formations.size
  claim result.is_try_at(@show, count)
  claim if result.trouble is some(trouble) { trouble.is_met_in(@show, trouble.at < guide.size) }

  var frames = opening(@show)
  for index in 0..count {
    @advance(index, guide.get(index), edit frames) catch trouble {
      return Outcome { made: index, frames, trouble }
    }
  }

  Outcome { made: count, frames }
}

fn opening(show: Show) -> List<Frame> { [show.dancers.map(dancer => dancer.start)] }

// Adds the transition to the formation at `index`, with everyone on a spot that they're advised to.
fn Search.advance(edit self, index: Int, advice: Permits?, edit frames: List<Frame>) {
  proved require index < @show.formations.size, makes_first(@show, index, frames)
  claim if succeeds { makes_first(@show, index + 1, frames) }
  claim if fails trouble {
    trouble.at == index and trouble.is_met_in(@show, advice is not none)
  }

  transition = transition_to(@show, index, frames[frames.size - 1], advice)
  solved = transition.solve(@leashing, edit @dead_ends, edit @work) catch obstacle {
    fail Trouble { index, at: index, transition, obstacle }
  }

  frames.extend(solved[1..])
}

fn transition_to(show: Show, index: Int, from: Frame, advice: Permits?) -> Transition {
  formation = show.formations[index]
  var permits = Permits(formation.keepers)
  if advice is some(advised) { permits = permits.within(advised, show.dancers.size) }
  Transition {
    limits: show.limits,
    from,
    spots: formation.spots,
    permits,
    counts: formation.counts,
  }
}

// Says whether the best try's trouble is certain. If it isn't, spots that are too close come first,
// since they stop any plan. `met` was met on the way into the formation that's named.
fn verdict(show: Show, met: Trouble, best: Trouble) -> Trouble {
  proved require met.is_true_of(show), best.is_true_of(show), met.at == met.index == best.index
  proved require met.transition.permits.are_for(show.formations[met.at].keepers)
  claim result.is_true_of(show)
  claim result.is_certain or not result.obstacle.stops_anyone(result.transition)
  claim result.is_certain or has_room(show.limits, show.formations[result.index].spots)

  if is_certain(show, best) { return Trouble { ..best, is_certain: true } }
  obstacle = met.transition.crowding() else return best
  proof nothing_leads_to(show, met.index, met.transition, obstacle)
  Trouble { ..met, obstacle, is_certain: true }
}

// Returns true only if no other choice in earlier formations would help.
fn is_certain(show: Show, trouble: Trouble) -> Bool {
  proved require trouble.is_true_of(show)
  claim if result { cannot_make(show, trouble.index) }
  claim result or not trouble.obstacle.stops_anyone(trouble.transition)

  Trouble { index, transition, obstacle, .. } = trouble
  proof if obstacle.stops_anyone(transition) { nothing_leads_to(show, index, transition, obstacle) }
  match obstacle {
    :crowded_start(_) | :crowded_spots(_, _) => true
    :out_of_reach(_) => transition.permits.are_open()
      or is_ruled_out_for_all(proof_only(show), proof_only(index), transition)
      or prospects.rule_out(show, index)
    :unsolved(_) => false
  }
}

// Whether spots would be out of reach with none of them kept. Every formation is full, so it then
// makes no difference who stands where.
fn is_ruled_out_for_all(
  show: ProofOnly<Show>,
  index: ProofOnly<Int>,
  transition: Transition,
) -> Bool {
  proved require is_part_of(show, index, transition)
  claim if result { cannot_make(show, index) }

  open = Transition { ..transition, permits: Permits {} }
  _ = open.first_choices() catch obstacle {
    proof nothing_leads_to(show, index, open, obstacle)
    return obstacle is :out_of_reach(_)
  }

  false
}

// Whether the transition is the show's and has that obstacle, and the verdict is right.
pub spec fn Trouble.is_true_of(self, show: Show) -> Bool {
  0 <= @at <= @index < show.formations.size
    and is_part_of(show, @at, @transition)
    and @obstacle.is_true_of(@transition)
    and (@obstacle is :unsolved(_)
      or @at == @index and @transition.permits.are_for(show.formations[@at].keepers))
    and if @is_certain { cannot_make(show, @index) }
}

// A shortage under advice may be the advice's fault, and then it says nothing of the show.
spec fn Trouble.is_met_in(self, show: Show, is_advised: Bool) -> Bool {
  not @is_certain and (@is_true_of(show) or is_advised and @obstacle is not :unsolved(_))
}

// Whether it makes the first `count` formations, or has trouble with the first that it doesn't.
spec fn Outcome.is_try_at(self, show: Show, count: Int) -> Bool {
  count <= show.formations.size
    and makes_first(show, @made, @frames)
    and if @trouble is some(trouble) { trouble.at == @made < count } else { @made == count }
}

spec fn Outcome.is_planned_or_unsolved(self, show: Show, count: Int) -> Bool {
  @is_try_at(show, count)
    and if @trouble is some(trouble) {
      trouble.obstacle is :unsolved(_) and trouble.is_met_in(show, false)
    }
}

spec fn is_part_of(show: Show, index: Int, transition: Transition) -> Bool {
  0 <= index < show.formations.size
    and transition.limits == show.limits
    and transition.spots == show.formations[index].spots
    and transition.counts == show.formations[index].counts
    and can_begin(show, index, transition.from)
}

// Whether the dancers could be standing so when the transition to the formation at `index` begins.
spec fn can_begin(show: Show, index: Int, frame: [Point]) -> Bool {
  require 0 <= index < show.formations.size

  if index == 0 {
    frame == show.dancers.map(dancer => dancer.start)
  } else {
    fills(frame, show.formations[index - 1].spots)
  }
}

// Whether `frames` leads safely to the formation at `index`, from any way of standing before it.
spec fn leads_to(show: Show, index: Int, frames: [Frame]) -> Bool {
  0 <= index < show.formations.size
    and frames.size == show.formations[index].counts + 1
    and (every frame in frames { frame.size == show.dancers.size })
    and can_begin(show, index, frames[0])
    and obeys_limits(show.limits, frames)
    and fills(frames[frames.size - 1], show.formations[index].spots)
}

// Such an obstacle rules its transition out, whoever took which spot before it.
proof fn nothing_leads_to(show: Show, index: Int, stopped: Transition, obstacle: Obstacle) {
  require is_part_of(show, index, stopped),
    obstacle.is_true_of(stopped),
    obstacle.stops_anyone(stopped)
  claim every frames: List<Frame> { not leads_to(show, index, frames) } by {
    transition.obstacle_rules_out(stopped, obstacle, frames)
    if leads_to(show, index, frames) and index > 0 {
      plan.fills_alike(stopped.from, frames[0], show.formations[index - 1].spots)
    }
  }

  claim every frames: List<Frame> { not begins_by_making(show, index + 1, frames) } by {
    if begins_by_making(show, index + 1, frames) { plan_has_each_transition(show, frames, index) }
  }
}

// When a refusal says that no safe plan exists, none does.
pub proof fn no_plan_exists(show: Show, trouble: Trouble) {
  require trouble.is_true_of(show), trouble.is_certain
  claim every safe: Plan { safe.show != show }
}
