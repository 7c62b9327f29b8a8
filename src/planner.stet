// Plans a whole show, a transition at a time. Every formation is full, so who takes which spot of
// one only matters later if there are kept spots to come.
//
// This has the order of the tries. If they all fail, verdict.stet chooses what to tell.
import ./casting { Casting }
import ./dead_ends { DeadEnds }
import ./effort
import ./permits { Permits }
import ./plan { Frame, Plan, has_room, makes_first }
import ./show { Show }
import ./transition { Leashing, Transition }
import ./verdict { Impasse, Setback, Snag }

// One search of a show. `work` is all that it has done so far.
type Search { show: read Show, leashing: Leashing, dead_ends: DeadEnds = DeadEnds(), work: Int = 0 }

// How far a try got, and what stopped it. `frames` makes the first `made` formations.
type Outcome { made: Int, frames: List<Frame>, setback: Setback? = none }

pub fn plan_show(show: Show) -> Plan {
  claim if succeeds { result.show == show }
  claim if fails trouble { trouble.is_true_of(show) }
  claim if fails trouble {
    trouble.is_certain or not trouble.obstacle.stops_anyone(trouble.transition)
  }

  // Nobody is sent to try another search when the formation itself is too crowded.
  claim if fails trouble {
    trouble.is_certain or has_room(show.limits, show.formations[trouble.index].spots)
  }

  // Whatever the search finds passes the final check, so the panic below can't happen.
  claim Plan.check never returned none

  // A move that fails may be avoided by other spots, where everyone may even walk straight. So with
  // kept spots, it's only tried on a leash in a second search, once the show has failed without.
  leashing: Leashing = if show.has_kept_spots() { :far_detours } else { :far_detours_and_failures }
  var search = Search { show, leashing }
  frames = search.find_frames() catch impasse {
    first = impasse.trouble(show)
    has_moves_to_leash = leashing is :far_detours and not search.dead_ends.is_empty()
    if first.is_certain or not has_moves_to_leash { fail first }

    var again = Search { show, leashing: :far_detours_and_failures, dead_ends: search.dead_ends }
    again.find_frames() catch second { fail verdict.furthest(first, second.trouble(show)) }
  }

  Plan.check(show, frames) else panic("the search returned a plan that breaks a rule")
}

// Tries the show as a whole, and then a formation at a time.
fn Search.find_frames(edit self) -> List<Frame> {
  claim if succeeds { makes_first(@show, @show.formations.size, result) }
  claim if fails impasse { impasse.is_true_of(@show) }

  count = @show.formations.size
  whole = @look_ahead(count)
  if whole.made == count { return whole.frames }

  start = place_to_resume(@show, whole)
  var frames = start.frames
  for index in start.made..count { @add_formation(index, whole, edit frames) }
  frames
}

// A small show starts over, so that it fails at just the formation where the show, cut off there,
// would. That takes too long in a large one, which carries on from as far as the whole got.
fn place_to_resume(show: Show, whole: Outcome) -> Outcome {
  spots = show.formations.size * show.dancers.size
  if spots > effort.max_spots_to_start_over { whole } else { opening(show) }
}

// Tries going directly to the formation at `index`, and then looking ahead to it from the start.
// For the last formation, `whole` has already done that.
fn Search.add_formation(edit self, index: Int, whole: Outcome, edit frames: List<Frame>) {
  proved require index < @show.formations.size, makes_first(@show, index, frames)
  proved require whole.is_try_at(@show, @show.formations.size)
  claim if succeeds { makes_first(@show, index + 1, frames) }
  claim if fails impasse { impasse.is_true_of(@show) }

  @advance(index, none, edit frames) catch direct {
    // No earlier choice can make room.
    if direct.obstacle is :crowded_start(_) | :crowded_spots(_, _) { fail Impasse { direct } }

    ahead = if index + 1 == @show.formations.size { copy whole } else { @look_ahead(index + 1) }
    if ahead.made <= index { fail Impasse { direct, ahead: ahead.setback } }
    frames = ahead.frames
  }
}

// Tries the first `count` formations with all their kept spots in view: by the cheapest casting,
// and then by others if that one's unsafe. With no kept spots, there's nothing to try.
fn Search.look_ahead(edit self, count: Int) -> Outcome {
  proved require 0 <= count <= @show.formations.size
  claim result.is_try_at(@show, count)

  last_kept = @show.formations[..count].find_last_where(formation => formation.has_kept_spots())
    else return opening(@show)
  casting = Casting(@show, last_kept + 1)
  work_limit = @work + effort.max_work_to_recast
  first = @follow(count, casting.guide(), casting.is_in_reach())

  // There's no use in mending an earlier move if the last one is ruled out anyway.
  is_short_of_last_move = last_kept == count - 1 and first.made < last_kept
  if is_short_of_last_move and last_move_snag(@show, casting) is some(snag) {
    return Outcome { ..first, setback: :stopped(snag) }
  }

  @recast(count, casting, first, work_limit)
}

// Returns what would rule out the casting's last move, even if all the moves before it were safe.
fn last_move_snag(show: Show, casting: Casting) -> Snag? {
  proved require 2 <= casting.count() <= show.formations.size
  claim if result is some(snag) { snag.is_true_of(show) and snag.at == casting.count() - 1 }

  index = casting.count() - 1
  before = show.formations[index - 1].spots
  from = (try casting.spots_before(index)).map(spot => before[spot])
  if not plan.check_fills(from, before) { return none }
  transition = transition_to(show, index, from, none)
  _ = transition.first_choices() catch obstacle { return Snag { at: index, transition, obstacle } }
  none
}

// A casting knows nothing of dancers getting in each other's way. So if the first try was unsafe,
// the walks of the dancers in trouble cost more after each failure, until it's cheaper to go by
// other spots. Returns a plan, or else the first of the unsafe tries that got furthest.
fn Search.recast(
  edit self,
  count: Int,
  take casting: Casting,
  take first: Outcome,
  work_limit: Int,
) -> Outcome {
  proved require first.is_try_at(@show, count), casting.count() <= count
  claim result.is_try_at(@show, count) and result.made >= first.made
  claim if first.setback is some(:unsafe(_)) {
    result.made == count or result.setback is some(:unsafe(_))
  }

  some(:unsafe(first_snag)) = first.setback else return first
  var snag = copy first_snag, furthest = first
  var tried: List<(List<Permits>, Snag)> = [(casting.guide(), snag)]
  for _ in 0..effort.max_recasts {
    if @work > work_limit or snag.at >= casting.count() { break }
    casting.avoid(snag.at, places_at_fault(@show, snag))
    guide = casting.guide()
    if tried.first_where(earlier => earlier.0 == guide) is some(earlier) {
      snag = copy earlier.1
    } else if casting.is_in_reach() {
      latest = @follow(count, guide, is_in_reach: true)
      setback = latest.setback else return latest
      snag = setback.snag()
      tried.push((guide, copy snag))
      if setback is :unsafe(_) and latest.made > furthest.made { furthest = latest }
    }
  }

  furthest
}

// Returns where the dancers at fault began the transition, as a casting numbers its places.
fn places_at_fault(show: Show, snag: Snag) -> List<Int> {
  :unsolved(found) = snag.obstacle else return []
  dancers = Set.of(found.flat_map(fault => fault.breach.dancers())).keys()
  if snag.at == 0 { return dancers }
  dancers.filter_map(
    dancer => show.formations[snag.at - 1].spots.find(snag.transition.from[dancer])
  )
}

// Makes one formation after another by a casting's guide. `is_in_reach` says whether all of the
// casting's walks are.
fn Search.follow(edit self, count: Int, guide: [Permits], is_in_reach: Bool) -> Outcome {
  proved require guide.size < count <= @show.formations.size
  claim result.is_try_at(@show, count)
  claim if result.setback is some(setback) {
    setback.snag().at == result.made
  } else {
    result.made == count
  }

  var frames = opening(@show).frames
  for index in 0..count {
    @advance(index, guide.get(index), edit frames) catch snag {
      is_unsafe = is_in_reach and snag.obstacle is :unsolved(_)
      return Outcome {
        made: index,
        frames,
        setback: if is_unsafe { :unsafe(snag) } else { :stopped(snag) },
      }
    }
  }

  Outcome { made: count, frames }
}

fn opening(show: Show) -> Outcome {
  Outcome { made: 0, frames: [show.dancers.map(dancer => dancer.start)] }
}

// Adds the transition to the formation at `index`, with everyone on a spot that they're advised to.
fn Search.advance(edit self, index: Int, advice: Permits?, edit frames: List<Frame>) {
  proved require index < @show.formations.size, makes_first(@show, index, frames)
  claim if succeeds { makes_first(@show, index + 1, frames) }
  claim if fails snag {
    snag.at == index
      and (snag.is_true_of(@show) or advice is not none and snag.obstacle is not :unsolved(_))
  }

  claim if fails snag {
    advice is not none or snag.transition.permits.are_for(@show.formations[index].keepers)
  }

  transition = transition_to(@show, index, frames[frames.size - 1], advice)
  solved = transition.solve(@leashing, edit @dead_ends, edit @work) catch obstacle {
    fail Snag { at: index, transition, obstacle }
  }

  frames.extend(solved[1..])
}

fn transition_to(show: Show, index: Int, from: Frame, advice: Permits?) -> Transition {
  formation = show.formations[index]
  var permits = Permits(formation.keepers)
  if advice is some(advised) { permits = permits.within(advised, show.dancers.size) }
  Transition {
    limits: show.limits,
    from,
    spots: formation.spots,
    permits,
    counts: formation.counts,
  }
}

// Whether it makes the formations that it says, and any setback kept it from the first `count`.
spec fn Outcome.is_try_at(self, show: Show, count: Int) -> Bool {
  @made <= count <= show.formations.size
    and makes_first(show, @made, @frames)
    and if @setback is some(setback) { @made < count and setback.is_true_of(show, count - 1) }
}
