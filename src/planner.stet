// Plans a whole show, a transition at a time.
import ./geometry { Point }
import ./permits { Permits }
import ./plan { Frame, Plan, fills, is_made, obeys_limits }
import ./prospects
import ./show { Show }
import ./transition { Obstacle, Transition }

part proofs/planner

// The first transition that has no plan. It leads to the formation at `index`. It's certain if no
// other choice, here or earlier, would help.
pub data Trouble { index: Int, transition: Transition, obstacle: Obstacle, is_certain: Bool }

pub fn plan_show(show: Show) -> Plan {
  claim if succeeds { result.show == show }
  claim if fails trouble { trouble.is_true_of(show) }

  // Whatever the search finds passes the final check, so the panic below can't happen.
  claim Plan.check never returned none

  var frames: List<Frame> = [show.dancers.map(dancer => dancer.start)]
  for index, formation in show.formations {
    invariant frames.size == show.formations[..index].sum(each => each.counts) + 1 > 0
    invariant frames[0] == show.dancers.map(dancer => dancer.start)
    invariant obeys_limits(show.limits, frames)
    invariant every done in 0..index { is_made(show, frames, done) }

    transition = Transition {
      limits: show.limits,
      from: frames[frames.size - 1],
      spots: formation.spots,
      permits: Permits(show.keepers[index]),
      counts: formation.counts,
    }

    solved = transition.solve() catch obstacle {
      fail Trouble {
        index,
        transition,
        obstacle,
        is_certain: is_certain(show, index, transition, obstacle),
      }
    }

    frames.extend(solved[1..])
  }

  Plan.check(show, frames) else panic("the search returned a plan that breaks a rule")
}

// Returns true only if no other choice in earlier formations would help.
fn is_certain(show: Show, index: Int, transition: Transition, obstacle: Obstacle) -> Bool {
  match obstacle {
    :crowded_start(_) | :crowded_spots(_, _) => true
    :out_of_reach(_) =>
      transition.permits.are_open() or stops_anyone(transition) or prospects.rule_out(show, index)
    :unsolved(_) => false
  }
}

// Whether the transition would be ruled out with no spot kept. Every formation is full, so it then
// makes no difference who stands where.
fn stops_anyone(transition: Transition) -> Bool {
  _ = Transition { ..transition, permits: Permits {} }.first_choices() catch _ { return true }
  false
}

// Whether the transition is the show's, and has that obstacle.
pub spec fn Trouble.is_true_of(self, show: Show) -> Bool {
  0 <= @index < show.formations.size
    and @transition.limits == show.limits
    and @transition.spots == show.formations[@index].spots
    and @transition.counts == show.formations[@index].counts
    and can_begin(show, @index, @transition.from)
    and @obstacle.is_true_of(@transition)
}

// Whether the dancers could be standing so when the transition to the formation at `index` begins.
spec fn can_begin(show: Show, index: Int, frame: [Point]) -> Bool {
  require 0 <= index < show.formations.size

  if index == 0 {
    frame == show.dancers.map(dancer => dancer.start)
  } else {
    fills(frame, show.formations[index - 1].spots)
  }
}

// Whether `frames` leads safely to the formation at `index`, from any way of standing before it.
spec fn leads_to(show: Show, index: Int, frames: [Frame]) -> Bool {
  0 <= index < show.formations.size
    and frames.size == show.formations[index].counts + 1
    and (every frame in frames { frame.size == show.dancers.size })
    and can_begin(show, index, frames[0])
    and obeys_limits(show.limits, frames)
    and fills(frames[frames.size - 1], show.formations[index].spots)
}

// When a refusal says that no safe plan exists, none does: not for that transition, whoever took
// which spot before it, and so not for the show.
pub proof fn no_plan_exists(show: Show, trouble: Trouble) {
  require trouble.is_true_of(show), trouble.obstacle is not :unsolved(_)
  claim every frames: List<Frame> { not leads_to(show, trouble.index, frames) } by {
    transition.obstacle_rules_out(trouble.transition, trouble.obstacle, frames)
    if leads_to(show, trouble.index, frames) and trouble.index > 0 {
      plan.fills_alike(trouble.transition.from, frames[0], show.formations[trouble.index - 1].spots)
    }
  }

  claim every safe: Plan { safe.show != show } by {
    if safe.show == show { plan_has_each_transition(safe, trouble.index) }
  }
}
