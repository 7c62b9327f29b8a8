// Tells the choreographer why there's no plan.
import ./faults { Fault }
import ./geometry
import ./grid { max_decimals }
import ./permits { Keeper }
import ./shortages { Miss, Shortage }
import ./show { Limits, Show, length_text, point_text }
import ./transition { Obstacle, Transition }
import ./verdict { Trouble }
import ./wording { listing }

// One wrong number can put every pair in trouble. All the dancers are still named.
const max_details = 10

// `start` is the count on which the transition begins.
type Scene { show: read Show, transition: read Transition, keepers: [Keeper?], start: Int }

pub fn trouble_text(show: Show, trouble: Trouble) -> Text {
  claim result.starts_with("{heading(show, trouble)}\n{roll_call(show, trouble.obstacle)}")

  start = show.formations[..trouble.at].sum(formation => formation.counts)
  scene = Scene {
    show,
    transition: trouble.transition,
    keepers: show.formations[trouble.at].keepers,
    start,
  }

  details = scene.details(trouble.obstacle)
  var text = "{heading(show, trouble)}\n{roll_call(show, trouble.obstacle)}"
  for detail in details.first_items(max_details) { text.add("\n  {detail}") }
  left_out = details.size - max_details
  if left_out > 0 { text.add("\n  And {left_out} more.") }
  if show.limits.decimals < max_decimals and shows_speed_trouble(trouble.obstacle) {
    text.add("\n{decimals_hint(show.limits)}")
  }

  text
}

// Whether a line of detail that's shown has a "needs" or a "too fast".
fn shows_speed_trouble(obstacle: Obstacle) -> Bool {
  match obstacle {
    :crowded_start(_) | :crowded_spots(_, _) => false
    :out_of_reach(_) => true
    :unsolved(found) => found.first_items(max_details).any(fault => fault.breach is :too_fast(_))
  }
}

fn decimals_hint(limits: Limits) -> Text {
  step = limits.speed - limits.speed % grid.spacing(limits.decimals)
  effect = if step == 0 {
    "nobody can move at this speed"
  } else {
    "walks may take more counts. A step along an axis is at most {length_text(step)}"
  }

  "With decimals {limits.decimals}, {effect}."
}

fn heading(show: Show, trouble: Trouble) -> Text {
  // It only says "exists" where `verdict.no_plan_exists` applies.
  claim if not trouble.is_certain {
    result.starts_with("No safe plan was found for transition {trouble.index + 1}, ")
  } else {
    result.starts_with("No safe plan exists for transition {trouble.index + 1}, ")
  }

  finding = if trouble.is_certain { "exists" } else { "was found" }
  from = if trouble.index == 0 { "the start" } else { show.formations[trouble.index - 1].name[..] }
  to = show.formations[trouble.index].name
  "No safe plan {finding} for transition {trouble.index + 1}, from {from} to {to}."
}

fn roll_call(show: Show, obstacle: Obstacle) -> Text {
  claim result == "Dancers in trouble: " + listing(names_in_trouble(show, obstacle))

  "Dancers in trouble: {listing(names_in_trouble(show, obstacle))}"
}

fn names_in_trouble(show: Show, obstacle: Obstacle) -> List<Text> {
  // Everyone in trouble is named, once and in the file's order, and nobody else is.
  claim result == range_list(0, show.dancers.size)
    .filter(dancer => obstacle.names(dancer))
    .map(dancer => show.dancers[dancer].name)

  named = Set.of(dancers_in(obstacle))
  everyone = List.filled_by(show.dancers.size, dancer => dancer)
  prove everyone == range_list(0, show.dancers.size)
  everyone.filter(dancer => named.has(dancer)).map(dancer => show.dancers[dancer].name)
}

// This may have repeats.
fn dancers_in(obstacle: Obstacle) -> List<Int> {
  claim every dancer: Int { result.has(dancer) == obstacle.names(dancer) }

  match obstacle {
    :crowded_start(pairs) | :crowded_spots(pairs, _) => pairs.flat_map(((a, b)) => [a, b])
    :out_of_reach(found) => found.flat_map(shortage => shortage.in_trouble())
    :unsolved(found) => found.flat_map(fault => fault.breach.dancers())
  }
}

// A refusal always has someone to name.
pub proof fn someone_is_named(show: Show, trouble: Trouble) {
  require trouble.is_true_of(show)
  claim any dancer in 0..show.dancers.size { trouble.obstacle.names(dancer) }

  match trouble.obstacle {
    :crowded_start(pairs) | :crowded_spots(pairs, _) => { prove trouble.obstacle.names(pairs[0].0) }
    :out_of_reach(found) => {}
    :unsolved(found) => match found[0].breach {
      :too_fast(dancer) | :too_close(dancer, _) => { prove trouble.obstacle.names(dancer) }
    }
  }
}

fn Scene.details(self, obstacle: Obstacle) -> List<Text> {
  match obstacle {
    :crowded_start(pairs) => pairs.map(((a, b)) => {
      gap = @gap(geometry.distance(@transition.from[a], @transition.from[b]))
      "{@placed(a)} and {@placed(b)} start {gap}."
    })
    :crowded_spots(pairs, choices) => pairs.map(((a, b)) => {
      gap = @gap(geometry.distance(@transition.spots[choices[a]], @transition.spots[choices[b]]))
      "{@name(a)} on {@spot(choices[a])} and {@name(b)} on {@spot(choices[b])} would be {gap}."
    })
    :out_of_reach(found) =>
      found.flat_map(shortage => [@shortage_text(shortage), @miss_text(shortage.miss)])
    :unsolved(found) => found.map(fault => @fault_text(fault))
  }
}

fn Scene.shortage_text(self, shortage: Shortage) -> Text {
  Shortage { kind, dancers, spots, .. } = shortage
  finding = match kind {
    :too_few_spots => {
      reached = if spots.is_empty() { "no spot" } else { "only {@all_spots(spots)}" }
      "{@all_placed(dancers)} can reach {reached}"
    }
    :too_few_dancers => {
      who = if dancers.is_empty() { "Nobody" } else { "Only {@all_placed(dancers)}" }
      "{who} can reach {@all_spots(spots)}"
    }
  }

  proviso = match kind {
    _ if @transition.permits.are_open() => ""
    :too_few_spots => ", of those that they may take"
    :too_few_dancers => ", of those who may stand there"
  }

  "{finding} in {counts_text(@transition.counts)}{proviso}."
}

fn Scene.miss_text(self, miss: Miss) -> Text {
  Miss { dancer, spot } = miss
  needed = @transition.limits.counts_to_reach(@transition.from[dancer], @transition.spots[spot])
  "The nearest miss is {@placed(dancer)}, who needs {counts_text(needed)} to reach {@spot(spot)}."
}

fn Scene.fault_text(self, fault: Fault) -> Text {
  what = match fault.breach {
    :too_fast(dancer) => "{@placed(dancer)} has to move too fast"
    :too_close(a, b) => "{@placed(a)} and {@placed(b)} come too close"
  }

  count = @start + fault.count
  "In the best try, {what} between counts {count - 1} and {count}."
}

fn Scene.name(self, dancer: Int) -> Text { @show.dancers[dancer].name }

// With no sheets, a name alone wouldn't say where a dancer is after the first formation.
fn Scene.placed(self, dancer: Int) -> Text {
  "{@name(dancer)} from {point_text(@transition.from[dancer])}"
}

fn Scene.spot(self, spot: Int) -> Text {
  kept = if @keepers[spot] is some(keeper) { " kept for {keeper.name}" } else { "" }
  "spot {spot + 1} {point_text(@transition.spots[spot])}{kept}"
}

fn Scene.all_placed(self, dancers: [Int]) -> Text {
  listing(dancers.map(dancer => @placed(dancer)))
}

fn Scene.all_spots(self, spots: [Int]) -> Text { listing(spots.map(spot => @spot(spot))) }

fn Scene.gap(self, distance: Int) -> Text {
  "{length_text(distance)} apart, and the least distance is {length_text(@show.limits.distance)}"
}

fn counts_text(counts: Int) -> Text { counts.with_noun("count", "counts") }
