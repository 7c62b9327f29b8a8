// Tells the choreographer why there's no plan.
import ./faults { Fault }
import ./geometry
import ./planner { Trouble }
import ./shortages { Miss, Shortage }
import ./show { Show, length_text, point_text }
import ./transition { Obstacle, Transition }

// One wrong number can put every pair in trouble. All the dancers are still named.
const max_details = 10

// `dancers` may have repeats.
type Explanation { dancers: List<Int>, details: List<Text> }

// `start` is the count on which the transition begins.
type Scene { show: read Show, transition: read Transition, start: Int }

pub fn trouble_text(show: Show, trouble: Trouble) -> Text {
  start = show.formations[..trouble.index].sum(formation => formation.counts)
  scene = Scene { show, transition: trouble.transition, start }
  explanation = scene.explain(trouble.obstacle)
  verdict = if trouble.obstacle is :unsolved(_) { "was found" } else { "exists" }
  from = if trouble.index == 0 { "the start" } else { show.formations[trouble.index - 1].name[..] }
  to = show.formations[trouble.index].name
  names = Set.of(explanation.dancers).keys().sorted().map(dancer => scene.name(dancer))

  var lines: List<Text> = [
    "No safe plan {verdict} for transition {trouble.index + 1}, from {from} to {to}.",
    "Dancers in trouble: {listing(names)}",
  ]

  for detail in explanation.details.first_items(max_details) { lines.push("  {detail}") }
  left_out = explanation.details.size - max_details
  if left_out > 0 { lines.push("  And {left_out} more.") }
  lines.join("\n")
}

fn Scene.explain(self, obstacle: Obstacle) -> Explanation {
  match obstacle {
    :crowded_start(pairs) => Explanation {
      dancers: pairs.flat_map(((a, b)) => [a, b]),
      details: pairs.map(((a, b)) => {
        gap = @gap(geometry.distance(@transition.from[a], @transition.from[b]))
        "{@placed(a)} and {@placed(b)} start {gap}."
      }),
    }
    :crowded_spots(pairs, choices) => Explanation {
      dancers: pairs.flat_map(((a, b)) => [a, b]),
      details: pairs.map(((a, b)) => {
        gap = @gap(geometry.distance(@transition.spots[choices[a]], @transition.spots[choices[b]]))
        "{@name(a)} on {@spot(choices[a])} and {@name(b)} on {@spot(choices[b])} would be {gap}."
      }),
    }
    :out_of_reach(found) => Explanation {
      dancers: found.flat_map(shortage => shortage.in_trouble()),
      details: found.flat_map(shortage => [@shortage_text(shortage), @miss_text(shortage.miss)]),
    }
    :unsolved(found) => Explanation {
      dancers: found.flat_map(fault => fault.breach.dancers()),
      details: found.map(fault => @fault_text(fault)),
    }
  }
}

fn Scene.shortage_text(self, shortage: Shortage) -> Text {
  Shortage { kind, dancers, spots, .. } = shortage
  finding = match kind {
    :too_few_spots => {
      reached = if spots.is_empty() { "no spot" } else { "only {@all_spots(spots)}" }
      "{@all_placed(dancers)} can reach {reached}"
    }
    :too_few_dancers => {
      who = if dancers.is_empty() { "Nobody" } else { "Only {@all_placed(dancers)}" }
      "{who} can reach {@all_spots(spots)}"
    }
  }

  "{finding} in {counts_text(@transition.counts)}."
}

fn Scene.miss_text(self, miss: Miss) -> Text {
  Miss { dancer, spot } = miss
  needed = @transition.limits.counts_to_reach(@transition.from[dancer], @transition.spots[spot])
  "The nearest miss is {@placed(dancer)}, who needs {counts_text(needed)} to reach {@spot(spot)}."
}

fn Scene.fault_text(self, fault: Fault) -> Text {
  what = match fault.breach {
    :too_fast(dancer) => "{@placed(dancer)} has to move too fast"
    :too_close(a, b) => "{@placed(a)} and {@placed(b)} come too close"
  }

  count = @start + fault.count
  "In the best try, {what} between counts {count - 1} and {count}."
}

fn Scene.name(self, dancer: Int) -> Text { @show.dancers[dancer].name }

// With no sheets, a name alone wouldn't say where a dancer is after the first formation.
fn Scene.placed(self, dancer: Int) -> Text {
  "{@name(dancer)} from {point_text(@transition.from[dancer])}"
}

fn Scene.spot(self, spot: Int) -> Text { "spot {spot + 1} {point_text(@transition.spots[spot])}" }

fn Scene.all_placed(self, dancers: [Int]) -> Text {
  listing(dancers.map(dancer => @placed(dancer)))
}

fn Scene.all_spots(self, spots: [Int]) -> Text { listing(spots.map(spot => @spot(spot))) }

fn Scene.gap(self, distance: Int) -> Text {
  "{length_text(distance)} apart, and the least distance is {length_text(@show.limits.distance)}"
}

fn counts_text(counts: Int) -> Text { counts.with_noun("count", "counts") }

fn listing(items: [Text]) -> Text {
  [_, .., last] = items else return items.join("")
  "{items[..items.size - 1].join(", ")} and {last}"
}
