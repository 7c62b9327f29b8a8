// Judges a refusal of any kind, in any transition, by its words. It calls none of the program's own
// code. shortages.tests looks harder at spots that are out of reach.
import ./helpers { letter, numbers }
import ./judge { Asked, Place, squared_gap, written }

// One transition. `from` is in the dancers' order only for the first, and `start` is its count 0.
type Move { asked: Asked, from: List<Place>, spots: List<Place>, counts: Int, start: Int }

fn moves(asked: Asked) -> List<Move> {
  var found = List<Move>(), from = asked.starts, start = 0
  for (counts, spots) in asked.formations {
    found.push(Move { asked, from, spots, counts, start })
    from = spots
    start += counts
  }

  found
}

fn short(length: Int) -> Text { written(length).without_trailing_zeros() }

fn point(place: Place) -> Text { "({short(place.0)}, {short(place.1)})" }

fn Move.spot(self, spot: Int) -> Text { "spot {spot + 1} {point(@spots[spot])}" }

fn Move.crowded(self, places: [Place]) -> List<(Int, Int)> {
  pairs = numbers(@spots.size).flat_map(a => numbers(@spots.size)[a + 1..].map(b => (a, b)))
  pairs.filter(((a, b)) => squared_gap(places[a], places[b]) < @asked.distance.pow(2))
}

fn Move.apart(self, a: Place, b: Place) -> Text {
  "{short(squared_gap(a, b).isqrt())} apart, and the least distance is {short(@asked.distance)}."
}

fn Move.counts_needed(self, from: Place, to: Place) -> Int {
  var counts = 0
  while (counts * @asked.speed).pow(2) < squared_gap(from, to) { counts += 1 }
  counts
}

// Tries every way to give a spot to each dancer who has none yet.
fn Move.is_in_reach(self, taken: [Int] = []) -> Bool {
  from = @from.get(taken.size) else return true
  numbers(@spots.size).any(spot => {
    not taken.has(spot)
      and @counts_needed(from, @spots[spot]) <= @counts
      and @is_in_reach(taken + [spot])
  })
}

fn Move.is_ruled_out(self) -> Bool {
  not (@crowded(@from).is_empty() and @is_in_reach() and @crowded(@spots).is_empty())
}

// Returns every way to speak of a dancer at the start of the transition.
fn Move.placings(self) -> List<(Text, Place)> {
  numbers(@spots.size).flat_map(dancer => {
    places = if @start == 0 { @from[dancer..=dancer] } else { @from[..] }
    places.map(place => ("{letter(dancer)} from {point(place)}", place))
  })
}

fn Move.expect_crowded_start(self, details: [Text], total: Int) {
  expected = @crowded(@from).map(((a, b)) => {
    both = "{letter(a)} from {point(@from[a])} and {letter(b)} from {point(@from[b])}"
    "{both} start {@apart(@from[a], @from[b])}"
  })

  expect total == expected.size and details == expected.first_items(10)
}

fn Move.expect_crowded_spots(self, details: [Text], total: Int) {
  pairs = @crowded(@spots)
  told = pairs.filter(((a, b)) => details.any(line => {
    line.contains(" on {@spot(a)} ")
      and line.contains(" on {@spot(b)} ")
      and line.ends_with(" would be {@apart(@spots[a], @spots[b])}")
  }))

  expect total == pairs.size and told.size == details.size
}

fn Move.expect_misses(self, details: [Text]) {
  misses = @placings().flat_map(((who, from)) => numbers(@spots.size).filter_map(spot => {
    needed = @counts_needed(from, @spots[spot])
    if needed <= @counts { return none }
    "The nearest miss is {who}, who needs {needed} counts to reach {@spot(spot)}."
  }))

  for lines in details.chunks(2) { expect misses.has(lines[1]) }
}

fn Move.expect_faults(self, details: [Text]) {
  for line in details {
    expect line.starts_with("In the best try, ")
    dancers = @placings().count(((who, _)) => line.contains(who))
    expect dancers == if line.contains("too fast") { 1 } else { 2 }
    counts = List.filled_by(@counts, beat => @start + beat)
    expect counts.any(count => line.ends_with(" between counts {count} and {count + 1}."))
  }
}

// Returns the line that has to end a refusal with these lines of detail, if any does.
fn decimals_line(asked: Asked, details: [Text]) -> Text? {
  decimals = asked.decimals else 3
  if decimals == 3 or not details.any(line => line.contains("needs") or line.contains("too fast")) {
    return none
  }

  var step = asked.speed
  while step % 10.pow(3 - decimals) != 0 { step -= 1 }
  if step == 0 {
    return "With decimals {decimals}, nobody can move at this speed."
  }

  longest = "A step along an axis is at most {short(step)}."
  "With decimals {decimals}, walks may take more counts. {longest}"
}

pub fn expect_true_refusal(asked: Asked, stderr: Str) {
  var lines = stderr.lines()
  ending = if lines[lines.size - 1].starts_with(" ") { none } else { lines.pop() }
  all = moves(asked)
  index = all.find_where(move => {
    number = all.count(earlier => earlier.start <= move.start)
    lines[0].contains(" for transition {number}, ")
  }) else panic("a refusal names a transition")

  move = all[index]
  verdict = if move.is_ruled_out() { "exists" } else { "was found" }
  from = if index == 0 { "the start" } else { "F{index}" }
  expect lines[0]
    == "No safe plan {verdict} for transition {index + 1}, from {from} to F{index + 1}."
  expect not all[..index].any(earlier => earlier.is_ruled_out())

  details = lines[2..].first_items(10).map(line => "{line.trim()}")
  left_out = lines.get(12)?.trim_prefix("  And ").trim_suffix(" more.").to_int() else 0
  expect lines.size == 2 + details.size + min(left_out, 1) and details.size > 0
  expect ending.map(line => "{line}") == decimals_line(asked, details)
  if not move.crowded(move.from).is_empty() {
    move.expect_crowded_start(details, details.size + left_out)
  } else if not move.is_in_reach() {
    move.expect_misses(details)
  } else if not move.crowded(move.spots).is_empty() {
    move.expect_crowded_spots(details, details.size + left_out)
  } else {
    move.expect_faults(details)
  }

  names = lines[1].trim_prefix("Dancers in trouble: ")
    .replace(" and ", ", ")
    .split_text(", ")
    .map(name => "{name}")
  mentioned = numbers(move.spots.size).map(letter).filter(name => {
    details.any(line => line.contains("{name} from (") or line.contains("{name} on spot"))
  })

  expect if left_out == 0 { names == mentioned } else { mentioned.all(name => names.has(name)) }
}
