// Random transitions with spots out of reach, judged by the words of the refusal alone. Nothing
// here shares the program's idea of reach, or of a shortage.
import random
import ./helpers { letter, message, numbers }
import ./judge { Place }

// The speed is 1.
type Move { starts: List<Place>, spots: List<Place>, counts: Int }

// Draws a move that some dancer can't make, on a floor that's narrow enough for many ties.
fn random_move(edit rng: random.Rng, dancers: Size, counts: Int) -> Move {
  loop {
    floor = List.filled_by(rng.between(9, 36), cell => (cell / 3, cell % 3))
    move = Move {
      starts: rng.sample(floor, dancers),
      spots: rng.sample(floor, dancers).map(((x, y)) => (x, y + rng.below(2) * 3)),
      counts,
    }

    if not move.can_place(numbers(dancers), []) { return move }
  }
}

fn places_text(places: [Place]) -> Text { places.map(((x, y)) => "{x} {y}").join(", ") }

fn in_words(items: [Text]) -> Text {
  if items.size <= 2 { items.join(" and ") } else { "{items[0]}, {in_words(items[1..])}" }
}

fn counts_in_words(counts: Int) -> Text {
  if counts == 1 { "1 count" } else { "{counts} counts" }
}

fn Move.squared_gap(self, dancer: Int, spot: Int) -> Int {
  judge.squared_gap(@starts[dancer], @spots[spot])
}

fn Move.counts_needed(self, dancer: Int, spot: Int) -> Int {
  var counts = 0
  while counts * counts < @squared_gap(dancer, spot) { counts += 1 }
  counts
}

fn Move.reaches(self, dancer: Int, spot: Int) -> Bool { @counts_needed(dancer, spot) <= @counts }

// Tries every way to give the dancers a spot each.
fn Move.can_place(self, dancers: [Int], taken: [Int]) -> Bool {
  dancer = dancers.first() else return true
  numbers(@spots.size).any(spot => {
    @reaches(dancer, spot) and not taken.has(spot) and @can_place(dancers[1..], taken + [spot])
  })
}

fn Move.placed(self, dancer: Int) -> Text {
  "{letter(dancer)} from ({@starts[dancer].0}, {@starts[dancer].1})"
}

fn Move.spot(self, spot: Int) -> Text { "spot {spot + 1} ({@spots[spot].0}, {@spots[spot].1})" }

// `left_out` is how many more lines of detail it says that there are.
type Refusal { named: List<Int>, details: List<Text>, left_out: Int }

fn Move.refusal(self) -> Refusal {
  text = message(places_text(@starts), [(@counts, places_text(@spots)[..])])
  lines = text.lines()
  expect lines[0] == "No safe plan exists for transition 1, from the start to F1."

  names = lines[1].trim_prefix("Dancers in trouble: ")
  named = numbers(@starts.size).filter(dancer => names.contains(letter(dancer)))
  expect names == in_words(named.map(letter))

  var details: List<Text> = lines[2..].map(line => "{line.trim()}"), left_out = 0
  if details.size > 10 {
    left_out = details[10].trim_prefix("And ").trim_suffix(" more.").to_int() else panic("a count")
    details.truncate(10)
    expect lines.size == 13 and left_out > 0
  }

  Refusal { named, details, left_out }
}

// Expects the two lines to tell of a real shortage, and of the nearest miss that would ease it.
fn Move.expect_true(self, finding: Str, miss: Str) {
  all = numbers(@starts.size)
  dancers = all.filter(dancer => finding.contains(@placed(dancer)))
  spots = all.filter(spot => finding.contains(@spot(spot)))
  who = in_words(dancers.map(dancer => @placed(dancer)))
  which = in_words(spots.map(spot => @spot(spot)))
  var helpers = copy dancers, wanted = copy spots
  if dancers.size > spots.size {
    reached = if spots.is_empty() { "no spot" } else { "only {which}" }
    expect finding == "{who} can reach {reached} in {counts_in_words(@counts)}."
    expect spots == all.filter(spot => dancers.any(dancer => @reaches(dancer, spot)))
    wanted = all.filter(spot => not spots.has(spot))
  } else {
    reaching = if dancers.is_empty() { "Nobody" } else { "Only {who}" }
    expect finding == "{reaching} can reach {which} in {counts_in_words(@counts)}."
    expect dancers == all.filter(dancer => spots.any(spot => @reaches(dancer, spot)))
    expect dancers.size < spots.size
    helpers = all.filter(dancer => not dancers.has(dancer))
  }

  misses = helpers.flat_map(dancer => wanted.map(spot => (dancer, spot)))
  least = misses.map(((dancer, spot)) => @squared_gap(dancer, spot)).min()
  expect misses.any(((dancer, spot)) => {
    needs = "needs {counts_in_words(@counts_needed(dancer, spot))}"
    least == @squared_gap(dancer, spot)
      and miss == "The nearest miss is {@placed(dancer)}, who {needs} to reach {@spot(spot)}."
  })
}

test "whoever isn't named could have a spot of their own, and every line is true" (seed: u64) {
  var rng = random.new(seed)
  move = random_move(edit rng, rng.between(1, 8), rng.between(1, 4))
  refusal = move.refusal()
  all = numbers(move.starts.size)
  expect move.can_place(all.filter(dancer => not refusal.named.has(dancer)), [])

  for lines in refusal.details.chunks(2) { move.expect_true(lines[0], lines[1]) }
  mentioned = all.filter(dancer => refusal.details.any(line => line.contains(move.placed(dancer))))
  expect mentioned.all(dancer => refusal.named.has(dancer))
  expect refusal.left_out > 0 or mentioned == refusal.named
}

// Returns the same move, except that the dancers of the wing at `x` only have to stay put.
fn Move.without_wing(self, x: Int) -> Move {
  var eased = self, own = @starts.filter(place => place.0 / 100 == x / 100)
  for edit spot in eased.spots {
    if spot.0 / 100 == x / 100 {
      spot = own.pop() else panic("a wing has a spot for each dancer")
    }
  }

  eased
}

test "each of two wings is reported as it would be if it were the only one" (seed: u64) {
  var rng = random.new(seed)
  counts = rng.between(1, 4)
  var both = random_move(edit rng, rng.between(1, 6), counts)
  right = random_move(edit rng, rng.between(1, 6), counts)
  both.starts += right.starts.map(((x, y)) => (x + 100, y))
  both.spots += right.spots.map(((x, y)) => (x + 100, y))
  rng.shuffle(edit both.starts)
  rng.shuffle(edit both.spots)

  whole = both.refusal()
  (one, other) = (both.without_wing(0).refusal(), both.without_wing(100).refusal())
  expect whole.named == (one.named + other.named).sorted()

  details = one.details + other.details
  expect whole.details.size + whole.left_out == details.size + one.left_out + other.left_out
  expect whole.left_out > 0 or whole.details.sorted() == details.sorted()
}
