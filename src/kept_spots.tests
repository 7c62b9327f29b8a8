// Random shows with kept spots, against a model that tries every way to share the spots out.
import random
import ./helpers { letter, numbers }
import ./judge { Asked, Place, squared_gap }
import ./planner
import ./report
import ./sheets
import ./show_file

// The floor is small, so that who stands where often decides what's in reach.
fn random_show(seed: u64, distance: Int, is_solo: Bool) -> Asked {
  var rng = random.new(seed)
  size = rng.between(2, 4)
  floor = List.filled_by(10, cell => (cell / 2 * 1000, cell % 2 * 1000))
  var asked = Asked {
    speed: [1100, 1450, 2300][rng.below(3)],
    distance,
    low: -9000,
    high: 9000,
    starts: rng.sample(floor, size),
    formations: List.filled_by(
      rng.between(1, 4),
      _ => (rng.between(1, 2), rng.sample(floor, size)),
    ),
    groups: List.filled_by(2, _ => rng.sample(numbers(size), rng.between(1, size))),
  }

  names: List<Text> = if is_solo { ["A"] } else { numbers(size).map(letter) + ["G0", "G1"] }
  for index in 0..asked.formations.size {
    for spot in rng.sample(numbers(size), rng.between(0, if is_solo { 1 } else { size })) {
      asked.kept[(index, spot)] = names[rng.below(names.size)]
    }
  }

  asked
}

// Returns every way to give the formation's spots to dancers who may take them, as their places.
fn sharings(asked: Asked, index: Int, taken: [Int] = []) -> List<List<Place>> {
  spots = asked.formations[index].1
  if taken.size == spots.size { return [taken.map(spot => spots[spot])] }
  numbers(spots.size)
    .filter(spot => not taken.has(spot) and asked.may_take(index, taken.size, spot))
    .flat_map(spot => sharings(asked, index, taken + [spot]))
}

fn reaches(asked: Asked, index: Int, from: Place, to: Place) -> Bool {
  squared_gap(from, to) <= (asked.speed * asked.formations[index].0).pow(2)
}

fn can_be_shared_out(asked: Asked) -> Bool {
  var ways: List<List<Place>> = [asked.starts]
  for index in 0..asked.formations.size {
    ways = sharings(asked, index).filter(to => ways.any(from => {
      numbers(to.size).all(dancer => reaches(asked, index, from[dancer], to[dancer]))
    }))
  }

  not ways.is_empty()
}

fn is_stranded(asked: Asked, dancer: Int) -> Bool {
  var places: List<Place> = [asked.starts[dancer]]
  for index, (_, spots) in asked.formations {
    places = numbers(spots.size)
      .filter(spot => asked.may_take(index, dancer, spot))
      .map(spot => spots[spot])
      .filter(to => places.any(from => reaches(asked, index, from, to)))
  }

  places.is_empty()
}

fn cut_off(asked: Asked, count: Int) -> Asked {
  Asked { ..asked, formations: asked.formations[..count] }
}

// Returns none if the show gets sheets, which have to keep every rule.
fn refusal(asked: Asked) -> Text? {
  show = show_file.parse(asked.file())
  plan = planner.plan_show(show) catch trouble { return report.trouble_text(show, trouble) }
  expect asked.check_sheets(sheets.all_sheets(plan)) succeeds
  none
}

// `may_miss` lets the search give up on reach where the model doesn't.
fn expect_right_answer(asked: Asked, may_miss: Bool) {
  if numbers(asked.formations.size).any(index => sharings(asked, index).is_empty()) {
    expect show_file.parse(asked.file()) fails show_file.Mistake { .. }
    return
  }

  text = refusal(asked) else return
  count = text.cut_text(" for transition ").1?.cut(',').0.to_int() else panic("it has a number")
  cut = cut_off(asked, count)
  expect refusal(cut) == text
  for fewer in 1..count { expect refusal(cut_off(asked, fewer)) is none }

  is_certain = text.starts_with("No safe plan exists")
  if is_certain or text.contains("reach") and not may_miss { expect not can_be_shared_out(cut) }
  for dancer in numbers(asked.starts.size).filter(each => is_stranded(cut, each)) {
    expect is_certain and text.lines()[1].trim_prefix("Dancers").contains(letter(dancer))
  }

  for spot, (x, y) in asked.formations[count - 1].1 {
    told = "spot {spot + 1} ({x / 1000}, {y / 1000})"
    if asked.kept.get((count - 1, spot)) is some(name) {
      expect text.count("{told} kept for {name}") == text.count(told)
    } else {
      expect not text.contains("{told} kept")
    }
  }
}

test "a soloist's show is only refused for reach if its spots can't be shared out" (seed: u64) {
  set_time_limit(120s)
  expect_right_answer(random_show(seed, each(10, 800), true), false)
}

test "a show with groups gets safe sheets, or a true refusal where it first has none" (seed: u64) {
  set_time_limit(120s)
  expect_right_answer(random_show(seed, each(10, 800), false), true)
}

// The search isn't sure to, so these shows are fixed.
test "looking ahead brings every spot in reach in a thousand small shows, wherever that can be done" {
  set_time_limit(120s)
  for seed in 0..1000 {
    expect_right_answer(random_show(u64(seed), 10, false), false)
  }
}

// Adds two dancers who stand far from the rest. One has `last` for a spot in the last formation.
fn with_wing(asked: Asked, last: Place) -> Asked {
  wing: List<Place> = [(-9000, -9000), (-8000, -9000)]
  var formations = asked.formations.map(((counts, spots)) => (counts, spots + wing))
  formations[formations.size - 1].1[asked.starts.size + 1] = last
  Asked { ..asked, starts: asked.starts + wing, formations }
}

// Those who are named may not be the cause if the search gives up, so these shows are fixed.
test "a mistyped spot in a show that's otherwise planned gets only its own wing named" {
  set_time_limit(120s)
  for seed in 0..600 {
    asked = random_show(u64(seed), 1000, seed % 2 == 0)
    (size, count) = (asked.starts.size, asked.formations.size)
    if numbers(count).any(index => sharings(asked, index).is_empty()) { continue }
    mended = with_wing(asked, (-8000, -9000))
    if numbers(count).any(index => refusal(cut_off(mended, index + 1)) is not none) { continue }

    both = "{letter(size)} and {letter(size + 1)}"
    for (typo, names) in [((-9000, -9000), both), ((-8000, -3000), letter(size + 1))] {
      lines = (refusal(with_wing(asked, typo)) else "sheets").lines()
      expect lines[0].starts_with("No safe plan exists for transition {count}, ")
      expect lines[1] == "Dancers in trouble: {names}"
    }
  }
}
