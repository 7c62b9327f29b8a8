// Reads a show from the text format that README.md describes.
import unicode
import ./file_meaning {
  Line, are_all_used, begins_with, describe, give_dancers, give_groups, give_keepers,
  give_kept_names, gives_formation, gives_kept_name, gives_spot, just_fits, lines_of, lines_under,
  sets, sets_decimals, sets_stage, spell_ends, spells, spot_lines,
}
import ./geometry { Coordinate, Length, Point, max_length }
import ./grid { Decimals, max_decimals }
import ./roster { Group, Mention, Roster, answer_to, are_named_by }
import ./show { Counts, Dancer, Formation, Limits, Name, Show, Stage, length_text, point_text }

part proofs/show_file

// `line` is none if the mistake is something that the file lacks.
pub data Mistake { line: Int?, message: Text }

// A mistake in the line that's being read.
type BadLine { message: Text }

// What has been read so far. Line numbers are kept for the mistakes that only show at the end.
type Draft {
  speed: Length? = none,
  distance: Length? = none,
  stage: Stage? = none,
  decimals: Decimals? = none,
  dancers: List<Dancer> = [],
  groups: List<Group> = [],
  kinds_by_key: Map<Text, Text> = Map(),  // Whether each name is a "dancer" or a "group".
  formations: List<DraftFormation> = [],
  places: List<(Point, Int)> = [],
}

// A formation whose names haven't been looked up yet, as they may be declared later.
type DraftFormation { name: Name, line: Int, counts: Counts, spots: List<DraftSpot> = [] }

type DraftSpot { place: Point, kept_for: Mention? }

pub fn parse(text: Str) -> Show {
  claim if succeeds { describe(split_up(text), result) }

  check_line_breaks(text)
  lines = split_up(text)
  decimals = peek_at_decimals(lines) else max_decimals
  var draft = Draft {}
  for index, words in lines {
    draft.add(words, index + 1, decimals, proof_only(lines[..index])) catch e {
      fail Mistake { line: index + 1, message: e.message }
    }
  }

  draft.finish(proof_only(lines))
}

// Places are held to the `decimals` line even before it comes, so that the first to break it is
// the one that's named. A mistake in that line is reported in its turn.
fn peek_at_decimals(lines: [Line]) -> Decimals? {
  words = try lines.first_where(line => line is ["decimals", ..])
  read_decimals(words[1..]) catch _ { return none }
}

// An editor may begin a new line at any of these. What follows would look like a line of its own,
// but be read as part of a comment or a name.
const other_line_breaks = ["\r", "\u{b}", "\u{c}", "\u{85}", "\u{2028}", "\u{2029}"]

fn check_line_breaks(text: Str) {
  for index, line in text.lines() {
    if other_line_breaks.any(line_break => unicode.trim(line).contains(line_break)) {
      fail Mistake { line: index + 1, message: "there's a line break in it that isn't LF or CR LF" }
    }
  }
}

pub fn split_up(text: Str) -> List<Line> {
  spec lines = text.trim_prefix("\u{feff}").lines()
  claim result.size == lines.size
    and every index, line in lines { result[index] == line.cut('#').0.word_list() }

  text.trim_prefix("\u{feff}").lines().map(line => line.cut('#').0.words().list())
}

// `earlier` has the lines that have been added so far.
fn Draft.add(
  edit self,
  words: Line,
  line: Int,
  decimals: Decimals,
  earlier: ProofOnly<List<Line>>,
) {
  proved require @is_from(earlier), @has_its_places()
  claim if succeeds { @is_from(earlier + [words]) and @has_its_places() }

  proof one_more_line(earlier, words)
  proof one_more_under(earlier, words, "spot", "formation")
  proof one_more_under(earlier, words, "member", "group")
  keyword = words.first() else return
  rest = words[1..]
  match keyword {
    "speed" => set_once(edit @speed, keyword, read_length(keyword, rest))
    "distance" => set_once(edit @distance, keyword, read_length(keyword, rest))
    "stage" => set_once(edit @stage, keyword, read_stage(rest))
    "decimals" => set_once(edit @decimals, "number of decimal places", read_decimals(rest))
    "dancer" => @add_dancer(rest, line, decimals)
    "group" => @add_group(rest, line)
    "member" => @add_member(rest, line)
    "formation" => @add_formation(rest, line)
    "spot" => @add_spot(rest, line, decimals)
    else => {
      keywords = "speed, distance, stage, decimals, dancer, group, member, formation or spot"
      fail BadLine { message: "expected {keywords}, but found \"{keyword}\"" }
    }
  }
}

fn set_once<T>(edit setting: T?, keyword: Str, take value: T) {
  if setting is not none { fail BadLine { message: "the {keyword} is given twice" } }
  setting = value
}

fn Draft.add_dancer(edit self, words: [Str], line: Int, decimals: Decimals) {
  [_, .., "at", x, y] = words else fail expected("dancer NAME at X Y")
  name = read_name(words[..words.size - 3])
  start = read_point(x, y, decimals)
  declare(edit @kinds_by_key, name, "dancer")
  @dancers.push(Dancer { name, start })
  @places.push((start, line))
}

fn Draft.add_group(edit self, words: [Str], line: Int) {
  if words.is_empty() { fail expected("group NAME") }
  name = read_name(words)
  declare(edit @kinds_by_key, name, "group")
  @groups.push(Group { title: Mention { name, line } })
}

fn declare(edit kinds_by_key: Map<Text, Text>, name: Str, kind: Str) {
  key = unicode.name_key(name)
  if kinds_by_key.get(key) is some(earlier) {
    fail BadLine { message: "there's already a {earlier} called {name}" }
  }

  kinds_by_key[key] = kind
}

fn Draft.add_member(edit self, words: [Str], line: Int) {
  if words.is_empty() { fail expected("member NAME") }
  if @groups.is_empty() {
    fail BadLine { message: "a member has to come after its group" }
  }

  @groups[@groups.size - 1].members.push(Mention { name: read_name(words), line })
}

fn Draft.add_formation(edit self, words: [Str], line: Int) {
  [_, .., "in", number, "counts" | "count"] = words else fail expected("formation NAME in N counts")
  name = read_name(words[..words.size - 3])
  counts = read_counts(number) else fail BadLine {
    message: "\"{number}\" isn't a whole number of counts from 1 to {show.max_counts}",
  }

  @formations.push(DraftFormation { name, line, counts })
}

fn Draft.add_spot(edit self, words: [Str], line: Int, decimals: Decimals) {
  [x, y, ..] = words else fail expected("spot X Y")
  kept_for = read_kept_for(words[2..], line)
  if @formations.is_empty() {
    fail BadLine { message: "a spot has to come after its formation" }
  }

  place = read_point(x, y, decimals)
  @formations[@formations.size - 1].spots.push(DraftSpot { place, kept_for })
  @places.push((place, line))
}

// Takes the words after a spot's place.
fn read_kept_for(words: [Str], line: Int) -> Mention? {
  match words {
    [] => none
    ["for"] => fail expected("spot X Y for NAME")
    ["for", ..] => Mention { name: read_name(words[1..]), line }
    else => fail expected("spot X Y")
  }
}

fn Draft.finish(self, lines: ProofOnly<List<Line>>) -> Show {
  proved require @is_from(lines), @has_its_places()
  claim if succeeds { describe(lines, result) }

  speed = @speed else fail missing("speed LENGTH")
  distance = @distance else fail missing("distance LENGTH")
  if @dancers.is_empty() { fail missing("dancer NAME at X Y") }
  if @formations.is_empty() { fail missing("formation NAME in N counts") }

  for formation in @formations {
    if formation.spots.size != @dancers.size {
      spots = formation.spots.size.with_noun("spot", "spots")
      dancers = @dancers.size.with_noun("dancer", "dancers")
      fail Mistake { line: formation.line, message: "{formation.name} has {spots} for {dancers}" }
    }
  }

  stage = @stage else Stage.around(@places.map(((place, _)) => place))
  for (place, line) in @places {
    if not stage.has(place) {
      fail Mistake { line, message: "{point_text(place)} is off the stage" }
    }
  }

  finished = Show {
    limits: Limits { speed, distance, stage, decimals: @decimals else max_decimals },
    dancers: @dancers,
    formations: @finish_formations(),
  }

  proof keeps_its_names(self, lines, finished)
  proof if @stage is none { keeps_its_places(self, finished) }
  finished
}

fn Draft.finish_formations(self) -> List<Formation> {
  claim if succeeds { @has_formations(result) }

  roster = Roster(@dancers, @groups)
  var formations = List<Formation>()
  for draft in @formations {
    keepers = roster.keepers(Mention { name: draft.name, line: draft.line }, draft.kept_for())
    formations.push(Formation {
      name: draft.name,
      counts: draft.counts,
      spots: draft.places(),
      keepers,
    })
  }

  formations
}

fn DraftFormation.places(self) -> List<Point> { @spots.map(spot => spot.place) }

fn DraftFormation.kept_for(self) -> List<Mention?> { @spots.map(spot => spot.kept_for) }

fn read_stage(words: [Str]) -> Stage {
  claim if succeeds {
    words.size == 5
      and spell_ends(words[0], words[3], result.low.x, result.high.x)
      and spell_ends(words[1], words[4], result.low.y, result.high.y)
  }

  [x1, y1, "to", x2, y2] = words else fail expected("stage X Y to X Y")
  Stage.around([read_point(x1, y1, max_decimals), read_point(x2, y2, max_decimals)])
}

fn read_length(keyword: Str, words: [Str]) -> Length {
  [word] = words else fail expected("{keyword} LENGTH")
  Length.of(read_number(word, max_decimals))
    else fail BadLine { message: "the {keyword} has to be more than 0" }
}

fn read_decimals(words: [Str]) -> Decimals {
  claim if succeeds { words.size == 1 and parsed_int(words[0]) == result }

  [word] = words else fail expected("decimals N")
  if word.to_int() is some(number) and Decimals.of(number) is some(decimals) { return decimals }
  fail BadLine { message: "\"{word}\" isn't 0, 1, 2 or 3 decimal places" }
}

fn read_point(x: Str, y: Str, decimals: Decimals) -> Point {
  Point { x: read_number(x, decimals), y: read_number(y, decimals) }
}

fn read_number(word: Str, decimals: Decimals) -> Coordinate {
  claim if succeeds { spells(word, result) }

  if show.read_coordinate(word) is some(number) and grid.fits(decimals, number) { return number }
  most = length_text(max_length)
  places = decimals.with_noun("decimal place", "decimal places")
  fail BadLine { message: "\"{word}\" isn't a number from -{most} to {most} with at most {places}" }
}

fn read_counts(word: Str) -> Counts? { Counts.of(try word.to_int()) }

fn read_name(words: [Str]) -> Text {
  claim if succeeds { result == words.join(" ") }

  name = words.join(" ")
  if name.char_list().any(char => char.is_unsafe_to_print()) {
    fail BadLine { message: "a name can't have a control character" }
  }

  name
}

fn expected(form: Str) -> BadLine { BadLine { message: "expected \"{form}\"" } }

fn missing(form: Str) -> Mistake {
  Mistake { line: none, message: "there's no \"{form}\" line" }
}
