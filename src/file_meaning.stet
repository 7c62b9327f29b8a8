// What a show's file says, for the claims about reading it. The reader takes a line at a time, and
// this picks out all the lines of each kind.
import decimal
import ./geometry { Point }
import ./roster { Group, Mention, are_named_by }
import ./show { Dancer, Formation, Show, Stage }

// The words of a line, without its comment.
pub type Line = List<Str>

// Whether the show has just what the lines give, in their order, and no line is passed over.
pub spec fn describe(lines: [Line], show: Show) -> Bool {
  are_all_used(lines)
    and sets(lines, "speed", show.limits.speed)
    and sets(lines, "distance", show.limits.distance)
    and (sets_decimals(lines, show.limits.decimals)
      or lines_of(lines, "decimals").is_empty() and show.limits.decimals == 3)
    and give_dancers(lines, show.dancers)
    and give_formations(lines, show.formations)
    and give_keepers(lines, show)
    and (sets_stage(lines, show.limits.stage)
      or lines_of(lines, "stage").is_empty() and just_fits(show))
}

pub spec fn begins_with(line: Line, keyword: Str) -> Bool { line.size > 0 and line[0] == keyword }

pub spec fn lines_of(lines: [Line], keyword: Str) -> List<Line> {
  lines.filter(line => begins_with(line, keyword))
}

// The `keyword` lines that come after exactly so many `heading` lines.
pub spec fn lines_under(lines: [Line], keyword: Str, heading: Str, headings: Int) -> List<Line> {
  decreases lines.size
  claim headings <= lines_of(lines, heading).size or result.is_empty()

  last = lines.last() else return []
  earlier = lines[..lines.size - 1]
  is_one = begins_with(last, keyword) and lines_of(earlier, heading).size == headings
  lines_under(earlier, keyword, heading, headings) + if is_one { [last] } else { [] }
}

pub spec fn spot_lines(lines: [Line], formations: Int) -> List<Line> {
  lines_under(lines, "spot", "formation", formations)
}

spec fn member_lines(lines: [Line], groups: Int) -> List<Line> {
  lines_under(lines, "member", "group", groups)
}

pub spec fn are_all_used(lines: [Line]) -> Bool {
  spot_lines(lines, 0).is_empty() and member_lines(lines, 0).is_empty() and every line in lines {
    line.is_empty()
      or line[0] is "speed" | "distance" | "stage" | "decimals" | "dancer" | "group" | "member"
        | "formation" | "spot"
  }
}

pub spec fn spells(word: Str, thousandths: Int) -> Bool {
  opaque
  word.size <= Size.max_items() and decimal.read(word, 3) is some(number) and number == thousandths
}

pub spec fn spell(x: Str, y: Str, point: Point) -> Bool {
  spells(x, point.x) and spells(y, point.y)
}

pub spec fn sets(lines: [Line], keyword: Str, length: Int) -> Bool {
  lines_of(lines, keyword) is [line] and line.size == 2 and spells(line[1], length)
}

pub spec fn sets_decimals(lines: [Line], decimals: Int) -> Bool {
  lines_of(lines, "decimals") is [line] and line.size == 2 and parsed_int(line[1]) == decimals
}

pub spec fn sets_stage(lines: [Line], stage: Stage) -> Bool {
  lines_of(lines, "stage") is [line]
    and line.size == 6
    and spell_ends(line[1], line[4], stage.low.x, stage.high.x)
    and spell_ends(line[2], line[5], stage.low.y, stage.high.y)
}

pub spec fn spell_ends(one: Str, other: Str, low: Int, high: Int) -> Bool {
  spells(one, low) and spells(other, high) or spells(one, high) and spells(other, low)
}

// Whether there's a place on every edge of the stage. The Show's type says that none is off it.
pub spec fn just_fits(show: Show) -> Bool {
  stage = show.limits.stage
  places = show.dancers.map(dancer => dancer.start)
    + show.formations.flat_map(formation => formation.spots)
  stage.is_touched_by(places)
}

pub spec fn give_dancers(lines: [Line], dancers: [Dancer]) -> Bool {
  given = lines_of(lines, "dancer")
  given.size == dancers.size
    and every index, dancer in dancers { gives_dancer(given[index], dancer) }
}

// dancer NAME at X Y
pub spec fn gives_dancer(line: Line, dancer: Dancer) -> Bool {
  opaque
  has_name(line, dancer.name) and spell(line[line.size - 2], line[line.size - 1], dancer.start)
}

pub spec fn give_formations(lines: [Line], formations: [Formation]) -> Bool {
  given = lines_of(lines, "formation")
  given.size == formations.size and every index, formation in formations {
    gives_formation(given[index], formation.name, formation.counts)
      and give_spots(spot_lines(lines, index + 1), formation.spots)
  }
}

// formation NAME in N counts
pub spec fn gives_formation(line: Line, name: Str, counts: Int) -> Bool {
  opaque
  has_name(line, name) and parsed_int(line[line.size - 2]) == counts
}

pub spec fn give_spots(given: [Line], spots: [Point]) -> Bool {
  given.size == spots.size and every index, spot in spots { gives_spot(given[index], spot) }
}

// spot X Y, or spot X Y for NAME
pub spec fn gives_spot(line: Line, spot: Point) -> Bool {
  (line.size == 3 or line.size > 4 and line[3] == "for") and spell(line[1], line[2], spot)
}

pub spec fn has_name(line: Line, name: Str) -> Bool {
  line.size >= 5 and name == line[1..line.size - 3].join(" ")
}

// Whether each spot is kept for whoever its line names, by the file's own dancers and groups.
pub spec fn give_keepers(lines: [Line], show: Show) -> Bool {
  opaque
  any groups: List<Group> {
    any names: List<List<Mention?>> {
      give_groups(lines, groups)
        and give_kept_names(lines, names)
        and are_named_by(show.formations, names, show.dancers, groups)
    }
  }
}

// group NAME, and then member NAME
pub spec fn give_groups(lines: [Line], groups: [Group]) -> Bool {
  given = lines_of(lines, "group")
  given.size == groups.size and every index, group in groups {
    ends_with_name(given[index], 1, group.title.name)
      and give_members(member_lines(lines, index + 1), group.members)
  }
}

spec fn give_members(given: [Line], members: [Mention]) -> Bool {
  given.size == members.size
    and every index, member in members { ends_with_name(given[index], 1, member.name) }
}

pub spec fn give_kept_names(lines: [Line], names: [List<Mention?>]) -> Bool {
  lines_of(lines, "formation").size == names.size
    and every index, row in names { give_names(spot_lines(lines, index + 1), row) }
}

spec fn give_names(given: [Line], names: [Mention?]) -> Bool {
  given.size == names.size and every index, name in names { gives_kept_name(given[index], name) }
}

pub spec fn gives_kept_name(line: Line, name: Mention?) -> Bool {
  if name is some(mention) { ends_with_name(line, 4, mention.name) } else { line.size == 3 }
}

spec fn ends_with_name(line: Line, from: Size, name: Str) -> Bool {
  opaque
  line.size > from and name == line[from..].join(" ")
}
