// What's true of a draft after each line.
part of show_file

spec fn Draft.is_from(self, lines: [Line]) -> Bool {
  are_all_used(lines)
    and (if @speed is some(speed) {
      sets(lines, "speed", speed)
    } else {
      lines_of(lines, "speed").is_empty()
    })
    and (if @distance is some(distance) {
      sets(lines, "distance", distance)
    } else {
      lines_of(lines, "distance").is_empty()
    })
    and (if @stage is some(stage) {
      sets_stage(lines, stage)
    } else {
      lines_of(lines, "stage").is_empty()
    })
    and (if @decimals is some(decimals) {
      sets_decimals(lines, decimals)
    } else {
      lines_of(lines, "decimals").is_empty()
    })
    and give_dancers(lines, @dancers)
    and give_formations(lines, @formations)
    and give_groups(lines, @groups)
    and give_kept_names(lines, @kept_for)
}

spec fn Draft.has_place(self, place: Point) -> Bool {
  (any dancer in @dancers { dancer.start == place })
    or any formation in @formations { formation.spots.has(place) }
}

spec fn Draft.has_its_places(self) -> Bool {
  every entry in @places { @has_place(entry.0) }
}

proof fn one_more_line(lines: [Line], line: Line) {
  claim every keyword: Text {
    lines_of(lines + [line], keyword)
      == lines_of(lines, keyword) + if begins_with(line, keyword) { [line] } else { [] }
  }
}

proof fn one_more_under(lines: [Line], line: Line, keyword: Str, heading: Str) {
  claim every headings: Int {
    is_one = begins_with(line, keyword) and lines_of(lines, heading).size == headings
    lines_under(lines + [line], keyword, heading, headings)
      == lines_under(lines, keyword, heading, headings) + if is_one { [line] } else { [] }
  }
}
