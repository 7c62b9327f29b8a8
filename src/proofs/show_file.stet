// What's true of a draft after each line.
part of show_file

spec fn Draft.is_from(self, lines: [Line]) -> Bool {
  are_all_used(lines)
    and (if @speed is some(speed) {
      sets(lines, "speed", speed)
    } else {
      lines_of(lines, "speed").is_empty()
    })
    and (if @distance is some(distance) {
      sets(lines, "distance", distance)
    } else {
      lines_of(lines, "distance").is_empty()
    })
    and (if @stage is some(stage) {
      sets_stage(lines, stage)
    } else {
      lines_of(lines, "stage").is_empty()
    })
    and (if @decimals is some(decimals) {
      sets_decimals(lines, decimals)
    } else {
      lines_of(lines, "decimals").is_empty()
    })
    and give_dancers(lines, @dancers)
    and give_drafts(lines, @formations)
    and give_groups(lines, @groups)
}

spec fn give_drafts(lines: [Line], formations: [DraftFormation]) -> Bool {
  given = lines_of(lines, "formation")
  given.size == formations.size and every index, formation in formations {
    gives_formation(given[index], formation.name, formation.counts)
      and give_draft_spots(spot_lines(lines, index + 1), formation.spots)
  }
}

spec fn give_draft_spots(given: [Line], spots: [DraftSpot]) -> Bool {
  given.size == spots.size and every index, spot in spots {
    gives_spot(given[index], spot.place) and gives_kept_name(given[index], spot.kept_for)
  }
}

spec fn DraftFormation.becomes(
  self,
  formation: Formation,
  dancers: [Dancer],
  groups: [Group],
) -> Bool {
  formation.name == @name
    and formation.counts == @counts
    and formation.spots == @places()
    and answer_to(formation.keepers, @kept_for(), dancers, groups)
}

spec fn Draft.has_place(self, place: Point) -> Bool {
  (any dancer in @dancers { dancer.start == place }) or any formation in @formations {
    any spot in formation.spots { spot.place == place }
  }
}

spec fn Draft.has_its_places(self) -> Bool {
  every entry in @places { @has_place(entry.0) }
}

proof fn one_more_line(lines: [Line], line: Line) {
  claim every keyword: Text {
    lines_of(lines + [line], keyword)
      == lines_of(lines, keyword) + if begins_with(line, keyword) { [line] } else { [] }
  }
}

proof fn one_more_under(lines: [Line], line: Line, keyword: Str, heading: Str) {
  claim every headings: Int {
    is_one = begins_with(line, keyword) and lines_of(lines, heading).size == headings
    lines_under(lines + [line], keyword, heading, headings)
      == lines_under(lines, keyword, heading, headings) + if is_one { [line] } else { [] }
  }
}

spec fn Draft.has_formations(self, formations: [Formation]) -> Bool {
  formations.size == @formations.size
    and every index, draft in @formations { draft.becomes(formations[index], @dancers, @groups) }
}

proof fn keeps_its_names(draft: Draft, lines: [Line], finished: Show) {
  require draft.is_from(lines),
    draft.has_formations(finished.formations),
    finished.dancers == draft.dancers
  claim give_keepers(lines, finished)

  names = draft.formations.map(formation => formation.kept_for())
  prove give_groups(lines, draft.groups)
  prove give_kept_names(lines, names)
  prove are_named_by(finished.formations, names, finished.dancers, draft.groups)
}

proof fn keeps_its_places(draft: Draft, finished: Show) {
  require draft.has_its_places(),
    draft.has_formations(finished.formations),
    finished.dancers == draft.dancers
  require finished.limits.stage.is_touched_by(draft.places.map(((place, _)) => place))
  claim just_fits(finished)

  places = finished.dancers.map(dancer => dancer.start)
    + finished.formations.flat_map(formation => formation.spots)
  prove every entry in draft.places {
    (any dancer in finished.dancers { dancer.start == entry.0 })
      or any formation in finished.formations { formation.spots.has(entry.0) }
  }

  prove every entry in draft.places { places.has(entry.0) }
}
