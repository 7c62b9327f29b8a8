// Works out whom the names in a file stand for. A name may be used before it's declared, so this
// waits until the whole file has been read.
import unicode { name_key }
import ./matching
import ./permits { Keeper }
import ./report { listing }
import ./show { Dancer }
import ./show_file { Mistake }

// A name as it's written on a line.
pub data Mention { name: Text, line: Int }

pub data Group { title: Mention, members: List<Mention> = [] }

pub type Roster { dancers: List<Dancer>, by_key: Map<Text, Keeper> }

// The dancers' and groups' names all differ.
pub fn Roster.new(dancers: [Dancer], groups: [Group]) -> Roster {
  var roster = Roster { dancers, by_key: Map() }
  for index, dancer in dancers {
    roster.by_key[name_key(dancer.name)] = Keeper { name: dancer.name, who: :dancer(index) }
  }

  for group in groups {
    keeper = Keeper { name: group.title.name, who: :group(roster.members(group)) }
    roster.by_key[name_key(group.title.name)] = keeper
  }

  roster
}

fn Roster.members(self, group: Group) -> List<Bool> {
  if group.members.is_empty() {
    fail Mistake { line: group.title.line, message: "{group.title.name} has no members" }
  }

  var is_member = List.filled(@dancers.size, false)
  for member in group.members {
    Mention { name, line } = member
    some(Keeper { who: :dancer(dancer), .. }) = @by_key.get(name_key(name))
      else fail Mistake { line, message: "there's no dancer called {name}" }

    if is_member[dancer] {
      fail Mistake { line, message: "{name} is already in {group.title.name}" }
    }

    is_member[dancer] = true
  }

  is_member
}

// Takes the name, if any, that each of a formation's spots is kept for. It has a spot for each
// dancer.
pub fn Roster.keepers(self, formation: Mention, names: [Mention?]) -> List<Keeper?> {
  var keepers = List<Keeper?>()
  for name in names {
    keepers.push(if name is some(mention) { @keeper(mention) } else { none })
  }

  kept = List.filled_by(keepers.size, spot => spot).filter(spot => keepers[spot] is not none)
  clashes = matching.shortages(keepers.size, kept, (spot, dancer) => {
    keeper = try (try keepers.get(spot))
    if not keeper.includes(dancer) { return none }

    // Any cost would do, but the pairing is quickest if spots have different favorites.
    if spot == dancer { 0 } else { 1 }
  })

  if clashes.is_empty() { return keepers }
  clashing = Set.of(clashes.flat_map(clash => clash.rows)).keys().sorted()
  dancers = Set.of(clashes.flat_map(clash => clash.columns)).keys().sorted()
  who = Set.of(clashing.filter_map(spot => keepers[spot]?.name)).keys()
  spots = listing(clashing.map(spot => "{spot + 1}"))
  takers = listing(dancers.map(dancer => "{@dancers[dancer].name}"))
  fail Mistake {
    line: formation.line,
    message: "{formation.name} keeps spots {spots} for {listing(who)}, but only {takers} may take them",
  }
}

fn Roster.keeper(self, mention: Mention) -> Keeper {
  @by_key.get(name_key(mention.name)) else fail Mistake {
    line: mention.line,
    message: "there's no dancer or group called {mention.name}",
  }
}
