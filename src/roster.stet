// Works out whom the names in a file stand for. A name may be used before it's declared, so this
// waits until the whole file has been read.
import unicode { name_key }
import ./matching
import ./permits { Keeper, Who }
import ./show { Dancer, Formation }
import ./show_file { Mistake }
import ./wording { listing }

// A name as it's written on a line.
pub data Mention { name: Text, line: Int }

pub data Group { title: Mention, members: List<Mention> = [] }

// Whether each formation's spots are kept for just those whom `names` gives for them.
pub spec fn are_named_by(
  formations: [Formation],
  names: [List<Mention?>],
  dancers: [Dancer],
  groups: [Group],
) -> Bool {
  formations.size == names.size
    and every index, row in names { answer_to(formations[index].keepers, row, dancers, groups) }
}

pub spec fn answer_to(
  keepers: [Keeper?],
  names: [Mention?],
  dancers: [Dancer],
  groups: [Group],
) -> Bool {
  keepers.size == names.size and every spot, name in names {
    if name is some(mention) {
      keepers[spot] is some(keeper)
        and stands_for(name_key(mention.name), keeper.who, dancers, groups)
    } else {
      keepers[spot] is none
    }
  }
}

spec fn stands_for(key: Str, who: Who, dancers: [Dancer], groups: [Group]) -> Bool {
  match who {
    :dancer(dancer) => 0 <= dancer < dancers.size and name_key(dancers[dancer].name) == key
    :group(is_member) => any group in groups {
      name_key(group.title.name) == key and are_listed(is_member, dancers, group)
    }
  }
}

// Whether everyone who's taken for a member has a line in the group.
spec fn are_listed(is_member: [Bool], dancers: [Dancer], group: Group) -> Bool {
  is_member.size == dancers.size and every index, dancer in dancers {
    if is_member[index] {
      any member in group.members { name_key(member.name) == name_key(dancer.name) }
    }
  }
}

pub type Roster {
  pub readonly dancers: List<Dancer>,
  pub readonly groups: List<Group>,
  by_key: Map<Text, Keeper>,
}
  claim every key, keeper in @by_key { stands_for(key, keeper.who, @dancers, @groups) }

// The dancers' and groups' names all differ.
pub fn Roster.new(dancers: [Dancer], groups: [Group]) -> Roster {
  var roster = Roster { dancers, groups, by_key: Map() }
  for index, dancer in dancers {
    roster.by_key[name_key(dancer.name)] = Keeper { name: dancer.name, who: :dancer(index) }
  }

  for group in groups {
    keeper = Keeper { name: group.title.name, who: :group(roster.members(group)) }
    roster.by_key[name_key(group.title.name)] = keeper
  }

  roster
}

fn Roster.members(self, group: Group) -> List<Bool> {
  claim if succeeds { are_listed(result, @dancers, group) }

  if group.members.is_empty() {
    fail Mistake { line: group.title.line, message: "{group.title.name} has no members" }
  }

  var is_member = List.filled(@dancers.size, false)
  for member in group.members {
    Mention { name, line } = member
    some(Keeper { who: :dancer(dancer), .. }) = @by_key.get(name_key(name))
      else fail Mistake { line, message: "there's no dancer called {name}" }

    if is_member[dancer] {
      fail Mistake { line, message: "{name} is already in {group.title.name}" }
    }

    is_member[dancer] = true
  }

  is_member
}

// Takes the name, if any, that each of a formation's spots is kept for. It has a spot for each
// dancer.
pub fn Roster.keepers(self, formation: Mention, names: [Mention?]) -> List<Keeper?> {
  claim if succeeds { answer_to(result, names, @dancers, @groups) }

  var keepers = List<Keeper?>()
  for spot, name in names {
    invariant answer_to(keepers, names[..spot], @dancers, @groups)

    keepers.push(if name is some(mention) { @keeper(mention) } else { none })
  }

  kept = List.filled_by(keepers.size, spot => spot).filter(spot => keepers[spot] is not none)
  clashes = matching.bottlenecks(keepers.size, kept, (spot, dancer) => {
    keeper = try (try keepers.get(spot))
    if not keeper.includes(dancer) { return none }

    // Any cost would do, but the pairing is quickest if spots have different favorites.
    if spot == dancer { 0 } else { 1 }
  })

  if clashes.is_empty() { return keepers }
  clashing = Set.of(clashes.flat_map(clash => clash.rows)).keys().sorted()
  dancers = Set.of(clashes.flat_map(clash => clash.columns)).keys().sorted()
  who = Set.of(clashing.filter_map(spot => keepers[spot]?.name)).keys()
  spots = listing(clashing.map(spot => "{spot + 1}"))
  takers = listing(dancers.map(dancer => "{@dancers[dancer].name}"))
  fail Mistake {
    line: formation.line,
    message: "{formation.name} keeps spots {spots} for {listing(who)}, but only {takers} may take them",
  }
}

fn Roster.keeper(self, mention: Mention) -> Keeper {
  @by_key.get(name_key(mention.name)) else fail Mistake {
    line: mention.line,
    message: "there's no dancer or group called {mention.name}",
  }
}
