// Works out whom the names in a file stand for. A name may be used before it's declared, so this
// waits until the whole file has been read.
import unicode { name_key }
import ./show { Dancer, Keeper }
import ./show_file { Mistake }

// A name as it's written on a line.
pub data Mention { name: Text, line: Int }

pub data Group { title: Mention, members: List<Mention> = [] }

pub type Roster { by_key: Map<Text, Keeper> }

// The dancers' and groups' names all differ.
pub fn Roster.new(dancers: [Dancer], groups: [Group]) -> Roster {
  var roster = Roster { by_key: Map() }
  for index, dancer in dancers {
    roster.by_key[name_key(dancer.name)] = Keeper { name: dancer.name, who: :dancer(index) }
  }

  for group in groups {
    keeper = Keeper { name: group.title.name, who: :group(roster.members(group)) }
    roster.by_key[name_key(group.title.name)] = keeper
  }

  roster
}

fn Roster.members(self, group: Group) -> Set<Int> {
  if group.members.is_empty() {
    fail Mistake { line: group.title.line, message: "{group.title.name} has no members" }
  }

  var members = Set<Int>()
  for member in group.members {
    Mention { name, line } = member
    some(Keeper { who: :dancer(dancer), .. }) = @by_key.get(name_key(name))
      else fail Mistake { line, message: "there's no dancer called {name}" }

    if not members.add(dancer) {
      fail Mistake { line, message: "{name} is already in {group.title.name}" }
    }
  }

  members
}
