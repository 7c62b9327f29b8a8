// Says who is in trouble when a transition's spots can't all be reached.
//
// As there are as many spots as dancers, a shortage has two sides: a crowd of dancers who can reach
// too few spots, and a vacancy, or spots that too few dancers can reach. One spot that's too far
// away makes a crowd of the whole company, so a shortage is told from its smaller side.
import ./geometry { squared_distance }
import ./matching
import ./transition { Transition }

type Crowd = matching.Shortage    // Its rows are dancers, and its columns are spots.
type Vacancy = matching.Shortage  // Its rows are spots, and its columns are dancers.

pub type Kind =
  | too_few_spots    // The dancers can reach only the spots.
  | too_few_dancers  // The spots can be reached only by the dancers.

// `miss` is the shortest walk that would give these dancers another spot, or these spots another
// dancer, were it in reach.
pub data Shortage { kind: Kind, dancers: List<Int>, spots: List<Int>, miss: Miss }

pub data Miss { dancer: Int, spot: Int }

// This may have a repeat.
pub fn Shortage.in_trouble(self) -> List<Int> { @dancers + [@miss.dancer] }

// Returns the shortages, in the order of their first dancers. Everyone who isn't in trouble in one
// of them could have a spot in reach.
pub fn find(transition: Transition) -> List<Shortage> {
  var found = List<Shortage>()
  for (crowd, vacancies) in both_sides(transition) {
    // The first crowd is weighed against the first vacancy, and a tie goes to the dancers. Later
    // vacancies have no say, as naming the crowd may settle them all.
    if vacancies[0].rows.size >= crowd.rows.size {
      found.push(of_crowd(transition, crowd))
    } else {
      for vacancy in vacancies.filter(each => each.rows.size < crowd.rows.size) {
        found.push(of_vacancy(transition, vacancy, crowd))
      }
    }
  }

  // That may not be enough. The dancer who's nearest a vacancy may be no part of the crowd, and a
  // crowd may be short of several spots.
  unnamed = all_but(transition, found.flat_map(shortage => shortage.in_trouble()))
  for crowd in crowds_among(transition, unnamed) { found.push(of_crowd(transition, crowd)) }

  found.sorted_by(shortage => shortage.in_trouble().min() else panic("a miss has a dancer"))
}

// Returns crowds, each with its vacancies in order. Crowds that share a dancer are one shortage,
// and the first of them stands for it.
fn both_sides(transition: Transition) -> List<(Crowd, List<Vacancy>)> {
  everyone = all_but(transition, [])
  crowds = crowds_among(transition, everyone)
  vacancies =
    matching.shortages(everyone.size, everyone, (spot, dancer) => transition.cost(dancer, spot))

  // There are as many of each. The nearest go together, so each wing's are compared with its own.
  gaps = vacancies.map(vacancy => {
    misses = everyone.map(dancer => nearest(transition, [dancer], vacancy.rows))
    crowds.map(crowd => crowd.rows.map(dancer => gap(transition, misses[dancer])).min())
  })

  partners = matching.cheapest(
    crowds.size,
    (vacancy, crowd) => try gaps.get(vacancy)?.get(crowd),
  ) catch _ {
    panic("no pair is forbidden")
  }

  var groups = Map<Int, List<Vacancy>>()
  for index, vacancy in vacancies {
    dancers = Set.of(crowds[partners[index]].rows)
    first = crowds.find_where(crowd => crowd.rows.any(dancer => dancers.has(dancer)))
      else panic("a crowd shares its own dancers")
    groups.get_or_insert(first, []).push(vacancy)
  }

  groups.map((first, group) => (crowds[first], group))
}

fn crowds_among(transition: Transition, dancers: [Int]) -> List<Crowd> {
  proved require dancers.all_distinct(dancer => dancer)

  size = transition.spots.size
  matching.shortages(size, dancers, (dancer, spot) => transition.cost(dancer, spot))
}

fn of_crowd(transition: Transition, crowd: Crowd) -> Shortage {
  miss = nearest(transition, crowd.rows, all_but(transition, crowd.columns))
  Shortage { kind: :too_few_spots, dancers: crowd.rows, spots: crowd.columns, miss }
}

fn of_vacancy(transition: Transition, vacancy: Vacancy, crowd: Crowd) -> Shortage {
  // A tie goes to one of the crowd, as naming that dancer leaves room for the rest of it.
  miss = nearest(transition, crowd.rows + all_but(transition, vacancy.columns), vacancy.rows)
  Shortage { kind: :too_few_dancers, dancers: vacancy.columns, spots: vacancy.rows, miss }
}

// Returns the first of the shortest walks from one of the dancers to one of the spots.
fn nearest(transition: Transition, dancers: [Int], spots: [Int]) -> Miss {
  dancers
      .flat_map(dancer => spots.map(spot => Miss { dancer, spot }))
      .min_by(miss => gap(transition, miss))
    else panic("a shortage leaves somebody out of reach of some spot")
}

fn gap(transition: Transition, miss: Miss) -> Int {
  squared_distance(transition.from[miss.dancer], transition.spots[miss.spot])
}

// This serves for dancers and for spots, as there are as many of each.
fn all_but(transition: Transition, left_out: [Int]) -> List<Int> {
  claim result.all_distinct(index => index)
  claim every index in result {
    0 <= index < transition.spots.size and not left_out.has(index)
  }

  claim every index in 0..transition.spots.size { left_out.has(index) or result.has(index) }

  skipped = Set.of(left_out)
  List.filled_by(transition.spots.size, index => index).filter(index => not skipped.has(index))
}
