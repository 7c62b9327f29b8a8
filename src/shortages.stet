// Says who is in trouble when a transition's spots can't all be reached.
//
// As there are as many spots as dancers, a shortage has two sides: a crowd of dancers who can reach
// too few spots, and a vacancy, or spots that too few dancers can reach. One spot that's too far
// away makes a crowd of the whole company, so a shortage is told from its smaller side.
import ./geometry { square, squared_distance }
import ./matching
import ./transition { Transition }

type Crowd = matching.Bottleneck    // Its rows are dancers, and its columns are spots.
type Vacancy = matching.Bottleneck  // Its rows are spots, and its columns are dancers.

pub spec fn is_crowd(transition: Transition, crowd: matching.Bottleneck) -> Bool {
  opaque
  size = transition.spots.size
  are_some_of(size, crowd.rows)
    and crowd.is_real(size, (dancer, spot) => transition.cost(dancer, spot))
}

spec fn is_vacancy(transition: Transition, vacancy: Vacancy) -> Bool {
  opaque
  size = transition.spots.size
  are_some_of(size, vacancy.rows)
    and vacancy.is_real(size, (spot, dancer) => transition.cost(dancer, spot))
}

pub type Kind =
  | too_few_spots    // The dancers can reach only the spots.
  | too_few_dancers  // The spots can be reached only by the dancers.

// `miss` is the shortest walk that would give these dancers another spot, or these spots another
// dancer, were it in reach. Throughout, a dancer only counts for a spot that they may take.
pub data Shortage { kind: Kind, dancers: List<Int>, spots: List<Int>, miss: Miss }

pub data Miss { dancer: Int, spot: Int }

// This may have a repeat.
pub fn Shortage.in_trouble(self) -> List<Int> {
  claim every dancer: Int { result.has(dancer) == @names(dancer) }

  @dancers + [@miss.dancer]
}

pub spec fn Shortage.names(self, dancer: Int) -> Bool {
  @dancers.has(dancer) or dancer == @miss.dancer
}

// Whether it's all that its type says.
pub spec fn Shortage.is_true_of(self, transition: Transition) -> Bool {
  size = transition.spots.size
  are_some_of(size, @dancers)
    and are_some_of(size, @spots)
    and 0 <= @miss.dancer < size
    and 0 <= @miss.spot < size
    and transition.permits.allow(@miss.dancer, @miss.spot)
    and match @kind {
      :too_few_spots => @spots.size < @dancers.size
        and (every spot in 0..size {
          @spots.has(spot) == any dancer in @dancers { transition.reaches(dancer, spot) }
        })
        and @dancers.has(@miss.dancer)
        and not @spots.has(@miss.spot)
        and every dancer in @dancers {
          every spot in 0..size {
            @spots.has(spot) or @miss.is_as_near(transition, dancer, spot)
          }
        }
      :too_few_dancers => @dancers.size < @spots.size
        and (every dancer in 0..size {
          @dancers.has(dancer) == any spot in @spots { transition.reaches(dancer, spot) }
        })
        and @spots.has(@miss.spot)
        and not @dancers.has(@miss.dancer)
        and every spot in @spots {
          every dancer in 0..size {
            @dancers.has(dancer) or @miss.is_as_near(transition, dancer, spot)
          }
        }
    }
}

pub spec fn are_some_of(size: Int, indexes: [Int]) -> Bool {
  indexes.all_distinct(index => index) and every index in indexes { 0 <= index < size }
}

spec fn Miss.is_as_near(self, transition: Transition, dancer: Int, spot: Int) -> Bool {
  not transition.permits.allow(dancer, spot)
    or squared_walk(transition, @dancer, @spot) <= squared_walk(transition, dancer, spot)
}

spec fn squared_walk(transition: Transition, dancer: Int, spot: Int) -> Int {
  opaque
  if not (0 <= dancer < transition.from.size and 0 <= spot < transition.spots.size) { return 0 }
  (from, to) = (transition.from[dancer], transition.spots[spot])
  square(to.x - from.x) + square(to.y - from.y)
}

// `owners` has the dancer, if any, for each spot. This says that each can reach theirs, and that
// everyone who's named in no shortage has one.
pub spec fn places_the_unnamed(owners: [Int?], transition: Transition, found: [Shortage]) -> Bool {
  owners.size == transition.spots.size
    and (every spot, owner in owners {
      if owner is some(dancer) { transition.reaches(dancer, spot) }
    })
    and every dancer in 0..transition.from.size {
      owners.has(dancer) or any shortage in found { shortage.names(dancer) }
    }
}

// Returns the shortages, in the order of their first dancers. Everyone who isn't in trouble in one
// of them could have a spot in reach.
pub fn find(transition: Transition) -> List<Shortage> {
  claim every shortage in result { shortage.is_true_of(transition) }
  claim any owners: List<Int?> { places_the_unnamed(owners, transition, result) }

  var found = first_shortages(transition)

  // That may not be enough. The dancer who's nearest a vacancy may be no part of the crowd, and a
  // crowd may be short of several spots.
  named = found.flat_map(shortage => shortage.in_trouble())
  prove every dancer in named {
    any shortage in found { shortage.names(dancer) }
  }

  unnamed = all_but(transition, named)
  crowds = crowds_among(transition, unnamed)
  found += crowds.map(crowd => of_crowd(transition, crowd))
  prove every dancer in 0..transition.from.size {
    if not unnamed.has(dancer) or any crowd in crowds { crowd.rows.has(dancer) } {
      any shortage in found { shortage.names(dancer) }
    }
  }

  found.sorted_by(shortage => shortage.in_trouble().min() else panic("a miss has a dancer"))
}

// Returns each shortage from its smaller side.
fn first_shortages(transition: Transition) -> List<Shortage> {
  claim every shortage in result { shortage.is_true_of(transition) }

  var found = List<Shortage>()
  for (crowd, vacancies) in both_sides(transition) {
    // The first crowd is weighed against the first vacancy, and a tie goes to the dancers. Later
    // vacancies have no say, as naming the crowd may settle them all.
    if vacancies[0].rows.size >= crowd.rows.size {
      found.push(of_crowd(transition, crowd))
    } else {
      for vacancy in vacancies.filter(each => each.rows.size < crowd.rows.size) {
        found.push(of_vacancy(transition, vacancy, crowd))
      }
    }
  }

  found
}

// Returns crowds, each with its vacancies in order. Crowds that share a dancer are one shortage,
// and the first of them stands for it.
fn both_sides(transition: Transition) -> List<(Crowd, List<Vacancy>)> {
  claim every sides in result {
    is_crowd(transition, sides.0) and every vacancy in sides.1 { is_vacancy(transition, vacancy) }
  }

  everyone = all_but(transition, [])
  crowds = crowds_among(transition, everyone)
  vacancies =
    matching.bottlenecks(everyone.size, everyone, (spot, dancer) => transition.cost(dancer, spot))

  prove every vacancy in vacancies { is_vacancy(transition, vacancy) }

  // There are as many of each. The nearest go together, so each wing's are compared with its own.
  squared_gaps = vacancies.map(vacancy => {
    least = everyone.map(
      dancer => vacancy.rows.map(spot => squared_gap(transition, Miss { dancer, spot })).min()
    )
    crowds.map(crowd => crowd.rows.filter_map(dancer => least[dancer]).min())
  })

  partners = matching.cheapest(
    crowds.size,
    (vacancy, crowd) => try squared_gaps.get(vacancy)?.get(crowd),
  ) catch _ {
    panic("no pair is forbidden")
  }

  var groups = Map<Int, List<Vacancy>>()
  for index, vacancy in vacancies {
    invariant every _, group in groups {
      every each in group { is_vacancy(transition, each) }
    }

    dancers = Set.of(crowds[partners[index]].rows)
    first = crowds.find_where(crowd => crowd.rows.any(dancer => dancers.has(dancer)))
      else panic("a crowd shares its own dancers")
    groups.get_or_insert(first, []).push(vacancy)
  }

  groups.map((first, group) => (crowds[first], group))
}

fn crowds_among(transition: Transition, dancers: [Int]) -> List<Crowd> {
  proved require dancers.all_distinct(dancer => dancer)
  proved require every dancer in dancers { 0 <= dancer < transition.spots.size }
  claim every crowd in result { is_crowd(transition, crowd) }
  claim any owners: List<Int?> {
    matching.places_the_rest(
      owners,
      transition.spots.size,
      dancers,
      result,
      (dancer, spot) => transition.cost(dancer, spot),
    )
  }

  size = transition.spots.size
  matching.bottlenecks(size, dancers, (dancer, spot) => transition.cost(dancer, spot))
}

fn of_crowd(transition: Transition, crowd: Crowd) -> Shortage {
  claim if is_crowd(transition, crowd) { result.is_true_of(transition) }
  claim result.dancers == crowd.rows

  miss = nearest(transition, crowd.rows, all_but(transition, crowd.columns))
  Shortage { kind: :too_few_spots, dancers: crowd.rows, spots: crowd.columns, miss }
}

fn of_vacancy(transition: Transition, vacancy: Vacancy, crowd: Crowd) -> Shortage {
  claim if is_vacancy(transition, vacancy) and is_crowd(transition, crowd) {
    result.is_true_of(transition)
  }

  // A tie goes to one of the crowd, as naming that dancer leaves room for the rest of it.
  candidates = crowd.rows.filter(dancer => not vacancy.columns.has(dancer))
  miss = nearest(transition, candidates + all_but(transition, vacancy.columns), vacancy.rows)
  Shortage { kind: :too_few_dancers, dancers: vacancy.columns, spots: vacancy.rows, miss }
}

// Returns the first of the shortest walks from one of the dancers to one of the spots that they
// may take.
fn nearest(transition: Transition, dancers: [Int], spots: [Int]) -> Miss {
  claim dancers.has(result.dancer) and spots.has(result.spot)
  claim every dancer in dancers {
    every spot in spots { result.is_as_near(transition, dancer, spot) }
  }

  dancers
      .flat_map(dancer => spots.map(spot => Miss { dancer, spot }))
      .filter(miss => transition.permits.allow(miss.dancer, miss.spot))
      .min_by(miss => squared_gap(transition, miss))
    else panic("kept spots don't clash, so a shortage is one of reach")
}

fn squared_gap(transition: Transition, miss: Miss) -> Int {
  claim result == squared_walk(transition, miss.dancer, miss.spot)

  squared_distance(transition.from[miss.dancer], transition.spots[miss.spot])
}

// This serves for dancers and for spots, as there are as many of each.
fn all_but(transition: Transition, left_out: [Int]) -> List<Int> {
  claim result.all_distinct(index => index)
  claim every index in result {
    0 <= index < transition.spots.size and not left_out.has(index)
  }

  claim every index in 0..transition.spots.size { left_out.has(index) or result.has(index) }

  skipped = Set.of(left_out)
  List.filled_by(transition.spots.size, index => index).filter(index => not skipped.has(index))
}
