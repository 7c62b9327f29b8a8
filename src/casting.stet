// Chooses who takes which spot with several formations in view. It goes by reach and walking alone,
// and only advises: each transition is still planned and checked by the show's own rules.
import random
import ./effort
import ./geometry { Point, squared_distance }
import ./matching
import ./permits { Permits }
import ./show { Show, Stage }

// On a large stage, squared distances are scaled down to this, so that their sums fit in an Int.
const max_walk_cost = 10_000_000_000

// This is square, with a row for each place before a transition, or for each dancer.
type Costs = List<List<Int>>

// A transition. Its places are the spots of the formation before, or the starting places. `spots`
// has the spot that each dancer is cast for.
type Move { permits: Permits, is_in_reach: List<List<Bool>>, costs: Costs, spots: List<Int> = [] }

// Everyone is cast for spots that they may take, but a walk between them may be out of reach.
pub type Casting {
  size: Size,
  moves: List<Move>,
  too_far: Int,
  rng: random.Rng,
  traded_cells: Int = 0,
}

// Casts the first `count` formations.
pub fn Casting.new(show: Show, count: Int) -> Casting {
  claim result.count() == count

  size = show.dancers.size
  places: List<List<Point>> = [show.dancers.map(dancer => dancer.start)]
    + show.formations[..count].map(formation => formation.spots)
  extent = Stage.around(places.flat_map(frame => frame))
  squared_span = squared_distance(extent.low, extent.high)
  unit = squared_span / max_walk_cost + 1

  // One walk that's out of reach costs more than all the walking in the show.
  too_far = (squared_span / unit + 1) * size * count
  moves = List.filled_by(count, index => {
    formation = show.formations[index]
    is_in_reach = places[index].map(
      from => formation.spots.map(to => show.limits.can_reach(from, to, formation.counts))
    )

    // A refusal tells of the last transition, so that's the best one to fall short in.
    fine = if index == count - 1 { too_far } else { 4 * too_far }
    costs = List.filled_by(size, place => List.filled_by(size, spot => {
      cost = squared_distance(places[index][place], formation.spots[spot]) / unit
      if is_in_reach[place][spot] { cost } else { cost + fine }
    }))

    Move { permits: Permits(formation.keepers), is_in_reach, costs }
  })

  // The seed is fixed, so that a file always gives the same sheets.
  var casting = Casting { size, moves, too_far, rng: random.new(1) }
  casting.steer(List.filled_by(size, dancer => {
    show.formations[..count].any(
      formation => formation.keepers.any(keeper => keeper is some(kept) and kept.includes(dancer))
    )
  }))

  casting.improve()
  casting
}

pub fn Casting.count(self) -> Int { @moves.size }

pub fn Casting.is_in_reach(self) -> Bool { @misses_before(@moves.size) == 0 }

// Returns each dancer's spot before the move at `index`, if every walk up to there is in reach.
pub fn Casting.spots_before(self, index: Int) -> List<Int>? {
  if @misses_before(index) == 0 { copy @moves[index - 1].spots } else { none }
}

// Counts the walks that are out of reach, in the moves before the one at `end`.
fn Casting.misses_before(self, end: Int) -> Int {
  var misses = 0
  for index, move in @moves[..end] {
    for dancer, spot in move.spots {
      if not move.is_in_reach[@place(index, dancer)][spot] { misses += 1 }
    }
  }

  misses
}

// Returns, for each formation but the last, the spots from which a dancer could follow this
// casting's walks to the end. So dancers are still free to trade, if the rest of their walks allow.
pub fn Casting.guide(self) -> List<Permits> {
  claim result.size == @count() - 1

  var guide = List.filled(@moves.size, Permits {})
  for index in reverse 1..@moves.size {
    var barred = List.filled(@size, List.filled(@size, false))
    for dancer in 0..@size {
      for walker, spot in @moves[index].spots {
        barred[dancer][@place(index, walker)] =
          not (@moves[index].permits.allow(dancer, spot) and guide[index].allow(dancer, spot))
      }
    }

    guide[index - 1] = Permits { barred }
  }

  guide.truncate(@moves.size - 1)
  guide
}

// Makes the walks from these places cost more in the move at `index`, and casts again.
pub fn Casting.avoid(edit self, index: Int, places: [Int]) {
  for dancer in 0..@size {
    (place, spot) = (@place(index, dancer), @moves[index].spots[dancer])
    if places.has(place) {
      @moves[index].costs[place][spot] += @rng.below(@too_far / @size / @moves.size)
    }
  }

  @improve()
}

// Where the dancer begins the move at `index`.
fn Casting.place(self, index: Int, dancer: Int) -> Int {
  if index == 0 { dancer } else { @moves[index - 1].spots[dancer] }
}

// Casts one formation after another. A dancer who has spots kept for them is also charged for what
// a spot would cost the company later. With just one such dancer, that finds the cheapest casting.
fn Casting.steer(edit self, is_featured: [Bool]) {
  var outlooks: List<Costs> = List.filled(@moves.size, List.filled(@size, List.filled(@size, 0)))
  for index in reverse 1..@moves.size {
    extra = surcharges(@moves[index].costs)
    for dancer in 0..@size {
      if is_featured[dancer] {
        outlooks[index - 1][dancer] = @moves[index].outlook(dancer, extra, outlooks[index][dancer])
      }
    }
  }

  for index, outlook in outlooks {
    costs = List.filled_by(@size, dancer => {
      walks = @moves[index].costs[@place(index, dancer)]
      List.filled_by(@size, spot => walks[spot] + outlook[dancer][spot])
    })

    @moves[index].spots = cheapest(costs, @moves[index].permits)
  }
}

// Returns the least that the dancer's way to the end adds to the cost, from each place. `later` has
// the same from each spot.
fn Move.outlook(self, dancer: Int, extra: Costs, later: [Int]) -> List<Int> {
  allowed = List.filled_by(later.size, spot => spot).filter(spot => @permits.allow(dancer, spot))
  extra.map(row => {
    best = allowed.min_by(spot => row[spot] + later[spot]) else panic("kept spots don't clash")
    row[best] + later[best]
  })
}

// Returns, for each place and spot, how much more the cheapest pairing costs if it has to pair
// them.
fn surcharges(costs: Costs) -> Costs {
  spots = cheapest(costs, Permits {})

  // `chains[a][b]` is the least that it costs for dancers to move over, so as to free a and fill b.
  // It's found by Floyd and Warshall's method.
  var chains = costs
  for place, own in spots {
    chains[own] = costs[place].map(cost => cost - costs[place][own])
  }

  for via in 0..costs.size {
    onward = copy chains[via]
    for edit row in chains {
      first = row[via]
      for spot, rest in onward { row[spot] = min(row[spot], first + rest) }
    }
  }

  List.filled_by(costs.size, place => {
    own = spots[place]
    List.filled_by(costs.size, spot => costs[place][spot] - costs[place][own] + chains[spot][own])
  })
}

// Trades spots until every walk is in reach and no trade saves any walking. If it's stuck short of
// that, the walks that are too long cost more and more, until something else gives. Should nothing
// help, it goes back to where it stuck with the fewest such walks, since a refusal tells of those.
fn Casting.improve(edit self) {
  claim @moves.size == old @moves.size

  var best: List<Move>? = none, fewest = (0, 0)
  for _ in 0..effort.max_trading_rounds {
    if @trade_all() { continue }
    if @is_in_reach() or @traded_cells > effort.max_trading_cells { break }

    // The last move is the best one to fall short in.
    misses = (@misses_before(@moves.size - 1), @misses_before(@moves.size))
    if best is none or misses < fewest {
      best = copy @moves
      fewest = misses
    }

    @raise_fines()
  }

  if not @is_in_reach() and best is some(moves) { @moves = moves }
}

fn Casting.raise_fines(edit self) {
  for index in 0..@moves.size {
    for dancer in 0..@size {
      (place, spot) = (@place(index, dancer), @moves[index].spots[dancer])
      if not @moves[index].is_in_reach[place][spot] {
        fine = @rng.below(4 * @too_far)
        for other in 0..@size {
          if not @moves[index].is_in_reach[place][other] {
            @moves[index].costs[place][other] += fine
          }

          if not @moves[index].is_in_reach[other][spot] { @moves[index].costs[other][spot] += fine }
        }
      }
    }
  }
}

// From each formation, this tries trades of it alone, of all that follow, and of a stretch between
// those. Returns whether any helped.
fn Casting.trade_all(edit self) -> Bool {
  end = @moves.size - 1
  var has_helped = false
  for first in 0..=end {
    for last in Set.of([first, @rng.between(first, end), end]) {
      if @traded_cells <= effort.max_trading_cells and @trade(first, last) { has_helped = true }
    }
  }

  has_helped
}

// Each dancer has a route through the formations from `first` to `last`. This shares those routes
// out again at the least cost of joining and leaving them, and returns whether that's any less.
fn Casting.trade(edit self, first: Int, last: Int) -> Bool {
  @traded_cells += effort.cells_of_trade(@size, last - first + 1)
  costs = List.filled_by(@size, dancer => List.filled_by(@size, route => {
    joining = @moves[first].costs[@place(first, dancer)][@moves[first].spots[route]]
    next = @moves.get(last + 1) else return joining
    joining + next.costs[@moves[last].spots[route]][next.spots[dancer]]
  }))

  barred = List.filled_by(@size, dancer => List.filled_by(@size, route => {
    @moves[first..=last].any(move => not move.permits.allow(dancer, move.spots[route]))
  }))

  routes = cheapest(costs, Permits { barred })
  var saved = i128(0)
  for dancer, route in routes { saved += costs[dancer][dancer] - costs[dancer][route] }
  if saved == 0 { return false }
  for edit move in @moves[first..=last] { move.spots = routes.map(route => move.spots[route]) }
  true
}

fn cheapest(costs: Costs, permits: Permits) -> List<Int> {
  matching.cheapest(costs.size, (row, column) => {
    if permits.allow(row, column) { try costs.get(row)?.get(column) } else { none }
  }) catch _ {
    panic("there's a pairing that's allowed")
  }
}
