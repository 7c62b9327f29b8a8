// Pairs rows with columns at the least total cost, by the Hungarian method. The graph library's
// version can't forbid a pair or say why it's stuck, and a squared distance doesn't fit its costs.
//
// The claims call `cost`, so they're only proved for one that can't panic on any two Ints.

part proofs/matching

// Why there's no pairing: these rows may only take these columns, which are one too few. Both lists
// are sorted.
pub data Bottleneck { rows: List<Int>, columns: List<Int> }

pub spec fn Bottleneck.is_real(self, size: Size, cost: fn(Int, Int) -> Int?) -> Bool {
  @rows.size == @columns.size + 1
    and @rows.all_distinct(row => row)
    and @columns.all_distinct(column => column)
    and (every column in @columns { 0 <= column < size })
    and every column in 0..size {
      @columns.has(column) == any row in @rows { cost(row, column) is not none }
    }
}

// Whether each column's owner, if it has one, may take it.
pub spec fn are_allowed(owners: [Int?], size: Size, cost: fn(Int, Int) -> Int?) -> Bool {
  owners.size == size and every column in 0..size {
    if owners[column] is some(row) { cost(row, column) is not none }
  }
}

// No cost is less than its row's price plus its column's, and each pair so far costs just that.
type Pairing { row_prices: List<i128>, column_prices: List<i128>, owners: List<Int?> }

const unreached = i128.max_value()

// The length of a chain, which mustn't be mistaken for there being none.
type Distance = i128 where it < unreached

// Returns each row's column. A cost is none if that pair is forbidden.
pub fn cheapest(size: Size, cost: fn(Int, Int) -> Int?) -> List<Int> {
  claim if succeeds {
    result.size == size
      and result.all_distinct(column => column)
      and every row, column in result { 0 <= column < size and cost(row, column) is not none }
  }

  claim if fails bottleneck {
    bottleneck.is_real(size, cost) and every row in bottleneck.rows { 0 <= row < size }
  }

  var pairing = Pairing(size)
  for row in 0..size {
    invariant every owner in pairing.owners {
      if owner is some(added) { 0 <= added < row }
    }

    invariant every added in 0..row { pairing.owners.has(added) }

    pairing.add_row(row, cost)
  }

  var columns = List.filled(size, 0)
  for column in 0..size {
    invariant columns.size == size and every done in 0..column {
      pairing.owners[done] is some(row) and 0 <= row < size and columns[row] == done
    }

    columns[pairing.owner(column)] = column
  }

  columns
}

// Whether `owners` gives a column to each of the rows that's in no bottleneck.
pub spec fn places_the_rest(
  owners: [Int?],
  size: Size,
  rows: [Int],
  found: [Bottleneck],
  cost: fn(Int, Int) -> Int?,
) -> Bool {
  are_allowed(owners, size, cost) and every row in rows {
    owners.has(row) or any bottleneck in found { bottleneck.rows.has(row) }
  }
}

// Pairs as many of `rows` as it can, in order. Returns a bottleneck for each row that's left over,
// made of it and the earlier rows that could make room for it. Bottlenecks may share those.
pub fn bottlenecks(size: Size, rows: [Int], cost: fn(Int, Int) -> Int?) -> List<Bottleneck> {
  proved require rows.all_distinct(row => row)
  claim every bottleneck in result {
    bottleneck.is_real(size, cost) and every row in bottleneck.rows { rows.has(row) }
  }

  claim any owners: List<Int?> { places_the_rest(owners, size, rows, result, cost) }

  var pairing = Pairing(size), found = List<Bottleneck>()
  for index, row in rows {
    invariant places_the_rest(pairing.owners, size, rows[..index], found, cost)
    invariant every owner in pairing.owners {
      if owner is some(added) { rows[..index].has(added) }
    }

    pairing.add_row(row, cost) catch bottleneck { found.push(bottleneck) }
  }

  found
}

fn Pairing.new(size: Size) -> Pairing {
  Pairing {
    row_prices: List.filled(size, i128(0)),
    column_prices: List.filled(size, i128(0)),
    owners: List.filled(size, none),
  }
}

fn Pairing.owner(self, column: Int) -> Int { @owners[column] else panic("the column is taken") }

// Finds the cheapest chain of rows that each move over, by Dijkstra's search, to make room. If
// there's none, it fails and changes nothing.
fn Pairing.add_row(edit self, new_row: Int, cost: fn(Int, Int) -> Int?) {
  proved require are_allowed(@owners, @owners.size, cost),
    are_distinct(@owners),
    not @owners.has(new_row)
  claim @owners.size == old @owners.size
  claim if succeeds {
    are_allowed(@owners, @owners.size, cost)
      and are_distinct(@owners)
      and adds(old @owners, new_row, @owners)
  }

  claim if fails bottleneck {
    @owners == old @owners
      and bottleneck.is_real(@owners.size, cost)
      and bottleneck.rows.has(new_row)
      and every row in bottleneck.rows { row == new_row or @owners.has(row) }
  }

  size = @owners.size
  var distances = List.filled(size, unreached), came_from: List<Int?> = List.filled(size, none)
  var open = List.filled_by(size, column => column), settled = List<Int>()
  var row = new_row, distance = i128(0)
  spec var ranks = List.filled(size, size)
  spec var scanned = List<Int>()
  loop {
    invariant are_ranked(size, open, settled, ranks)
    invariant every column in settled {
      @owners[column] is not none and distances[column] != unreached
    }

    invariant scanned + [row] == [new_row] + settled.map(column => @owners[column] else 0)
    invariant mover(@owners, new_row, settled.last()) == row
    invariant are_chains(@owners, size, new_row, scanned, ranks, distances, came_from, cost)

    nearest = @relax(row, distance, settled.last(), open, edit distances, edit came_from, cost)
    spec scanned = scanned + [row]
    prove are_chains(@owners, size, new_row, scanned, ranks, distances, came_from, cost)

    column = open.remove(nearest)
    distance = distances[column]
    if distance == unreached {
      prove every each in 0..size { (distances[each] == unreached) != settled.has(each) }
      rows = settled.map(taken => @owner(taken)) + [new_row]
      prove every i in 0..settled.size { @owners[settled[i]] == rows[i] }
      prove settled.all_distinct(each => each)
      prove rows.all_distinct(each => each)
      prove Bottleneck { rows, columns: settled }.is_real(size, cost)
      fail Bottleneck { rows: rows.sorted(), columns: settled.sorted() }
    }

    spec ranks = ranks.with_item_at(column, settled.size)
    row = @owners[column] else {
      @reprice(new_row, settled, distances, distance)
      @move_over(new_row, column, came_from, proof_only(ranks))
      return
    }

    settled.push(column)
  }
}

// Shortens the chains to the open columns by way of `row`, which would leave the column `via`.
// Returns the index in `open` of the nearest. A large company spends most of its time here.
inline fn Pairing.relax(
  self,
  row: Int,
  distance: i128,
  via: Int?,
  open: [Int],
  edit distances: [i128],
  edit came_from: [Int?],
  cost: fn(Int, Int) -> Int?,
) -> Int {
  proved require distances.size == came_from.size, open.all_distinct(column => column)
  proved require every column in open { 0 <= column < distances.size }
  claim every column in 0..distances.size {
    distances[column] == (old distances)[column] and came_from[column] == (old came_from)[column]
      or open.has(column)
        and distances[column] != unreached
        and came_from[column] == via
        and cost(row, column) is not none
  }

  claim every column in open { distances[column] != unreached or cost(row, column) is none }

  claim every column in open {
    0 <= result < open.size and distances[open[result]] <= distances[column]
  }

  var nearest = 0
  for index, column in open {
    if cost(row, column) is some(direct) {
      through_row: Distance = distance + direct - @row_prices[row] - @column_prices[column]
      if through_row < distances[column] {
        distances[column] = through_row
        came_from[column] = via
      }
    }

    if distances[column] < distances[open[nearest]] { nearest = index }
  }

  nearest
}

fn Pairing.reprice(edit self, new_row: Int, settled: [Int], distances: [i128], total: i128) {
  claim @owners == old @owners

  @row_prices[new_row] += total
  for column in settled {
    row = @owner(column)
    @row_prices[row] += total - distances[column]
    @column_prices[column] -= total - distances[column]
  }
}

fn Pairing.move_over(
  edit self,
  new_row: Int,
  free_column: Int,
  came_from: [Int?],
  ranks: ProofOnly<List<Int>>,
) {
  proved require came_from.size == ranks.size == @owners.size, 0 <= free_column < @owners.size
  proved require @owners[free_column] is none, ranks[free_column] < ranks.size
  proved require are_distinct(@owners), not @owners.has(new_row)
  proved require every column, rank in ranks {
    if rank < ranks.size { is_link(@owners, ranks, column, came_from[column]) }
  }

  claim @owners.size == old @owners.size
    and are_distinct(@owners)
    and adds(old @owners, new_row, @owners)
  claim every column, owner in @owners {
    owner == (old @owners)[column]
      or ranks[column] < ranks.size and owner == mover(old @owners, new_row, came_from[column])
  }

  var column = free_column
  while came_from[column] is some(previous) {
    invariant 0 <= column < @owners.size == ranks.size
      and @owners[column] is none
      and ranks[column] < ranks.size
    invariant every each, owner in @owners {
      each == column
        or owner == (old @owners)[each]
        or ranks[column] < ranks[each] < ranks.size
          and owner == mover(old @owners, new_row, came_from[each])
    }

    @owners.swap(column, previous)
    column = previous
  }

  @owners[column] = new_row
}
