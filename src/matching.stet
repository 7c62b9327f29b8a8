// Pairs rows with columns at the least total cost, by the Hungarian method. The graph library's
// version can't forbid a pair or say why it's stuck, and a squared distance doesn't fit its costs.

// Why there's no pairing: these rows may only take these columns, which are one too few. Both lists
// are sorted.
pub data Shortage { rows: List<Int>, columns: List<Int> }

// No cost is less than its row's price plus its column's, and each pair so far costs just that.
type Pairing { row_prices: List<i128>, column_prices: List<i128>, owners: List<Int?> }

// Returns each row's column. A cost is none if that pair is forbidden.
pub fn cheapest(size: Size, cost: fn(Int, Int) -> Int?) -> List<Int> {
  claim if succeeds { result.size == size }

  var pairing = Pairing(size)
  for row in 0..size { pairing.add_row(row, cost) }

  var columns = List.filled(size, 0)
  for column in 0..size { columns[pairing.owner(column)] = column }
  columns
}

// Pairs as many of `rows` as it can, in order. Returns a shortage for each row that's left over,
// made of it and the earlier rows that could make room for it. Shortages may share those.
pub fn shortages(size: Size, rows: [Int], cost: fn(Int, Int) -> Int?) -> List<Shortage> {
  var pairing = Pairing(size), found = List<Shortage>()
  for row in rows {
    pairing.add_row(row, cost) catch shortage { found.push(shortage) }
  }

  found
}

fn Pairing.new(size: Size) -> Pairing {
  Pairing {
    row_prices: List.filled(size, i128(0)),
    column_prices: List.filled(size, i128(0)),
    owners: List.filled(size, none),
  }
}

fn Pairing.owner(self, column: Int) -> Int { @owners[column] else panic("the column is taken") }

// Finds the cheapest chain of rows that each move over, by Dijkstra's search, to make room. If
// there's none, it fails and changes nothing.
fn Pairing.add_row(edit self, new_row: Int, cost: fn(Int, Int) -> Int?) {
  size = @owners.size
  unreached = i128.max_value()
  var distances = List.filled(size, unreached), came_from: List<Int?> = List.filled(size, none)
  var open = List.filled_by(size, column => column), settled = List<Int>()
  var row = new_row, distance = i128(0)
  loop {
    var nearest = 0
    for index, column in open {
      if cost(row, column) is some(direct) {
        through_row = distance + direct - @row_prices[row] - @column_prices[column]
        if through_row < distances[column] {
          distances[column] = through_row
          came_from[column] = settled.last()
        }
      }

      if distances[column] < distances[open[nearest]] { nearest = index }
    }

    column = open.remove(nearest)
    distance = distances[column]
    if distance == unreached {
      rows = settled.map(taken => @owner(taken)) + [new_row]
      fail Shortage { rows: rows.sorted(), columns: settled.sorted() }
    }

    row = @owners[column] else {
      @reprice(new_row, settled, distances, distance)
      @move_over(new_row, column, came_from)
      return
    }

    settled.push(column)
  }
}

fn Pairing.reprice(edit self, new_row: Int, settled: [Int], distances: [i128], total: i128) {
  @row_prices[new_row] += total
  for column in settled {
    row = @owner(column)
    @row_prices[row] += total - distances[column]
    @column_prices[column] -= total - distances[column]
  }
}

fn Pairing.move_over(edit self, new_row: Int, free_column: Int, came_from: [Int?]) {
  var column = free_column
  while came_from[column] is some(previous) {
    @owners[column] = @owners[previous]
    column = previous
  }

  @owners[column] = new_row
}
