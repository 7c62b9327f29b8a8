import random

// The model tries every way to pair the rows from `row` on.
fn least_total(costs: [List<Int?>], row: Int, taken: [Int]) -> Int? {
  if row == costs.size { return 0 }
  var totals = List<Int>()
  for column, cost in costs[row] {
    if cost is some(here) and not taken.has(column) {
      if least_total(costs, row + 1, taken + [column]) is some(rest) { totals.push(here + rest) }
    }
  }

  totals.min()
}

fn random_costs(seed: u64) -> List<List<Int?>> {
  var rng = random.new(seed)
  size = rng.between(0, 6)
  forbidden = rng.float()
  most = if rng.chance(0.5) { 3 } else { 1 << 59 }
  List.filled_by(size, _ => List.filled_by(size, _ => {
    if rng.chance(forbidden) { none } else { rng.below(most) }
  }))
}

test "finds the cheapest pairing, or a true reason why there's none" (seed: u64) {
  costs = random_costs(seed)
  size = costs.size
  columns = cheapest(size, (row, column) => costs[row][column]) catch bottleneck {
    expect least_total(costs, 0, []) is none
    expect Set.of(bottleneck.rows).size == bottleneck.columns.size + 1
    for row in bottleneck.rows {
      for column, cost in costs[row] { expect cost is none or bottleneck.columns.has(column) }
    }

    return
  }

  expect columns.sorted() == List.filled_by(size, column => column)
  var total = 0
  for row, column in columns { total += costs[row][column] else panic("it's forbidden") }
  expect least_total(costs, 0, []) == total
}

test "finds a true bottleneck for each row that the rows before it leave no room for" (seed: u64) {
  costs = random_costs(seed)
  rows = List.filled_by(costs.size, row => row).filter(row => row != 2)
  var paired = List<List<Int?>>(), left_over = List<Int>()
  for row in rows {
    has_room = least_total(paired + [costs[row]], 0, []) is not none
    if has_room { paired.push(costs[row]) } else { left_over.push(row) }
  }

  found = bottlenecks(costs.size, rows, (row, column) => costs[row][column])
  expect found.filter_map(bottleneck => bottleneck.rows.last()) == left_over
  for bottleneck in found {
    expect Set.of(bottleneck.rows).size == bottleneck.columns.size + 1
    for row in bottleneck.rows {
      expect rows.has(row)
      for column, cost in costs[row] { expect cost is none or bottleneck.columns.has(column) }
    }
  }
}
