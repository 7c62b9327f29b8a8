import random

// The model tries every way to pair the rows from `row` on.
fn least_total(costs: [List<Int?>], row: Int, taken: [Int]) -> Int? {
  if row == costs.size { return 0 }
  var totals = List<Int>()
  for column, cost in costs[row] {
    if cost is some(here) and not taken.has(column) {
      if least_total(costs, row + 1, taken + [column]) is some(rest) { totals.push(here + rest) }
    }
  }

  totals.min()
}

test "finds the cheapest pairing, or a true reason why there's none" (seed: u64) {
  var rng = random.new(seed)
  size = rng.between(0, 6)
  forbidden = rng.float()
  most = if rng.chance(0.5) { 3 } else { 1 << 59 }
  costs: List<List<Int?>> = List.filled_by(size, _ => List.filled_by(size, _ => {
    if rng.chance(forbidden) { none } else { rng.below(most) }
  }))

  columns = cheapest(size, (row, column) => costs[row][column]) catch shortage {
    expect least_total(costs, 0, []) is none
    expect Set.of(shortage.rows).size == shortage.columns.size + 1
    for row in shortage.rows {
      for column, cost in costs[row] { expect cost is none or shortage.columns.has(column) }
    }

    return
  }

  expect columns.sorted() == List.filled_by(size, column => column)
  var total = 0
  for row, column in columns { total += costs[row][column] else panic("it's forbidden") }
  expect least_total(costs, 0, []) == total
}
