// The model tries every way to pair the rows that have no column yet, with `pair` among them.
fn least_total(costs: Costs, pair: (Int, Int)?, taken: [Int] = []) -> Int? {
  row = taken.size
  if row == costs.size { return 0 }
  List
    .filled_by(costs.size, column => column)
    .filter_map(column => {
      if taken.has(column) or pair is some((place, spot)) and (row == place) != (column == spot) {
        return none
      }

      costs[row][column] + (try least_total(costs, pair, taken + [column]))
    })
    .min()
}

test "a surcharge is just what its pair adds to the cheapest pairing" (seed: u64) {
  var rng = random.new(seed)
  size = rng.between(1, 5)
  most = each(3, 1 << 55)
  costs = List.filled_by(size, _ => List.filled_by(size, _ => rng.below(most)))
  least = least_total(costs, none) else panic("no pair is forbidden")
  for place, row in surcharges(costs) {
    for spot, extra in row { expect least_total(costs, (place, spot)) == least + extra }
  }
}
