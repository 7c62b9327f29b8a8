// What's true of a pairing and of the search for a chain, as it goes along.
part of matching

spec fn are_distinct(owners: [Int?]) -> Bool {
  every a in 0..owners.size {
    every b in 0..a { owners[a] is none or owners[a] != owners[b] }
  }
}

// Whether the rows that have a column now are those that had one before, and the new one.
spec fn adds(was: [Int?], new_row: Int, now: [Int?]) -> Bool {
  now.has(new_row)
    and (every owner in was { owner is none or now.has(owner) })
    and every owner in now { owner is none or owner == new_row or was.has(owner) }
}

// Every column is open or settled. Its rank is its index in `settled`, or `size` if it's open.
spec fn are_ranked(size: Int, open: [Int], settled: [Int], ranks: [Int]) -> Bool {
  ranks.size == size == open.size + settled.size
    and open.all_distinct(column => column)
    and (every column in open { 0 <= column < size and ranks[column] == size })
    and (every rank, column in settled { 0 <= column < size and ranks[column] == rank })
    and every column, rank in ranks {
      if rank == size { open.has(column) } else { settled.get(rank) == column }
    }
}

// The row that would move into a column, if the chain comes to it from `previous`.
spec fn mover(owners: [Int?], new_row: Int, previous: Int?) -> Int? {
  column = previous else return new_row
  if 0 <= column < owners.size { owners[column] } else { none }
}

// A chain only leads back to columns that were settled earlier, so it has no loop.
spec fn is_link(owners: [Int?], ranks: [Int], column: Int, previous: Int?) -> Bool {
  earlier = previous else return true
  0 <= column < ranks.size == owners.size
    and 0 <= earlier < ranks.size
    and ranks[earlier] < ranks[column]
    and owners[earlier] is not none
}

// A column is unreached only if none of the `scanned` rows may take it. Otherwise its chain ends
// with a row that may.
spec fn are_chains(
  owners: [Int?],
  size: Size,
  new_row: Int,
  scanned: [Int],
  ranks: [Int],
  distances: [i128],
  came_from: [Int?],
  cost: fn(Int, Int) -> Int?,
) -> Bool {
  distances.size == size and came_from.size == size and every column in 0..size {
    if distances[column] == unreached {
      every row in scanned { cost(row, column) is none }
    } else {
      is_link(owners, ranks, column, came_from[column])
        and mover(owners, new_row, came_from[column]) is some(row)
        and cost(row, column) is not none
    }
  }
}
