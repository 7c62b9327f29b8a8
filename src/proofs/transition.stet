// What follows from a transition's obstacles.
part of transition

proof fn crowd_leaves_one_out(transition: Transition, crowd: matching.Shortage, owners: [Int?]) {
  require is_crowd(transition, crowd)
  claim not places_the_unnamed(owners, transition, [])

  if places_the_unnamed(owners, transition, []) {
    prove every dancer in crowd.rows { 0 <= dancer < transition.from.size }
    prove every dancer in crowd.rows {
      0 <= spot_of(owners, dancer) < owners.size and owners[spot_of(owners, dancer)] == dancer
    }

    pigeonhole(crowd.rows, dancer => spot_of(owners, dancer), crowd.columns)
  }
}

spec fn spot_of(owners: [Int?], dancer: Int) -> Int {
  owners.find_where(owner => owner == dancer) else 0
}
