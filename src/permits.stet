// Who may take which spot of a formation.

// Someone for whom a spot can be kept. Dancers go by their indexes in the show.
pub data Keeper { name: Text, who: Who }

pub type Who = dancer(Int) | group(is_member: List<Bool>)

pub fn Keeper.includes(self, dancer: Int) -> Bool {
  match @who {
    :dancer(one) => one == dancer
    :group(is_member) => is_member.get(dancer) == true
  }
}

// `keepers` has an item for each spot, which is none for a plain one.
pub fn is_any_kept(keepers: [Keeper?]) -> Bool { keepers.any(keeper => keeper is not none) }

pub spec fn may_take(keepers: [Keeper?], dancer: Int, spot: Int) -> Bool {
  opaque
  every index, keeper in keepers {
    if keeper is some(kept) {
      match kept.who {
        :dancer(one) => (one == dancer) == (index == spot)
        :group(is_member) => index != spot or is_member.get(dancer) == true
      }
    }
  }
}

// `barred` has a row of spots for each dancer, or no rows if anyone may take any spot.
pub data Permits { barred: List<List<Bool>> = [] }

pub fn Permits.new(keepers: [Keeper?]) -> Permits {
  claim result.are_for(keepers)
  claim result.are_open() == every keeper in keepers { keeper is none }

  if not is_any_kept(keepers) { return Permits {} }
  Permits { barred: List.filled_by(keepers.size, dancer => barred_spots(keepers, dancer)) }
}

fn barred_spots(keepers: [Keeper?], dancer: Int) -> List<Bool> {
  claim result.size == keepers.size
  claim every spot in 0..keepers.size { result[spot] != may_take(keepers, dancer, spot) }

  spots = List.filled_by(keepers.size, spot => spot)
  own = spots.filter(
    spot => keepers[spot] is some(kept) and kept.who is :dancer(one) and one == dancer
  )
  spots.map(spot => {
    own.any(other => other != spot) or keepers[spot] is some(kept) and not kept.includes(dancer)
  })
}

pub spec fn Permits.are_for(self, keepers: [Keeper?]) -> Bool {
  every dancer in 0..keepers.size {
    every spot in 0..keepers.size { @allow(dancer, spot) == may_take(keepers, dancer, spot) }
  }
}

pub fn Permits.allow(self, dancer: Int, spot: Int) -> Bool {
  not (0 <= dancer < @barred.size and 0 <= spot < @barred[dancer].size and @barred[dancer][spot])
}

pub fn Permits.are_open(self) -> Bool { @barred.is_empty() }

// Returns what both allow, in a formation of `size` spots.
pub fn Permits.within(self, other: Permits, size: Size) -> Permits {
  claim every dancer in 0..size {
    every spot in 0..size {
      result.allow(dancer, spot) == (@allow(dancer, spot) and other.allow(dancer, spot))
    }
  }

  Permits {
    barred: List.filled_by(
      size,
      dancer => List.filled_by(
        size,
        spot => not (@allow(dancer, spot) and other.allow(dancer, spot)),
      ),
    ),
  }
}
