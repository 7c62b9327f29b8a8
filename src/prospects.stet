// Follows each dancer alone through the formations, to see which spots they could ever get to.
import ./geometry { Point }
import ./matching
import ./permits { Permits }
import ./show { Formation, Limits, Show }

// Returns true if the spots of the formation at `index` couldn't be shared out even if everyone had
// their pick of the earlier ones.
pub fn rule_out(show: Show, index: Int) -> Bool {
  var places: List<List<Point>> = show.dancers.map(dancer => [dancer.start])
  for next in 0..=index {
    permits = Permits(show.keepers[next])
    places = List.filled_by(places.size, dancer => {
      next_places(show.limits, show.formations[next], permits, dancer, places[dancer])
    })
  }

  spots = show.formations[index].spots
  costs: List<List<Int?>> =
    places.map(own => spots.map(spot => if own.has(spot) { some(0) } else { none }))
  _ = matching.cheapest(spots.size, (dancer, spot) => try costs.get(dancer)?.get(spot)) catch _ {
    return true
  }

  false
}

fn next_places(
  limits: Limits,
  formation: Formation,
  permits: Permits,
  dancer: Int,
  from: [Point],
) -> List<Point> {
  var found = List<Point>()
  for spot, to in formation.spots {
    if permits.allow(dancer, spot)
        and from.any(place => limits.can_reach(place, to, formation.counts)) {
      found.push(to)
    }
  }

  found
}
