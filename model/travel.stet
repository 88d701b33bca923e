// Finds who can reach each center, and how much the journey puts them off.

part terms/travel

import ./routes { Link, Route, Search, has_route, is_in_range, is_within }

// The cheapest journey from `origin` to some center. `ease` multiplies that center's pull.
pub data Trip { origin: Size, cost: Int, ease: F64 }

// For each center, the trips that lead to it, cheapest first.
pub type Travel {
  pub readonly trips: List<List<Trip>>,
  pub readonly links: ProofOnly<List<Link>>,
  pub readonly range: ProofOnly<Size?>,
}
  claim every center, trips in @trips { are_cheapest(trips, center, @range, @links) }
  claim every trips in @trips { are_trips_cheapest_first(trips, @trips.size) }

// Keeps the trips that cost no more than `range`, or all of them if it's none.
pub fn Travel.new(count: Size, links: [Link], range: Size?, ease_of: fn(Int) -> F64) -> Travel {
  claim result.trips.size == count and result.links == links and result.range == range
  claim every trips in result.trips {
    every trip in trips { identical(trip.ease, ease_of(trip.cost)) }
  }

  var search = Search.new(count, links), trips = List<List<Trip>>()
  for center in 0..count {
    invariant every done in trips { are_trips_cheapest_first(done, count) }

    fares = search.fares_to(center, range)
    trips.push(fares.map(fare => Trip {
      origin: fare.origin,
      cost: fare.cost,
      ease: ease_of(fare.cost),
    }))
  }

  Travel { trips, links: proof_only(links), range: proof_only(range) }
}

// The trips to a center that cost no more than `range`, including the one from the center itself.
pub fn Travel.trips_to(self, center: Size, range: Size?) -> [Trip] {
  claim if covers(@range, range) { are_cheapest(result, center, range, @links) }
  claim every trip in result { identical(@trip(trip.origin, center, range), some(trip)) }
  claim every origin: Int {
    has_trip_from(result, origin) == (@trip(origin, center, range) is not none)
  }

  claim are_trips_cheapest_first(result, @trips.size)

  trips = @trips[center][..]
  trips[..trips.partition_point(trip => is_within(trip.cost, range))]
}
