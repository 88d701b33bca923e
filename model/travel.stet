// Finds who can reach each center, and how much the journey puts them off.

import ./routes { Link, Route, Search, has_route, is_in_range, is_within }

// The cheapest journey from `origin` to some center. `ease` multiplies that center's pull.
pub data Trip { origin: Size, cost: Int, ease: F64 }

// For each center, the trips that lead to it, cheapest first.
pub type Travel {
  pub readonly trips: List<List<Trip>>,
  pub readonly links: ProofOnly<List<Link>>,
  pub readonly range: ProofOnly<Size?>,
}
  claim every center, trips in @trips { are_cheapest(trips, center, @range, @links) }
  claim every trips in @trips { are_trips_cheapest_first(trips, @trips.size) }

// Each trip follows roads and is within range, and no route that's within range is missed or
// costs less.
pub spec fn are_cheapest(trips: [Trip], center: Int, range: Size?, links: [Link]) -> Bool {
  (every trip in trips {
    is_in_range(trip.cost, range) and has_route(links, trip.origin, center, trip.cost)
  })
    and every route: Route {
      if route.leads_to(center, links) and is_in_range(route.cost(), range) {
        any trip in trips { trip.origin == route.origin and trip.cost <= route.cost() }
      }
    }
}

// The cheapest are first, and each is from a different one of `count` settlements.
pub spec fn are_trips_cheapest_first(trips: [Trip], count: Int) -> Bool {
  (every trip in trips { trip.origin < count }) and every j in 0..trips.size {
    every i in 0..j {
      trips[i].cost <= trips[j].cost and trips[i].origin != trips[j].origin
    }
  }
}

// Keeps the trips that cost no more than `range`, or all of them if it's none.
pub fn Travel.new(count: Size, links: [Link], range: Size?, ease_of: fn(Int) -> F64) -> Travel {
  claim result.trips.size == count and result.links == links and result.range == range
  claim every trips in result.trips {
    every trip in trips { identical(trip.ease, ease_of(trip.cost)) }
  }

  var search = Search.new(count, links), trips = List<List<Trip>>()
  for center in 0..count {
    invariant every done in trips { are_trips_cheapest_first(done, count) }

    fares = search.fares_to(center, range)
    trips.push(fares.map(fare => Trip {
      origin: fare.origin,
      cost: fare.cost,
      ease: ease_of(fare.cost),
    }))
  }

  Travel { trips, links: proof_only(links), range: proof_only(range) }
}

// Whether trips that were found as far as `found` include all those within `range`.
pub spec fn covers(found: Size?, range: Size?) -> Bool {
  if range is some(limit) { is_in_range(limit, found) } else { found is none }
}

// The trip from `origin` to `center`, if there's one within `range`.
pub spec fn Travel.trip(self, origin: Int, center: Int, range: Size?) -> Trip? {
  trips = try @trips.get(center)
  trips.first_where(trip => trip.origin == origin and is_in_range(trip.cost, range))
}

pub spec fn has_trip_from(trips: [Trip], origin: Int) -> Bool {
  any trip in trips { trip.origin == origin }
}

// The trips to a center that cost no more than `range`, including the one from the center itself.
pub fn Travel.trips_to(self, center: Size, range: Size?) -> [Trip] {
  claim if covers(@range, range) { are_cheapest(result, center, range, @links) }
  claim every trip in result { identical(@trip(trip.origin, center, range), some(trip)) }
  claim every origin: Int {
    has_trip_from(result, origin) == (@trip(origin, center, range) is not none)
  }

  claim are_trips_cheapest_first(result, @trips.size)

  trips = @trips[center][..]
  trips[..trips.partition_point(trip => is_within(trip.cost, range))]
}
