// Says which trips there are, and in what order.

part of travel

// Each trip follows roads and is within range, and no route that's within range is missed or
// costs less.
pub spec fn are_cheapest(trips: [Trip], center: Int, range: Size?, links: [Link]) -> Bool {
  (every trip in trips {
    is_in_range(trip.cost, range) and has_route(links, trip.origin, center, trip.cost)
  })
    and every route: Route {
      if route.leads_to(center, links) and is_in_range(route.cost(), range) {
        any trip in trips { trip.origin == route.origin and trip.cost <= route.cost() }
      }
    }
}

// The cheapest are first, and each is from a different one of `count` settlements.
pub spec fn are_trips_cheapest_first(trips: [Trip], count: Int) -> Bool {
  (every trip in trips { trip.origin < count }) and every j in 0..trips.size {
    every i in 0..j {
      trips[i].cost <= trips[j].cost and trips[i].origin != trips[j].origin
    }
  }
}

// Whether trips that were found as far as `found` include all those within `range`.
pub spec fn covers(found: Size?, range: Size?) -> Bool {
  if range is some(limit) { is_in_range(limit, found) } else { found is none }
}

// The trip from `origin` to `center`, if there's one within `range`.
pub spec fn Travel.trip(self, origin: Int, center: Int, range: Size?) -> Trip? {
  trips = try @trips.get(center)
  trips.first_where(trip => trip.origin == origin and is_in_range(trip.cost, range))
}

pub spec fn has_trip_from(trips: [Trip], origin: Int) -> Bool {
  any trip in trips { trip.origin == origin }
}
