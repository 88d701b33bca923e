// Says what a route is, and what the search knows of its fares.

part of routes

// A journey from `origin`. Each leg is written in the direction of travel.
pub spec data Route { origin: Int, legs: List<Link> }

pub spec fn Route.cost(self) -> Int { @legs.sum(leg => leg.cost) }

// Whether each leg is a road that starts where the last one ended, and they end at `center`.
pub spec fn Route.leads_to(self, center: Int, links: [Link]) -> Bool {
  decreases @legs.size

  leg = @legs.first() else return @origin == center
  leg.from == @origin
    and is_road(leg, links)
    and Route { origin: leg.to, legs: @legs[1..] }.leads_to(center, links)
}

spec fn is_road(leg: Link, links: [Link]) -> Bool {
  any link in links {
    link == leg or (link.from == leg.to and link.to == leg.from and link.cost == leg.cost)
  }
}

pub spec fn has_route(links: [Link], origin: Int, center: Int, cost: Int) -> Bool {
  any route: Route {
    route.origin == origin and route.leads_to(center, links) and route.cost() == cost
  }
}

pub spec fn is_in_range(cost: Int, range: Size?) -> Bool {
  if range is some(limit) { cost <= limit } else { true }
}

// Whether `origin` has a fare of `cost` or less.
pub spec fn has_fare_up_to(fares: [Fare], origin: Int, cost: Int) -> Bool {
  any fare in fares { fare.origin == origin and fare.cost <= cost }
}

spec fn are_arrivals(arrivals: [List<Link>], links: [Link]) -> Bool {
  (every place, legs in arrivals {
    every leg in legs { leg.to == place and is_road(leg, links) }
  })
    and every leg: Link {
      if is_road(leg, links) { leg.to < arrivals.size and arrivals[leg.to].has(leg) }
    }
}

pub spec fn Search.count(self) -> Int { @arrivals.size }

// Each is within range, and is what some route costs.
spec fn are_route_costs_in_range(fares: [Fare], center: Int, range: Size?, links: [Link]) -> Bool {
  every fare in fares {
    is_in_range(fare.cost, range) and has_route(links, fare.origin, center, fare.cost)
  }
}

// The cheapest are first, and no two have the same origin.
spec fn are_fares_cheapest_first(fares: [Fare]) -> Bool {
  every j in 0..fares.size {
    every i in 0..j {
      fares[i].cost <= fares[j].cost and fares[i].origin != fares[j].origin
    }
  }
}

spec fn has_fare_from(fares: [Fare], origin: Int) -> Bool {
  any fare in fares { fare.origin == origin }
}

// No cost that was noted has been lost: it has been found or beaten, or it's still in the queue.
spec fn are_found_or_queued(least_costs: [Int?], found: [Fare], queue: [Fare]) -> Bool {
  every place, least in least_costs {
    if least is some(cost) {
      has_fare_up_to(found, place, cost) or has_fare_up_to(queue, place, cost)
    }
  }
}

spec fn is_at_most(least_costs: [Int?], place: Size, cost: Int) -> Bool {
  place < least_costs.size and least_costs[place] is some(least) and least <= cost
}

// Each way to add one of these legs to a fare of `cost` has been tried, if it's within range.
spec fn are_offered(legs: [Link], cost: Int, range: Size?, least_costs: [Int?]) -> Bool {
  every leg in legs {
    if is_in_range(cost + leg.cost, range) { is_at_most(least_costs, leg.from, cost + leg.cost) }
  }
}
