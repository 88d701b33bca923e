// Shows that the search's fares are those of real routes, and that it misses none.

part of routes

proof fn stays_home(links: [Link], center: Size) {
  claim has_route(links, center, center, 0)

  route = Route { origin: center, legs: [] }
  prove route.leads_to(center, links) and route.cost() == 0
}

proof fn one_more_leg(links: [Link], leg: Link, center: Int, cost: Int) {
  require is_road(leg, links), has_route(links, leg.to, center, cost)
  claim has_route(links, leg.from, center, cost + leg.cost)

  prove every rest: Route {
    if rest.origin == leg.to and rest.leads_to(center, links) and rest.cost() == cost {
      has_route(links, leg.from, center, cost + leg.cost)
    }
  } by {
    route = Route { origin: leg.from, legs: [leg] + rest.legs }
    prove route.legs[1..] == rest.legs
    prove route.leads_to(center, links) and route.cost() == cost + leg.cost
  }
}

// If no road improves on the fares, then no route does.
proof fn covers_route(fares: [Fare], route: Route, center: Int, range: Size?, links: [Link]) {
  require has_fare_up_to(fares, center, 0)
  require every fare in fares {
    every leg: Link {
      if is_road(leg, links)
          and leg.to == fare.origin
          and is_in_range(fare.cost + leg.cost, range) {
        has_fare_up_to(fares, leg.from, fare.cost + leg.cost)
      }
    }
  }

  require route.leads_to(center, links), is_in_range(route.cost(), range)
  decreases route.legs.size
  claim has_fare_up_to(fares, route.origin, route.cost())

  if route.legs.first() is some(leg) {
    rest = Route { origin: leg.to, legs: route.legs[1..] }
    covers_route(fares, rest, center, range, links)
  }
}
