// Says what a route is, and finds the cheapest ones to a center by Dijkstra's algorithm. The
// package graph has such a search too, but its claims don't say what it finds.

part proofs/routes

// A two-way road between two settlements, which are given by number.
pub data Link { from: Size, to: Size, cost: u32 }

// A journey from `origin`. Each leg is written in the direction of travel.
pub spec data Route { origin: Int, legs: List<Link> }

pub spec fn Route.cost(self) -> Int { @legs.sum(leg => leg.cost) }

// Whether each leg is a road that starts where the last one ended, and they end at `center`.
pub spec fn Route.leads_to(self, center: Int, links: [Link]) -> Bool {
  decreases @legs.size

  leg = @legs.first() else return @origin == center
  leg.from == @origin
    and is_road(leg, links)
    and Route { origin: leg.to, legs: @legs[1..] }.leads_to(center, links)
}

spec fn is_road(leg: Link, links: [Link]) -> Bool {
  any link in links {
    link == leg or (link.from == leg.to and link.to == leg.from and link.cost == leg.cost)
  }
}

pub spec fn has_route(links: [Link], origin: Int, center: Int, cost: Int) -> Bool {
  any route: Route {
    route.origin == origin and route.leads_to(center, links) and route.cost() == cost
  }
}

pub spec fn is_in_range(cost: Int, range: Size?) -> Bool {
  if range is some(limit) { cost <= limit } else { true }
}

pub fn is_within(cost: Int, range: Size?) -> Bool {
  claim result == is_in_range(cost, range)

  cost <= (range else return true)
}

// A settlement, and what some route from it to the center costs.
pub data Fare { origin: Size, cost: Int }

// Whether `origin` has a fare of `cost` or less.
pub spec fn has_fare_up_to(fares: [Fare], origin: Int, cost: Int) -> Bool {
  any fare in fares { fare.origin == origin and fare.cost <= cost }
}

// For each settlement, the roads that arrive there.
fn arrivals_of(count: Size, links: [Link]) -> List<List<Link>> {
  claim result.size == count
  claim are_arrivals(result, links)

  var arrivals = List.filled(count, List<Link>())
  for link in links {
    arrivals[link.to].push(link)
    arrivals[link.from].push(Link { from: link.to, to: link.from, cost: link.cost })
  }

  arrivals
}

spec fn are_arrivals(arrivals: [List<Link>], links: [Link]) -> Bool {
  (every place, legs in arrivals {
    every leg in legs { leg.to == place and is_road(leg, links) }
  })
    and every leg: Link {
      if is_road(leg, links) { leg.to < arrivals.size and arrivals[leg.to].has(leg) }
    }
}

// The searches of one map share these lists, so that each takes time only for what's in range.
pub type Search {
  pub readonly links: ProofOnly<List<Link>>,
  arrivals: List<List<Link>>,
  least_costs: List<Int?>,
  is_found: List<Bool>,
}
  claim are_arrivals(@arrivals, @links)
  claim every cost in @least_costs { cost is none }
  claim every is_found in @is_found { not is_found }

pub spec fn Search.count(self) -> Int { @arrivals.size }

pub fn Search.new(count: Size, links: [Link]) -> Search {
  claim result.links == links and result.count() == count

  Search {
    links: proof_only(links),
    arrivals: arrivals_of(count, links),
    least_costs: List.filled(count, none),
    is_found: List.filled(count, false),
  }
}

// Each settlement that's within range of the center, with its least cost, cheapest first.
pub fn Search.fares_to(edit self, center: Size, range: Size?) -> List<Fare> {
  claim terminates
  claim @links == old @links
  claim are_route_costs_in_range(result, center, range, @links)
  claim every route: Route {
    if route.leads_to(center, @links) and is_in_range(route.cost(), range) {
      has_fare_up_to(result, route.origin, route.cost())
    }
  }

  claim are_fares_cheapest_first(result)
  claim @count() == (old self).count() and every fare in result { fare.origin < @count() }

  var found = List<Fare>(), queue = Heap<Fare>()
  proof stays_home(@links, center)
  offer(edit queue, edit @least_costs, Fare { origin: center, cost: 0 })
  loop {
    decreases (@is_found.count(is_found => not is_found), queue.size)
    invariant is_heap(queue.items(), is_cheaper)
    invariant are_fares_cheapest_first(found)
    invariant every done in found {
      every waiting in queue.items() { done.cost <= waiting.cost }
    }

    invariant are_route_costs_in_range(found, center, range, @links)
      and are_route_costs_in_range(queue.items(), center, range, @links)
    invariant every place, is_found in @is_found { is_found == has_fare_from(found, place) }
    invariant are_found_or_queued(@least_costs, found, queue.items())
    invariant is_at_most(@least_costs, center, 0)
    invariant every done in found {
      done.origin < @arrivals.size
        and are_offered(@arrivals[done.origin], done.cost, range, @least_costs)
    }

    fare = queue.pop(is_cheaper) else break
    if @is_found[fare.origin] { continue }
    @is_found[fare.origin] = true
    found.push(fare)

    for at, leg in @arrivals[fare.origin] {
      invariant are_found_or_queued(@least_costs, found, queue.items())
      invariant every done in found[..found.size - 1] {
        are_offered(@arrivals[done.origin], done.cost, range, @least_costs)
      }

      invariant are_offered(@arrivals[fare.origin][..at], fare.cost, range, @least_costs)

      cost = fare.cost + leg.cost
      proof one_more_leg(@links, leg, center, fare.cost)
      if is_within(cost, range) {
        offer(edit queue, edit @least_costs, Fare { origin: leg.from, cost })
      }
    }
  }

  prove every route: Route {
    if route.leads_to(center, @links) and is_in_range(route.cost(), range) {
      has_fare_up_to(found, route.origin, route.cost())
    }
  } by {
    covers_route(found, route, center, range, @links)
  }

  for at, fare in found {
    invariant every place, is_found in @is_found {
      not is_found or has_fare_from(found[at..], place)
    }

    invariant every place, least in @least_costs {
      least is none or has_fare_from(found[at..], place)
    }

    @least_costs[fare.origin] = none
    @is_found[fare.origin] = false
  }

  found
}

// Queues a fare if it's the cheapest yet from its origin.
fn offer(edit queue: Heap<Fare>, edit least_costs: [Int?], fare: Fare) {
  if least_costs[fare.origin] is some(least) and least <= fare.cost { return }
  least_costs[fare.origin] = fare.cost
  queue.push(fare, is_cheaper)
}

fn is_cheaper(a: Fare, b: Fare) -> Bool { a.cost < b.cost }

// Each is within range, and is what some route costs.
spec fn are_route_costs_in_range(fares: [Fare], center: Int, range: Size?, links: [Link]) -> Bool {
  every fare in fares {
    is_in_range(fare.cost, range) and has_route(links, fare.origin, center, fare.cost)
  }
}

// The cheapest are first, and no two have the same origin.
spec fn are_fares_cheapest_first(fares: [Fare]) -> Bool {
  every j in 0..fares.size {
    every i in 0..j {
      fares[i].cost <= fares[j].cost and fares[i].origin != fares[j].origin
    }
  }
}
