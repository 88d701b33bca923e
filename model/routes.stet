// Finds the cheapest routes to a center by Dijkstra's algorithm. The package graph has such a
// search too, but its claims don't say what it finds.

part proofs/routes, terms/routes

// A two-way road between two settlements, which are given by number.
pub data Link { from: Size, to: Size, cost: u32 }

pub fn is_within(cost: Int, range: Size?) -> Bool {
  claim result == is_in_range(cost, range)

  cost <= (range else return true)
}

// A settlement, and what some route from it to the center costs.
pub data Fare { origin: Size, cost: Int }

// For each settlement, the roads that arrive there.
fn arrivals_of(count: Size, links: [Link]) -> List<List<Link>> {
  claim result.size == count
  claim are_arrivals(result, links)

  var arrivals = List.filled(count, List<Link>())
  for link in links {
    arrivals[link.to].push(link)
    arrivals[link.from].push(Link { from: link.to, to: link.from, cost: link.cost })
  }

  arrivals
}

// The searches of one map share these lists, so that each takes time only for what's in range.
pub type Search {
  pub readonly links: ProofOnly<List<Link>>,
  arrivals: List<List<Link>>,
  least_costs: List<Int?>,
  is_found: List<Bool>,
}
  claim are_arrivals(@arrivals, @links)
  claim every cost in @least_costs { cost is none }
  claim every is_found in @is_found { not is_found }

pub fn Search.new(count: Size, links: [Link]) -> Search {
  claim result.links == links and result.count() == count

  Search {
    links: proof_only(links),
    arrivals: arrivals_of(count, links),
    least_costs: List.filled(count, none),
    is_found: List.filled(count, false),
  }
}

// Each settlement that's within range of the center, with its least cost, cheapest first.
pub fn Search.fares_to(edit self, center: Size, range: Size?) -> List<Fare> {
  claim terminates
  claim @links == old @links
  claim are_route_costs_in_range(result, center, range, @links)
  claim every route: Route {
    if route.leads_to(center, @links) and is_in_range(route.cost(), range) {
      has_fare_up_to(result, route.origin, route.cost())
    }
  }

  claim are_fares_cheapest_first(result)
  claim @count() == (old self).count() and every fare in result { fare.origin < @count() }

  var found = List<Fare>(), queue = Heap<Fare>()
  proof stays_home(@links, center)
  offer(edit queue, edit @least_costs, Fare { origin: center, cost: 0 })
  loop {
    decreases (@is_found.count(is_found => not is_found), queue.size)
    invariant is_heap(queue.items(), is_cheaper)
    invariant are_fares_cheapest_first(found)
    invariant every done in found {
      every waiting in queue.items() { done.cost <= waiting.cost }
    }

    invariant are_route_costs_in_range(found, center, range, @links)
      and are_route_costs_in_range(queue.items(), center, range, @links)
    invariant every place, is_found in @is_found { is_found == has_fare_from(found, place) }
    invariant are_found_or_queued(@least_costs, found, queue.items())
    invariant is_at_most(@least_costs, center, 0)
    invariant every done in found {
      done.origin < @arrivals.size
        and are_offered(@arrivals[done.origin], done.cost, range, @least_costs)
    }

    fare = queue.pop(is_cheaper) else break
    if @is_found[fare.origin] { continue }
    @is_found[fare.origin] = true
    found.push(fare)

    for at, leg in @arrivals[fare.origin] {
      invariant are_found_or_queued(@least_costs, found, queue.items())
      invariant every done in found[..found.size - 1] {
        are_offered(@arrivals[done.origin], done.cost, range, @least_costs)
      }

      invariant are_offered(@arrivals[fare.origin][..at], fare.cost, range, @least_costs)

      cost = fare.cost + leg.cost
      proof one_more_leg(@links, leg, center, fare.cost)
      if is_within(cost, range) {
        offer(edit queue, edit @least_costs, Fare { origin: leg.from, cost })
      }
    }
  }

  prove every route: Route {
    if route.leads_to(center, @links) and is_in_range(route.cost(), range) {
      has_fare_up_to(found, route.origin, route.cost())
    }
  } by {
    covers_route(found, route, center, range, @links)
  }

  for at, fare in found {
    invariant every place, is_found in @is_found {
      not is_found or has_fare_from(found[at..], place)
    }

    invariant every place, least in @least_costs {
      least is none or has_fare_from(found[at..], place)
    }

    @least_costs[fare.origin] = none
    @is_found[fare.origin] = false
  }

  found
}

// Queues a fare if it's the cheapest yet from its origin.
fn offer(edit queue: Heap<Fare>, edit least_costs: [Int?], fare: Fare) {
  if least_costs[fare.origin] is some(least) and least <= fare.cost { return }
  least_costs[fare.origin] = fare.cost
  queue.push(fare, is_cheaper)
}

fn is_cheaper(a: Fare, b: Fare) -> Bool { a.cost < b.cost }
