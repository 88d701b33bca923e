// Finds who can reach each center, and how much the journey puts them off.

import graph

// A two-way road between two settlements, which are given by number.
pub data Link { from: Size, to: Size, cost: u32 }

// The cheapest journey from `origin` to some center. `ease` multiplies that center's pull.
pub data Trip { origin: Size, cost: Int, ease: F64 }

// For each center, the trips that lead to it, cheapest first.
pub type Travel { trips: List<List<Trip>> }

// Keeps the trips that cost no more than `range`, or all of them if it's none.
pub fn Travel.new(count: Size, links: [Link], range: Int?, ease_of: fn(Int) -> F64) -> Travel {
  network = graph.Network.undirected(count, links.map(link => (link.from, link.to)))
    else panic("links join settlements that exist")
  costs = links.map(link => link.cost)

  var search = graph.Search.new(count), trips = List<List<Trip>>()
  for center in 0..count {
    var found = List<Trip>()
    search.start([graph.Step { to: center, cost: 0 }])

    // The search returns each settlement at most once.
    for _ in 0..count {
      (origin, cost) = search.next() else break
      if not is_within(cost, range) { break }
      found.push(Trip { origin, cost, ease: ease_of(cost) })
      search.relax_out_edges(network, costs, _ => 0)
    }

    found.shrink_to_fit()
    trips.push(found)
  }

  Travel { trips }
}

// The trips to a center that cost no more than `range`, including the one from the center itself.
pub fn Travel.trips_to(self, center: Size, range: Int?) -> [Trip] {
  trips = @trips[center][..]
  trips[..trips.partition_point(trip => is_within(trip.cost, range))]
}

fn is_within(cost: Int, range: Int?) -> Bool {
  if range is some(limit) { cost <= limit } else { true }
}
