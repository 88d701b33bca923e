// Says what a map's roads reach, and what sizes its settlements may have.

part of land

spec fn has_eases(travel: Travel, rules: Rules) -> Bool {
  every trips in travel.trips {
    every trip in trips { identical(trip.ease, pull.ease(trip.cost, rules)) }
  }
}

// Whether some route by road leads from `origin` to `center`, at a cost that's within `range`.
pub spec fn Land.is_in_reach(self, origin: Int, center: Int, range: Size?) -> Bool {
  any route: Route {
    route.origin == origin and route.leads_to(center, @links) and is_in_range(route.cost(), range)
  }
}

// Whether each settlement has at least those who stay for good.
pub spec fn Land.keeps_stayers(self, sizes: [Size]) -> Bool {
  sizes.size == @settlements.size
    and every at, size in sizes { size >= @settlements[at].stayers(@rules) }
}

// Whether no settlement is larger than its largest size.
pub spec fn Land.can_hold(self, sizes: [Size]) -> Bool {
  sizes.size == @settlements.size and every at, size in sizes {
    if @settlements[at].largest_size is some(largest) { size <= largest }
  }
}

// The people that a group of settlements has gained since the start, at these sizes.
pub spec fn Land.gain(self, group: Set<Int>, sizes: [Size]) -> Int {
  range_list(0, @settlements.size).sum(at => {
    if group.has(at) { (sizes.get(at) else 0) - (@settlements.get(at)?.size else 0) } else { 0 }
  })
}

// Whether every district has just the people that its settlements started with. This says it of
// every group that no road leads out of, so it doesn't depend on how `districts` was found.
pub spec fn Land.has_its_people(self, sizes: [Size]) -> Bool {
  every group: Set<Int> {
    if is_cut_off(group, @travel.links) { @gain(group, sizes) == 0 }
  }
}
