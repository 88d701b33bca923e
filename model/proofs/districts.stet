// Shows that a group which no road leads out of has all of a district, or none of it.

part of districts

pub proof fn is_never_split(members: [Size], count: Int, group: Set<Int>, links: [Link]) {
  require is_district(members, count, links), is_cut_off(group, links)
  claim members.all(member => group.has(member)) or members.all(member => not group.has(member))

  prove every first in members {
    every route: Route {
      if route.leads_to(first, links) { group.has(route.origin) == group.has(first) }
    }
  } by {
    stays_on_its_side(route, first, group, links)
  }
}

proof fn stays_on_its_side(route: Route, end: Int, group: Set<Int>, links: [Link]) {
  require route.leads_to(end, links), is_cut_off(group, links)
  decreases route.legs.size
  claim group.has(route.origin) == group.has(end)

  if route.legs.first() is some(leg) {
    stays_on_its_side(Route { origin: leg.to, legs: route.legs[1..] }, end, group, links)
  }
}
