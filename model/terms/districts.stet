// Says what a district is.

part of districts

// Each list is a district, and no settlement is left out.
pub spec fn are_districts(districts: [List<Size>], count: Int, links: [Link]) -> Bool {
  (every members in districts { is_district(members, count, links) })
    and every place in 0..count { is_in_a_district(districts, place) }
}

spec fn is_in_a_district(districts: [List<Size>], place: Int) -> Bool {
  any members in districts {
    any member in members { member == place }
  }
}

// Whether these are just the settlements that have a route to one of them.
pub spec fn is_district(members: [Size], count: Int, links: [Link]) -> Bool {
  are_ascending_below(members, count) and any first in members {
    every place: Size { members.has(place) == is_joined(place, first, links) }
  }
}

// Whether each number is larger than the one before, and less than `count`.
pub spec fn are_ascending_below(members: [Size], count: Int) -> Bool {
  (every member in members { member < count }) and every j in 0..members.size {
    every i in 0..j { members[i] < members[j] }
  }
}

spec fn is_joined(place: Int, other: Int, links: [Link]) -> Bool {
  any route: Route { route.origin == place and route.leads_to(other, links) }
}

// Whether no road leads out of a group of settlements, which is then some whole districts.
pub spec fn is_cut_off(group: Set<Int>, links: [Link]) -> Bool {
  every link in links { group.has(link.from) == group.has(link.to) }
}
