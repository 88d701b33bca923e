// Finds the districts, each of which is all the settlements that roads join at any cost.

part proofs/districts

import ./routes { Link, Route, Search }

// Each district lists its settlements by number, in the order that they were given.
pub fn find(count: Size, links: [Link]) -> List<List<Size>> {
  claim are_districts(result, count, links)

  var search = Search.new(count, links), is_placed = List.filled(count, false)
  var districts = List<List<Size>>()
  for first in 0..count {
    invariant every members in districts { is_district(members, count, links) }
    invariant every place, is_done in is_placed {
      not is_done or is_in_a_district(districts, place)
    }

    if is_placed[first] { continue }

    members = joined_to(edit search, first)
    for member in members { is_placed[member] = true }
    districts.push(members)
  }

  districts
}

fn joined_to(edit search: Search, first: Size) -> List<Size> {
  claim search.links == old search.links and search.count() == (old search).count()
  claim result.has(first) and are_ascending_below(result, search.count())
  claim every place: Size { result.has(place) == is_joined(place, first, search.links) }

  search.fares_to(first, none).map(fare => fare.origin).sorted()
}

// Each list is a district, and no settlement is left out.
pub spec fn are_districts(districts: [List<Size>], count: Int, links: [Link]) -> Bool {
  (every members in districts { is_district(members, count, links) })
    and every place in 0..count { is_in_a_district(districts, place) }
}

spec fn is_in_a_district(districts: [List<Size>], place: Int) -> Bool {
  any members in districts {
    any member in members { member == place }
  }
}

// Whether these are just the settlements that have a route to one of them.
pub spec fn is_district(members: [Size], count: Int, links: [Link]) -> Bool {
  are_ascending_below(members, count) and any first in members {
    every place: Size { members.has(place) == is_joined(place, first, links) }
  }
}

// Whether each number is larger than the one before, and less than `count`.
pub spec fn are_ascending_below(members: [Size], count: Int) -> Bool {
  (every member in members { member < count }) and every j in 0..members.size {
    every i in 0..j { members[i] < members[j] }
  }
}

spec fn is_joined(place: Int, other: Int, links: [Link]) -> Bool {
  any route: Route { route.origin == place and route.leads_to(other, links) }
}

// Whether no road leads out of a group of settlements, which is then some whole districts.
pub spec fn is_cut_off(group: Set<Int>, links: [Link]) -> Bool {
  every link in links { group.has(link.from) == group.has(link.to) }
}
