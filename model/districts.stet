// Finds the districts, each of which is all the settlements that roads join at any cost.

part proofs/districts, terms/districts

import ./routes { Link, Route, Search }

// Each district lists its settlements by number, in the order that they were given.
pub fn find(count: Size, links: [Link]) -> List<List<Size>> {
  claim are_districts(result, count, links)

  var search = Search.new(count, links), is_placed = List.filled(count, false)
  var districts = List<List<Size>>()
  for first in 0..count {
    invariant every members in districts { is_district(members, count, links) }
    invariant every place, is_done in is_placed {
      not is_done or is_in_a_district(districts, place)
    }

    if is_placed[first] { continue }

    members = joined_to(edit search, first)
    for member in members { is_placed[member] = true }
    districts.push(members)
  }

  districts
}

fn joined_to(edit search: Search, first: Size) -> List<Size> {
  claim search.links == old search.links and search.count() == (old search).count()
  claim result.has(first) and are_ascending_below(result, search.count())
  claim every place: Size { result.has(place) == is_joined(place, first, search.links) }

  search.fares_to(first, none).map(fare => fare.origin).sorted()
}
