// Finds the districts, each of which is all the settlements that roads join at any cost.

import ./routes { Link, Search }

// Each district lists its settlements by number, in the order that they were given.
pub fn find(count: Size, links: [Link]) -> List<List<Size>> {
  var search = Search.new(count, links), is_placed = List.filled(count, false)
  var districts = List<List<Size>>()
  for first in 0..count {
    if is_placed[first] { continue }

    members = search.fares_to(first, none).map(fare => fare.origin).sorted()
    for member in members { is_placed[member] = true }
    districts.push(members)
  }

  districts
}
