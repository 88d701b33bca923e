fn travel_of(count: Size, roads: [(Int, Int, Int)], range: Size? = none) -> Travel {
  links = roads.map(((from, to, cost)) => Link { from, to, cost: u32(cost) })
  Travel.new(count, links, range, cost => 1.0 / F64(cost + 1))
}

fn Travel.costs_to(self, center: Size, range: Size? = none) -> List<(Int, Int)> {
  @trips_to(center, range).map(trip => (Int(trip.origin), trip.cost))
}

test "a trip takes the cheapest roads, in either direction" {
  travel = travel_of(4, [(0, 1, 2), (2, 1, 3), (0, 2, 9)])
  expect travel.costs_to(0) == [(0, 0), (1, 2), (2, 5)]
  expect travel.costs_to(3) == [(3, 0)]
  expect travel.trips_to(2, none)[1].ease == 0.25
}

test "a range includes a trip that costs exactly that much" {
  travel = travel_of(3, [(0, 1, 2), (1, 2, 3)], 5)
  expect travel.costs_to(0, 5) == [(0, 0), (1, 2), (2, 5)]
  expect travel.costs_to(0, 4) == [(0, 0), (1, 2)]
  expect travel.costs_to(0, 0) == [(0, 0)]
}

test "a trip may cost more than any one road can" {
  travel = travel_of(3, [(0, 1, 0xffff_ffff), (1, 2, 0xffff_ffff)])
  expect travel.costs_to(0)[2] == (2, 0x1_ffff_fffe)
}

type Place = Int where 0 <= it < 6
type Small = Int where 0 <= it <= 9

test "costs agree with trying every road in turn" (
  roads: List<(Place, Place, Small)>,
  range: Small,
) {
  travel = travel_of(6, roads.map(((a, b, cost)) => (Int(a), Int(b), Int(cost))), range)
  for center in 0..6 {
    var best = List.filled(6, 1000)
    best[center] = 0
    for _ in 0..6 {
      for (a, b, cost) in roads {
        best[a] = min(best[a], best[b] + cost)
        best[b] = min(best[b], best[a] + cost)
      }
    }

    expected = List.filled_by(6, origin => (origin, best[origin])).filter(trip => trip.1 <= range)
    expect travel.costs_to(center, range).sorted() == expected
  }
}
