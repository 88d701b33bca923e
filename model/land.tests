fn hamlet(name: Str) -> Settlement { Settlement { name, size: 100, demand: 10 } }

const baker = Service { name: "baker", threshold: 10, range: 2 }

test "trips are found as far as the longest range" {
  settlements = [hamlet("Ash"), hamlet("Elm"), hamlet("Oak")]
  roads = [Road { from: "Ash", to: "Elm", cost: 5 }, Road { from: "Oak", to: "Elm", cost: 5 }]
  (range, trips) = each((some(Size(4)), 1), (some(Size(5)), 2), (none, 3))
  land =
    Land.new(settlements, roads, [Service { name: "smith", threshold: 1, range }, baker], Rules {})
  expect land.travel.trips_to(0, none).size == trips
}

test "a new road joins two districts, even beyond every range" {
  var land = Land.new([hamlet("Ash"), hamlet("Elm"), hamlet("Oak")], [], [baker], Rules {})
  expect land.districts == [[0], [1], [2]]
  land.add_road(Road { from: "Oak", to: "Ash", cost: 40 })
  expect land.districts == [[0, 2], [1]]
}
