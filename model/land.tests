fn hamlet(name: Str) -> Settlement { Settlement { name, size: 100, demand: 10 } }

const baker = Service { name: "baker", threshold: 10, range: 2 }

test "names have to be distinct" {
  expect Land.new([hamlet("Ash"), hamlet("Ash")], [], [], Rules {}) fails :duplicate_settlement(
    "Ash"
  )
  expect Land.new([], [], [baker, baker], Rules {}) fails :duplicate_service("baker")
}

test "a misspelled name is refused" {
  road = each(Road { from: "Ash", to: "Elm", cost: 1 }, Road { from: "Elm", to: "Ash", cost: 1 })
  expect Land.new([hamlet("Ash")], [road], [], Rules {}) fails :unknown_settlement("Elm")

  hungry = Settlement { ..hamlet("Ash"), demand_by_service: Map.of_pairs([("bakr", 5)]) }
  expect Land.new([hungry], [], [baker], Rules {}) fails :unknown_service("bakr")
}

test "a city can't be smaller than a town" {
  expect Land.new([], [], [], Rules { town_size: 9, city_size: 8 }) fails :city_smaller_than_town
  expect Land.new([], [], [], Rules { town_size: 9, city_size: 9 }) succeeds
}

test "demand that could grow a center too large to count is refused" {
  huge = Settlement { name: "Ash", size: 1, demand: 0xffff_ffff }
  rules = Rules { people_per_100_trade: 0xffff_ffff }
  expect Land.new([huge], [], [baker], rules) fails :too_much_demand
}

test "trips are found as far as the longest range" {
  settlements = [hamlet("Ash"), hamlet("Elm"), hamlet("Oak")]
  roads = [Road { from: "Ash", to: "Elm", cost: 5 }, Road { from: "Oak", to: "Elm", cost: 5 }]
  (range, trips) = each((some(Size(4)), 1), (some(Size(5)), 2), (none, 3))
  land =
    Land.new(settlements, roads, [Service { name: "smith", threshold: 1, range }, baker], Rules {})
  expect land.travel.trips_to(0, none).size == trips
}

test "a new road joins two districts, even beyond every range" {
  var land = Land.new([hamlet("Ash"), hamlet("Elm"), hamlet("Oak")], [], [baker], Rules {})
  expect land.districts == [[0], [1], [2]]
  land.add_road(Road { from: "Oak", to: "Ash", cost: 40 })
  expect land.districts == [[0, 2], [1]]
}
