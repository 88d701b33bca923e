import ./tests/maps { bridge, two_banks, valley }

test "bakers open everywhere, and one bookbinder in the largest center" {
  var region = valley()
  expect region.play_round().map(event => "{event}") == [
    "round 1: Elm's baker opens, expecting 100",
    "round 1: Ash's baker opens, expecting 100",
    "round 1: Oak's baker opens, expecting 100",
    "round 1: Elm's bookbinder opens, expecting 300",
  ]
}

test "centers grow to the size that their trade supports, and settle there" {
  var region = valley()
  region.run(2)
  expect region.sizes == [105, 140, 105] and region.round == 2 and not region.is_settled
  region.run(100)
  expect region.sizes == [120, 200, 120] and region.is_settled and region.round < 100
}

test "a settlement's demand can differ by service" {
  demand_by_service: Map<Text, Amount> = Map.of_pairs([("smith", 9)])
  services = ["baker", "smith"].map(name => Service { name, threshold: 10 })
  var region =
    Region.new([Settlement { name: "Ash", size: 1, demand: 10, demand_by_service }], [], services)
  expect region.run(9).map(event => event.service) == ["baker"]
}

// The units that Ash spends at home, in Elm and in Oak. Each of those is four times as large as the
// one before, and with the local cost of 1, four times as far.
fn visits_from_ash(size_exponent: Exponent, distance_exponent: Exponent) -> List<Size> {
  settlements = [
    Settlement { name: "Ash", size: 4, demand: 273 },
    Settlement { name: "Elm", size: 16, demand: 0 },
    Settlement { name: "Oak", size: 64, demand: 0 },
  ]
  roads = [Road { from: "Ash", to: "Elm", cost: 3 }, Road { from: "Elm", to: "Oak", cost: 12 }]
  services = [Service { name: "baker", threshold: 0 }]
  var region = Region.new(settlements, roads, services, Rules { size_exponent, distance_exponent })
  region.play_round()
  region.report().towns.reversed().map(town => town.shops[0].trade)
}

test visits_from_ash {
  0.0, 0.0  => [91, 91, 91]
  1.0, 1.0  => [91, 91, 91]
  1.0, 2.0  => [208, 52, 13]
  1.5, 1.0  => [39, 78, 156]
  1.0, 1.5  => [156, 78, 39]
  0.5, 0.0  => [39, 78, 156]
  0.0, 0.5  => [156, 78, 39]
  2.5, 0.5  => [1, 16, 256]
  10.0, 9.5 => [39, 78, 156]
  9.5, 10.0 => [156, 78, 39]
}

test "an empty map settles at once" {
  var region = Region.new([], [], [Service { name: "baker", threshold: 0 }])
  expect region.run(9).is_empty() and region.is_settled and region.round == 1
}

test "each shop has its own catchment" {
  var region = valley()
  region.run(1)
  elm = region.report().town("Elm") else panic("Elm is in the valley")
  expect elm.shop("baker")?.catchment == [Custom { from: "Elm", units: 100 }]
  expect elm.shop("bookbinder")?.catchment
    == ["Ash", "Elm", "Oak"].map(from => Custom { from, units: 100 })
  expect elm.shop("smith") is none and elm.market_town is none
  expect region.report().town("Yew") is none
}

test "before the first round, all demand is unserved" {
  start = valley().report()
  expect start.unserved() == 600 and not start.is_settled
  expect start.towns[0].unserved
    == ["baker", "bookbinder"].map(service => Shortage { service, units: 100 })
}

test "a market town is the larger place that gets the most visits, and not the largest" {
  settlements = [("Ash", 10, 30), ("Elm", 100, 100), ("Oak", 200, 100)].map(
    ((name, size, demand)) => { Settlement { name, size, demand } }
  )
  roads = [Road { from: "Ash", to: "Elm", cost: 1 }, Road { from: "Ash", to: "Oak", cost: 3 }]
  var region = Region.new(settlements, roads, [Service { name: "smith", threshold: 50, range: 3 }])
  region.run(100)
  ash = region.report().town("Ash") else panic("Ash is on the map")
  expect ash.market_town == "Elm"
  expect region.report().towns.map(town => town.shops[..].first()?.catchment.size) == [2, 2, none]
}

test "a bridge draws trade to the larger bank" {
  var region = two_banks()
  region.run(100)
  effect = region.try_road(bridge, 100)
  expect effect.shifts.map(shift => "{shift.name} {shift.size_change()}") == ["Ash 75", "Oak -25"]
  expect effect.without_road == region.report()
  expect effect.without_road.unserved() == 220 and effect.with_road.unserved() == 20
}

test "building a road does what trying it showed" {
  var region = two_banks()
  region.run(each(0, 2, 100))
  effect = region.try_road(bridge, 100)
  region.add_road(bridge)
  expect not region.is_settled
  region.run(100)
  expect region.report() == effect.with_road
}

test "each new road adds to those before it" {
  var region = two_banks()
  region.add_road(bridge)
  region.add_road(Road { from: "Yew", to: "Oak", cost: 1 })
  region.play_round()
  expect region.report().town("Ash")?.shop("mint")?.trade == 210
}

test "growth that would have come anyway isn't put down to a road" {
  effect = valley().try_road(Road { from: "Ash", to: "Oak", cost: 4 }, each(0, 3, 100))
  expect effect.shifts.is_empty()
}

test "the defaults are those in the README" {
  expect Service { name: "baker", threshold: 1 }
    == Service { name: "baker", threshold: 1, range: none, patience: 3 }
  expect Rules {} == Rules {
    size_exponent: 1.0,
    distance_exponent: 2.0,
    local_trip_cost: 1,
    people_per_100_trade: 20,
    growth_percent: 25,
    town_size: 1_000,
    city_size: 5_000,
    mover_percent: none,
  }
}
