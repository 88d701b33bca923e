// Three settlements on one road, of which the middle one starts a little larger.
fn valley(rules: Rules = Rules {}) -> Region {
  settlements = [
    Settlement { name: "Ash", size: 100, demand: 100 },
    Settlement { name: "Elm", size: 120, demand: 100 },
    Settlement { name: "Oak", size: 100, demand: 100 },
  ]
  roads = [Road { from: "Ash", to: "Elm", cost: 2 }, Road { from: "Elm", to: "Oak", cost: 2 }]
  services = [
    Service { name: "baker", threshold: 80, range: 1 },
    Service { name: "bookbinder", threshold: 250 },
  ]

  Region.new(settlements, roads, services, rules)
}

test "bakers open everywhere, and one bookbinder in the largest center" {
  var region = valley()
  expect region.play_round().map(event => "{event}") == [
    "round 1: Elm's baker opens, expecting 100",
    "round 1: Ash's baker opens, expecting 100",
    "round 1: Oak's baker opens, expecting 100",
    "round 1: Elm's bookbinder opens, expecting 300",
  ]
}

test "centers grow to the size that their trade supports, and settle there" {
  var region = valley()
  region.run(2)
  expect region.sizes == [105, 140, 105] and region.round == 2 and not region.is_settled
  region.run(100)
  expect region.sizes == [120, 200, 120] and region.is_settled and region.round < 100
}

test "a settlement's demand can differ by service" {
  demand_by_service: Map<Text, Amount> = Map.of_pairs([("smith", 9)])
  services = ["baker", "smith"].map(name => Service { name, threshold: 10 })
  var region =
    Region.new([Settlement { name: "Ash", size: 1, demand: 10, demand_by_service }], [], services)
  expect region.run(9).map(event => event.service) == ["baker"]
}

test "an empty map settles at once" {
  var region = Region.new([], [], [Service { name: "baker", threshold: 0 }])
  expect region.run(9).is_empty() and region.is_settled and region.round == 1
}

test "a report gives sizes, ranks and catchment areas" {
  var region = valley(Rules { town_size: 200 })
  region.run(100)
  expect "{region.report()}" == """
    After 14 rounds (settled)
    Rank  Name  Tier     Size  Unserved  Services           Catchment
       1  Elm   town      200         0  baker, bookbinder  Ash, Oak
       2  Ash   village   120         0  baker
       2  Oak   village   120         0  baker
    """
}

test "each shop has its own catchment" {
  var region = valley()
  region.run(1)
  elm = region.report().town("Elm") else panic("Elm is in the valley")
  expect elm.shop("baker")?.catchment == [Custom { from: "Elm", units: 100 }]
  expect elm.shop("bookbinder")?.catchment
    == ["Ash", "Elm", "Oak"].map(from => Custom { from, units: 100 })
  expect elm.shop("smith") is none and elm.market_town is none
  expect region.report().town("Yew") is none
}

test "before the first round, all demand is unserved" {
  start = valley().report()
  expect start.unserved() == 600 and not start.is_settled
  expect start.towns[0].unserved
    == ["baker", "bookbinder"].map(service => Shortage { service, units: 100 })
}

test "a market town is the larger place that gets the most visits, and not the largest" {
  settlements = [("Ash", 10, 30), ("Elm", 100, 100), ("Oak", 200, 100)].map(
    ((name, size, demand)) => { Settlement { name, size, demand } }
  )
  roads = [Road { from: "Ash", to: "Elm", cost: 1 }, Road { from: "Ash", to: "Oak", cost: 3 }]
  var region = Region.new(settlements, roads, [Service { name: "smith", threshold: 50, range: 3 }])
  region.run(100)
  ash = region.report().town("Ash") else panic("Ash is on the map")
  expect ash.market_town == "Elm"
  expect region.report().towns.map(town => town.shops[..].first()?.catchment.size) == [2, 2, none]
}
