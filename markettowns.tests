// Three settlements on one road, of which the middle one starts a little larger.
fn valley(rules: Rules = Rules {}) -> Region {
  settlements = [
    Settlement { name: "Ash", size: 100, demand: 100 },
    Settlement { name: "Elm", size: 120, demand: 100 },
    Settlement { name: "Oak", size: 100, demand: 100 },
  ]
  roads = [Road { from: "Ash", to: "Elm", cost: 2 }, Road { from: "Elm", to: "Oak", cost: 2 }]
  services = [
    Service { name: "baker", threshold: 80, range: 1 },
    Service { name: "bookbinder", threshold: 250 },
  ]

  Region.new(settlements, roads, services, rules)
}

test "bakers open everywhere, and one bookbinder in the largest center" {
  var region = valley()
  expect region.play_round().map(event => "{event}") == [
    "round 1: Elm's baker opens, expecting 100",
    "round 1: Ash's baker opens, expecting 100",
    "round 1: Oak's baker opens, expecting 100",
    "round 1: Elm's bookbinder opens, expecting 300",
  ]
}

test "centers grow to the size that their trade supports, and settle there" {
  var region = valley()
  region.run(2)
  expect region.sizes == [105, 140, 105] and region.round == 2 and not region.is_settled
  region.run(100)
  expect region.sizes == [120, 200, 120] and region.is_settled and region.round < 100
}

test "a settlement's demand can differ by service" {
  demand_by_service: Map<Text, Amount> = Map.of_pairs([("smith", 9)])
  services = ["baker", "smith"].map(name => Service { name, threshold: 10 })
  var region =
    Region.new([Settlement { name: "Ash", size: 1, demand: 10, demand_by_service }], [], services)
  expect region.run(9).map(event => event.service) == ["baker"]
}

test "an empty map settles at once" {
  var region = Region.new([], [], [Service { name: "baker", threshold: 0 }])
  expect region.run(9).is_empty() and region.is_settled and region.round == 1
}
