// Starting a region and playing its rounds.

import markettowns { Amount, Region, Rules, Service, Settlement }
import ./helpers { settle, sizes }
import ./maps { ash_to_elm, baker, half_move, pair, place, valley }

test "bakers open everywhere, and one bookbinder in the largest center" {
  var region = valley()
  expect region.play_round().map(event => "{event}") == [
    "round 1: Elm's baker opens, expecting 100",
    "round 1: Ash's baker opens, expecting 100",
    "round 1: Oak's baker opens, expecting 100",
    "round 1: Elm's bookbinder opens, expecting 300",
  ]
}

test "a settlement's demand can differ by service" {
  demand_by_service: Map<Text, Amount> = Map.of_pairs([("smith", 9)])
  services = ["baker", "smith"].map(name => Service { name, threshold: 10 })
  var region =
    Region.new([Settlement { name: "Ash", size: 1, demand: 10, demand_by_service }], [], services)
  expect region.run(9).map(event => event.service) == ["baker"]
}

test "an empty map settles at once" {
  var region = Region.new([], [], [Service { name: "baker", threshold: 0 }])
  expect region.run(9).is_empty() and region.is_settled and region.round == 1
}

test "a map with no settlements, or no services, settles at once" {
  var region = each(Region.new([], [], [baker], half_move), pair([]))
  before = region.report()
  after = settle(edit region)
  expect after.round == 1 and after.towns == before.towns
}

test "a failing shop that may never close keeps a map from settling" {
  settlements = [Settlement { name: "Ash", size: 800, demand: 500 }, place("Elm", 300)]
  services = [Service { name: "baker", threshold: 300, range: 3, patience: 0xffff_ffff }]
  var region = Region.new(settlements, [], services)
  expect sizes(settle(edit region)) == [900, 360] and region.round == 15

  region.add_road(ash_to_elm)
  expect region.run(100).is_empty() and not region.is_settled and region.round == 115

  report = region.report()
  shop = report.town("Elm")?.shop("baker") else panic("it hasn't closed")
  expect sizes(report) == [905, 354] and shop.trade == 271 and shop.short_rounds == 100
}

test "the defaults are those in the README" {
  expect Service { name: "baker", threshold: 1 }
    == Service { name: "baker", threshold: 1, range: none, patience: 3 }
  expect Rules {} == Rules {
    size_exponent: 1.0,
    distance_exponent: 2.0,
    local_trip_cost: 1,
    people_per_100_trade: 20,
    growth_percent: 25,
    town_size: 1_000,
    city_size: 5_000,
    mover_percent: none,
  }
}
