// Trying a road, and building one.

import markettowns { Custom, Region, Report, Road, Service, Settlement }
import ./helpers { play_for_sizes, settle, sizes }
import ./maps {
  ash_to_elm, baker, bridge, elm_to_oak, first_map, pair, pair_and_oak, place, two_banks, valley,
}

test "a bridge draws trade to the larger bank" {
  var region = two_banks()
  region.run(100)
  effect = region.try_road(bridge, 100)
  expect effect.shifts.map(shift => "{shift.name} {shift.size_change()}") == ["Ash 75", "Oak -25"]
  expect effect.without_road == region.report()
  expect effect.without_road.unserved() == 220 and effect.with_road.unserved() == 20
}

test "building a road does what trying it showed" {
  var region = two_banks()
  region.run(each(0, 2, 100))
  effect = region.try_road(bridge, 100)
  region.add_road(bridge)
  expect not region.is_settled
  region.run(100)
  expect region.report() == effect.with_road
}

test "each new road adds to those before it" {
  var region = two_banks()
  region.add_road(bridge)
  region.add_road(Road { from: "Yew", to: "Oak", cost: 1 })
  region.play_round()
  expect region.report().town("Ash")?.shop("mint")?.trade == 210
}

test "growth that would have come anyway isn't put down to a road" {
  effect = valley().try_road(Road { from: "Ash", to: "Oak", cost: 4 }, each(0, 3, 100))
  expect effect.shifts.is_empty()
}

test "trying a road plays both futures with moving, and says how many it moves" {
  var region = pair_and_oak()
  report = settle(edit region)
  effect = region.try_road(elm_to_oak, 100)
  expect sizes(effect.with_road) == [1_050, 100, 150] and effect.people_moved() == 150
  expect effect.without_road == report and region.report() == report
}

test "people who would have moved anyway aren't put down to a road" {
  effect = pair([baker]).try_road(ash_to_elm, each(0, 3, 100))
  expect effect.shifts.is_empty() and effect.people_moved() == 0
}

test "a road that's built joins two districts from the next round" {
  var region = pair_and_oak()
  report = settle(edit region)
  expect report.round == 15 and sizes(report) == [900, 100, 300]

  region.add_road(elm_to_oak)
  expect region.report() == Report { ..report, is_settled: false }
  expect play_for_sizes(edit region) == [938, 100, 262]
  expect region.round == 16 and region.report().people_moved == 38
}

test "trying a road keeps the largest sizes" {
  var region = first_map(999)
  expect sizes(settle(edit region)) == [905, 354, 480] and region.round == 15

  future = region.try_road(Road { from: "Elm", to: "Oak", cost: 2 }, 100).with_road
  expect future.is_settled and future.round == 30 and sizes(future) == [999, 353, 480]
  expect future.towns[0].tier == :village and future.towns[0].services() == ["baker", "bookbinder"]
}

test "the future without the road keeps them too" {
  effect = first_map(850).try_road(Road { from: "Elm", to: "Oak", cost: 2 }, 100)
  expect sizes(effect.without_road) == [850, 354, 480] and sizes(effect.with_road)[0] == 850
}

test "a village keeps its bookbinder when a road joins it to a city" {
  settlements = [
    Settlement { name: "Elm", size: 500, demand: 1_000 },
    Settlement { name: "Ash", size: 5_000, demand: 500 },
  ]
  var region = Region.new(settlements, [], [Service { name: "bookbinder", threshold: 1_000 }])
  expect sizes(settle(edit region)) == [5_000, 700] and region.round == 17

  region.add_road(ash_to_elm)
  expect region.run(100).is_empty() and region.is_settled and region.round == 32

  report = region.report()
  expect sizes(report) == [5_000, 800]
  expect report.town("Elm")?.shop("bookbinder")?.catchment
    == [Custom { from: "Elm", units: 1_000 }, Custom { from: "Ash", units: 500 }]
  expect report.towns.all(town => town.market_town is none and town.catchment.is_empty())
}
