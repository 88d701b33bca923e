// What a report says of each settlement. Its text is tested in printing.tests.

import markettowns { Custom, Demand, Region, Road, Rules, Service, Settlement, Shortage }
import ./helpers { demands }
import ./maps { baker, pair, place, valley }

test "each shop has its own catchment" {
  var region = valley()
  region.run(1)
  elm = region.report().town("Elm") else panic("Elm is in the valley")
  expect elm.shop("baker")?.catchment == [Custom { from: "Elm", units: 100 }]
  expect elm.shop("bookbinder")?.catchment
    == ["Ash", "Elm", "Oak"].map(from => Custom { from, units: 100 })
  expect elm.shop("smith") is none and elm.market_town is none
  expect region.report().town("Yew") is none
}

test "before the first round, all demand is unserved" {
  start = valley().report()
  expect start.unserved() == 600 and not start.is_settled
  expect start.towns[0].unserved
    == ["baker", "bookbinder"].map(service => Shortage { service, units: 100 })
}

test "before any round, a report has the demand that was given" {
  report = pair([baker], Rules { mover_percent: each(0, 50) }).report()
  expect report.towns[1].demand == [Demand { service: "baker", units: 200 }]
  expect demands(report, "smith") == [none, none] and report.people_moved == 0
}

test "a market town is the larger place that gets the most visits, and not the largest" {
  settlements = [("Ash", 10, 30), ("Elm", 100, 100), ("Oak", 200, 100)].map(
    ((name, size, demand)) => { Settlement { name, size, demand } }
  )
  roads = [Road { from: "Ash", to: "Elm", cost: 1 }, Road { from: "Ash", to: "Oak", cost: 3 }]
  var region = Region.new(settlements, roads, [Service { name: "smith", threshold: 50, range: 3 }])
  region.run(100)
  ash = region.report().town("Ash") else panic("Ash is on the map")
  expect ash.market_town == "Elm"
  expect region.report().towns.map(town => town.shops[..].first()?.catchment.size) == [2, 2, none]
}
