// Plays a map of 2,500 settlements whose amounts are close to the largest allowed, with and without
// a new road, and checks that the reports account for every unit of demand.

import markettowns { Region, Report, Road, Rules, Service, Settlement }

const side = 50
const most = 0xffff_ffff

const services: List<Service> = [
  Service { name: "baker", threshold: most * 3 / 4, range: most },
  Service { name: "draper", threshold: most * 8, range: most * 3 },
  Service { name: "bookbinder", threshold: most * 60, range: most * 8 },
]

fn grid() -> Region {
  var settlements = List<Settlement>(), roads = List<Road>()
  for at in 0..side * side {
    settlements.push(Settlement {
      name: "{at}",
      size: most - at * 7_919 % 1_000 * 1_000_000,
      demand: most,
    })

    if at % side > 0 {
      roads.push(Road { from: "{at}", to: "{at - 1}", cost: most })
    }

    if at >= side {
      roads.push(Road { from: "{at}", to: "{at - side}", cost: most })
    }
  }

  Region.new(settlements, roads, services, Rules { local_trip_cost: most / 2 })
}

fn check_accounts(report: Report) {
  var accounted = Map<(Text, Text), Int>()
  for town in report.towns {
    for shortage in town.unserved {
      accounted.get_or_insert((town.name, shortage.service), 0) += shortage.units
    }

    for shop in town.shops {
      if shop.trade != shop.catchment.sum(custom => custom.units) {
        panic("a shop's trade isn't its catchment's")
      }

      for custom in shop.catchment {
        accounted.get_or_insert((custom.from, shop.service), 0) += custom.units
      }
    }
  }

  if accounted.size != side * side * services.size or accounted.any((_, units) => units != most) {
    panic("some demand isn't accounted for")
  }
}

fn main() {
  var region = grid()
  region.run(10)
  effect = region.try_road(Road { from: "0", to: "1275", cost: 0 }, 10)
  check_accounts(effect.without_road)
  check_accounts(effect.with_road)
  if effect.shifts.is_empty() { panic("the road shifted nothing") }
}
