// Plays a map of 2,500 settlements whose amounts are close to the largest allowed, with and without
// a new road, and checks that the reports account for every unit of demand. It plays the map again
// with movers, and then also checks that they account for every person. It plays both again
// with largest sizes, and checks that those hold.

import markettowns {
  Amount, MoverPercent, PositiveAmount, Region, Report, Road, Rules, Service, Settlement,
}

const side = 50
const most = 0xffff_ffff

fn services(demand: Amount) -> List<Service> {
  [
    Service { name: "baker", threshold: demand * 3 / 4, range: most },
    Service { name: "draper", threshold: demand * 8, range: most * 3 },
    Service { name: "bookbinder", threshold: demand * 60, range: most * 8 },
  ]
}

fn starting_size(at: Int) -> Int { most - at * 7_919 % 1_000 * 1_000_000 }

// All but one settlement in seven are walled, at sizes from their own up to the largest allowed.
fn wall(at: Int) -> PositiveAmount? {
  if at % 7 == 0 {
    none
  } else {
    PositiveAmount(min(starting_size(at) + at % 5 * 100_000_000, most))
  }
}

fn grid(demand: Amount, mover_percent: MoverPercent?, has_walls: Bool) -> Region {
  var settlements = List<Settlement>(), roads = List<Road>()
  for at in 0..side * side {
    largest_size = if has_walls { wall(at) } else { none }
    settlements.push(Settlement { name: "{at}", size: starting_size(at), demand, largest_size })

    if at % side > 0 {
      roads.push(Road { from: "{at}", to: "{at - 1}", cost: most })
    }

    if at >= side {
      roads.push(Road { from: "{at}", to: "{at - side}", cost: most })
    }
  }

  rules = Rules { local_trip_cost: most / 2, mover_percent }
  Region.new(settlements, roads, services(demand), rules)
}

fn check_accounts(report: Report, demand: Amount) {
  var accounted = Map<(Text, Text), Int>()
  for town in report.towns {
    for shortage in town.unserved {
      accounted.get_or_insert((town.name, shortage.service), 0) += shortage.units
    }

    for shop in town.shops {
      if shop.trade != shop.catchment.sum(custom => custom.units) {
        panic("a shop's trade isn't its catchment's")
      }

      for custom in shop.catchment {
        accounted.get_or_insert((custom.from, shop.service), 0) += custom.units
      }
    }
  }

  if accounted.size != side * side * services(demand).size { panic("some demand is missing") }

  for town in report.towns {
    start = starting_size(town.name.to_int() else panic("each name is a number"))
    wanted = if report.has_movers { demand.mul_div(town.size, start, :half_up) } else { demand }
    if services(demand).any(service => accounted.get((town.name, service.name)) != wanted) {
      panic("some demand isn't accounted for")
    }
  }
}

fn check_people(report: Report) {
  people = List.filled_by(side * side, at => starting_size(at)).sum()
  if report.towns.sum(town => Int(town.size)) != people { panic("people were made or lost") }
  if report.people_moved == 0 { panic("nobody moved") }
}

// Returns whether any walled settlement is larger than it started.
fn check_walls(report: Report) -> ignorable Bool {
  var has_grown = false
  for town in report.towns {
    at = town.name.to_int() else panic("each name is a number")
    largest = wall(at) else continue
    if town.size > largest { panic("a settlement is above its largest size") }
    if town.size > starting_size(at) { has_grown = true }
  }

  has_grown
}

fn play(demand: Amount, mover_percent: MoverPercent?, has_walls: Bool) {
  var region = grid(demand, mover_percent, has_walls)
  region.run(10)

  // With movers, the open settlements go on to draw the trade away from the walled ones.
  if has_walls and not check_walls(region.report()) { panic("no walled settlement grew") }

  effect = region.try_road(Road { from: "0", to: "1275", cost: 0 }, 10)
  for report in [effect.without_road, effect.with_road] {
    check_accounts(report, demand)
    if mover_percent is not none { check_people(report) }
    if has_walls { check_walls(report) }
  }

  if effect.shifts.is_empty() { panic("the road shifted nothing") }
}

fn main() {
  for has_walls in [false, true] {
    play(most, none, has_walls)

    // All the movers would make the smallest settlement some 2,850 times as large.
    play(most / 2_900, 99, has_walls)
  }
}
