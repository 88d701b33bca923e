// Checks the settlements and roads, numbers them, and finds the trips between them.

import ./growth
import ./inputs { Problem, Road, Rules, Service, Settlement }
import ./travel { Link, Travel }

// A settlement's number is its position in `settlements`.
pub type Land {
  pub readonly settlements: List<Settlement>,
  pub readonly rules: Rules,
  numbers: Map<Text, Size>,
  links: List<Link>,
  range: Int?,

  // This is by far the largest part, so copies of a Land share it.
  pub readonly travel: Frozen<Travel>,
}

pub fn Land.new(settlements: [Settlement], roads: [Road], services: [Service], rules: Rules) -> Land
    fails Problem {
  claim if succeeds {
    identical(result.settlements, settlements) and identical(result.rules, rules)
  }

  if rules.city_size < rules.town_size { fail :city_smaller_than_town }
  numbers = number_settlements(settlements)
  check_service_names(settlements, services)
  check_total_demand(settlements, services, rules)

  links = roads.map(road => link_for(road, numbers))
  range = longest_range(services)
  travel = find_trips(settlements.size, links, range, rules)
  Land { settlements, rules, numbers, links, range, travel }
}

pub fn Land.add_road(edit self, road: Road) fails Problem {
  claim identical(@settlements, old @settlements) and identical(@rules, old @rules)
  claim if fails { identical(self, old self) }

  @links.push(link_for(road, @numbers))
  @travel = find_trips(@settlements.size, @links, @range, @rules)
}

fn find_trips(count: Size, links: [Link], range: Int?, rules: Rules) -> Frozen<Travel> {
  Frozen.of(Travel.new(count, links, range, cost => growth.ease(cost, rules)))
}

fn number_settlements(settlements: [Settlement]) -> Map<Text, Size> fails Problem {
  var numbers = Map<Text, Size>()
  for number, settlement in settlements {
    if numbers.has(settlement.name) { fail :duplicate_settlement(settlement.name) }
    numbers[settlement.name] = number
  }

  numbers
}

fn check_service_names(settlements: [Settlement], services: [Service]) fails Problem {
  var names = Set<Text>()
  for service in services {
    if names.has(service.name) { fail :duplicate_service(service.name) }
    names.add(service.name)
  }

  for settlement in settlements {
    for name, _ in settlement.demand_by_service {
      if not names.has(name) { fail :unknown_service(name) }
    }
  }
}

// If every settlement could take all the trade on the map, then no later sum can overflow.
fn check_total_demand(settlements: [Settlement], services: [Service], rules: Rules) fails Problem {
  var total: Size = 0
  for settlement in settlements {
    for service in services {
      total = Size.of(total + settlement.demand_for(service.name)) else fail :too_much_demand
    }
  }

  if settlements.any(settlement => growth.supported_size(settlement.size, total, rules) is none) {
    fail :too_much_demand
  }
}

fn link_for(road: Road, numbers: Map<Text, Size>) -> Link fails Problem {
  from = numbers.get(road.from) else fail :unknown_settlement(road.from)
  to = numbers.get(road.to) else fail :unknown_settlement(road.to)
  Link { from, to, cost: u32(road.cost) }
}

// It's none if some service has no range.
fn longest_range(services: [Service]) -> Int? {
  var longest = 0
  for service in services { longest = max(longest, try service.range) }
  longest
}
