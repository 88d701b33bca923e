// Checks what the user supplies, and turns the settlements' names into numbers.

part terms/checks

import ./growth
import ./inputs { Problem, Road, Rules, Service, Settlement }
import ./routes { Link }

// Each settlement's number by its name, and the roads between those numbers.
pub data Numbered { numbers: Map<Text, Size>, links: List<Link> }

// Refuses a map that can't be played, or else numbers it.
pub fn check_map(
  settlements: [Settlement],
  roads: [Road],
  services: [Service],
  rules: Rules,
) -> Numbered fails Problem {
  // A user is told only of the first fault, so the order of these lines decides which refusal a
  // map with several gets. NOTES.md gives that order, and tests/refusals.tests holds them to it.
  check_tiers(rules)
  numbers = number_settlements(settlements)
  check_service_names(settlements, services)
  check_largest_sizes(settlements)
  check_total_demand(settlements, services, rules)
  check_demand_with_movers(settlements, services, rules)
  links = roads.map(road => link_for(road, numbers))

  Numbered { numbers, links }
}

fn check_tiers(rules: Rules) fails Problem {
  if rules.city_size < rules.town_size { fail :city_smaller_than_town }
}

fn number_settlements(settlements: [Settlement]) -> Map<Text, Size> fails Problem {
  claim if succeeds { are_numbers(result, settlements) }

  var numbers = Map<Text, Size>()
  for number, settlement in settlements {
    if numbers.has(settlement.name) { fail :duplicate_settlement(settlement.name) }
    numbers[settlement.name] = number
  }

  numbers
}

fn check_service_names(settlements: [Settlement], services: [Service]) fails Problem {
  claim if succeeds { are_distinct(services.map(service => service.name)) }

  var names = Set<Text>()
  for service in services {
    if names.has(service.name) { fail :duplicate_service(service.name) }
    names.add(service.name)
  }

  for settlement in settlements {
    for name, _ in settlement.demand_by_service {
      if not names.has(name) { fail :unknown_service(name) }
    }
  }
}

fn check_largest_sizes(settlements: [Settlement]) fails Problem {
  for settlement in settlements {
    if not settlement.can_hold(settlement.size) { fail :starts_above_largest_size(settlement.name) }
  }
}

// The total demand has to fit in a Size, and so does the size that all of it would give one center.
fn check_total_demand(settlements: [Settlement], services: [Service], rules: Rules) fails Problem {
  var total: Size = 0
  for settlement in settlements {
    for service in services {
      total = Size.of(total + settlement.demand_for(service.name)) else fail :too_much_demand
    }
  }

  if settlements.any(settlement => growth.supported_size(settlement.size, total, rules) is none) {
    fail :too_much_demand
  }
}

// A settlement's demand grows with its people, and has to fit in an Amount even if every mover on
// the map comes to live there, since roads may be added later. Like the limit above, this ignores
// largest sizes.
fn check_demand_with_movers(settlements: [Settlement], services: [Service], rules: Rules)
    fails Problem {
  movers = settlements.sum(settlement => settlement.size - settlement.stayers(rules))
  for settlement in settlements {
    crowd = settlement.stayers(rules) + movers
    for service in services {
      if settlement.demand_at(crowd, service.name, rules) is none {
        fail :too_much_demand_with_movers(settlement.name, service.name)
      }
    }
  }
}

pub fn link_for(road: Road, numbers: Map<Text, Size>) -> Link fails Problem {
  from = numbers.get(road.from) else fail :unknown_settlement(road.from)
  to = numbers.get(road.to) else fail :unknown_settlement(road.to)
  Link { from, to, cost: u32(road.cost) }
}
