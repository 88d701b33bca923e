// Shows that a report, added up by name as its reader would, accounts for all of the demand.

part of towns

pub proof fn accounts_agree(
  towns: [Town],
  land: Land,
  sizes: [Size],
  markets: [Market],
  largest_first: [Size],
  service: Int,
  origin: Int,
) {
  require is_largest_first(largest_first, sizes),
    towns.size == sizes.size,
    sizes.size == land.settlements.size
  require every at, town in towns { describes(town, largest_first[at], land, sizes, markets) }
  require are_distinct(markets.map(market => market.service.name))
  require 0 <= service < markets.size,
    0 <= origin < sizes.size,
    markets[service].demand.size == sizes.size
  claim units_accounted(towns, land.settlements[origin].name, markets[service].service.name)
    == markets[service].demand[origin]

  name = land.settlements[origin].name
  market = markets[service]
  spending = market.spending[origin]
  units = range_list(0, sizes.size).map(
    center => units_to(spending.visits, center)
      + if center == origin { spending.unserved } else { 0 }
  )
  prove every at, town in towns {
    units_spent(town, name, market.service.name) == units_to(spending.visits, largest_first[at])
  } by {
    spent_in_town(town, largest_first[at], land.settlements, markets, service, origin)
  }

  prove every at, town in towns {
    if town.name == name {
      largest_first[at] == origin and units_unserved(town, market.service.name) == spending.unserved
    }
  } by {
    unserved_in_town(town, largest_first[at], markets, service)
  }

  sum_in_any_order(units, largest_first)
  prove units_accounted(towns, name, market.service.name)
    == largest_first.sum(center => units.get(center) else 0)
  visits_by_center(spending.visits, sizes.size)
  prove units.sum() == spending.total()
}

proof fn spent_in_town(
  town: Town,
  center: Int,
  settlements: [Settlement],
  markets: [Market],
  service: Int,
  origin: Int,
) {
  require are_shops(town.shops, center, markets, settlements)
  require are_distinct(markets.map(market => market.service.name))
  require 0 <= service < markets.size,
    0 <= origin < settlements.size,
    markets[service].demand.size == settlements.size
  claim units_spent(town, settlements[origin].name, markets[service].service.name)
    == units_to(markets[service].spending[origin].visits, center)

  name = markets[service].service.name
  units = units_to(markets[service].spending[origin].visits, center)
  open = markets.filter(market => market.is_open.get(center) == true)
  prove every market in open {
    market.service.name != name or identical(market, markets[service])
  }

  prove units_spent(town, settlements[origin].name, name)
    == open.sum(market => if market.service.name == name { units } else { 0 })
  sum_differs_at(
    markets,
    service,
    market => if market.is_open.get(center) == true and market.service.name == name {
      units
    } else {
      0
    },
    _ => 0,
  )
}

proof fn unserved_in_town(town: Town, origin: Int, markets: [Market], service: Int) {
  require are_shortages(town.unserved, origin, markets)
  require are_distinct(markets.map(market => market.service.name)), 0 <= service < markets.size
  claim units_unserved(town, markets[service].service.name) == unserved_at(markets[service], origin)

  name = markets[service].service.name
  short = markets.filter(market => unserved_at(market, origin) > 0)
  prove units_unserved(town, name) == short.sum(market => if market.service.name == name {
    unserved_at(market, origin)
  } else {
    0
  })

  sum_differs_at(
    markets,
    service,
    market => if unserved_at(market, origin) > 0 and market.service.name == name {
      unserved_at(market, origin)
    } else {
      0
    },
    _ => 0,
  )
}

proof fn visits_by_center(visits: [Visit], count: Int) {
  require every visit in visits { visit.center < count }
  decreases visits.size
  claim range_list(0, count).sum(center => units_to(visits, center))
    == visits.sum(visit => visit.units)

  if visits.last() is some(last) {
    earlier = visits[..visits.size - 1]
    visits_by_center(earlier, count)
    sum_differs_at(
      range_list(0, count),
      last.center,
      center => units_to(visits, center),
      center => units_to(earlier, center),
    )
  }
}
