// Says what it means for a report to be true.

part of towns

// Whether the town has this center's own name, size, gain, rank, tier, shops, demand and
// unserved demand.
pub spec fn describes(
  town: Town,
  center: Int,
  land: Land,
  sizes: [Size],
  markets: [Market],
) -> Bool {
  0 <= center < min(sizes.size, land.settlements.size)
    and town.name == land.settlements[center].name
    and town.size == sizes[center]
    and town.moved
      == (if land.rules.has_movers() { town.size - land.settlements[center].size } else { 0 })
    and town.rank == 1 + sizes.count(size => size > town.size)
    and town.tier == tier_of(town.size, land.rules)
    and are_shops(town.shops, center, markets, land.settlements)
    and are_demands(town.demand, center, markets)
    and are_shortages(town.unserved, center, markets)
}

spec fn are_shops(
  shops: [Shop],
  center: Int,
  markets: [Market],
  settlements: [Settlement],
) -> Bool {
  open = markets.filter(market => market.is_open.get(center) == true)
  shops.size == open.size
    and every at, shop in shops { is_shop(shop, center, open[at], settlements) }
}

spec fn is_shop(shop: Shop, center: Int, market: Market, settlements: [Settlement]) -> Bool {
  shop.service == market.service.name
    and market.trade.get(center) == shop.trade
    and market.short_rounds.get(center) == shop.short_rounds
    and shop.catchment.sum(custom => custom.units) == shop.trade
    and market.spending.size == settlements.size
    and every origin, spending in market.spending {
      units_from(shop.catchment, settlements[origin].name) == units_to(spending.visits, center)
    }
}

spec fn units_from(catchment: [Custom], name: Str) -> Int {
  catchment.sum(custom => if custom.from == name { custom.units } else { 0 })
}

spec fn are_demands(demands: [Demand], origin: Int, markets: [Market]) -> Bool {
  demands.size == markets.size and every at, demand in demands {
    demand.service == markets[at].service.name and markets[at].demand.get(origin) == demand.units
  }
}

spec fn are_shortages(shortages: [Shortage], origin: Int, markets: [Market]) -> Bool {
  short = markets.filter(market => unserved_at(market, origin) > 0)
  shortages.size == short.size and every at, shortage in shortages {
    shortage.service == short[at].service.name and shortage.units == unserved_at(short[at], origin)
  }
}

spec fn unserved_at(market: Market, origin: Int) -> Int {
  market.spending.get(origin)?.unserved else 0
}

// Whether the town's market town is a larger center that gets the most of its visits.
pub spec fn has_market_town(
  town: Town,
  origin: Int,
  land: Land,
  sizes: [Size],
  markets: [Market],
) -> Bool {
  if town.market_town is none { return visits_none_larger(origin, sizes, markets) }
  any center, settlement in land.settlements {
    town.market_town == settlement.name and is_most_visited(center, origin, sizes, markets)
  }
}

spec fn visits_none_larger(origin: Int, sizes: [Size], markets: [Market]) -> Bool {
  0 <= origin < sizes.size and every center, size in sizes {
    size <= sizes[origin] or units_between(origin, center, markets) == 0
  }
}

spec fn is_most_visited(center: Int, origin: Int, sizes: [Size], markets: [Market]) -> Bool {
  0 <= origin < sizes.size
    and 0 <= center < sizes.size
    and sizes[center] > sizes[origin]
    and every other, size in sizes {
      size <= sizes[origin]
        or units_between(origin, other, markets) <= units_between(origin, center, markets)
    }
}

spec fn units_between(origin: Int, center: Int, markets: [Market]) -> Int {
  markets.sum(market => if market.spending.get(origin) is some(spending) {
    units_to(spending.visits, center)
  } else {
    0
  })
}

// Whether each town's catchment has just the settlements whose market town it is.
pub spec fn have_catchments(towns: [Town]) -> Bool {
  every town in towns {
    every other in towns {
      town.catchment.has(other.name) == (other.market_town == town.name)
    }
  }
}

// Whether this lists each center once, from the largest to the smallest.
pub spec fn is_largest_first(centers: [Size], sizes: [Size]) -> Bool {
  centers.size == sizes.size
    and (every center in centers { center < sizes.size })
    and (every center in 0..sizes.size { centers.has(center) })
    and every j in 0..centers.size {
      every i in 0..j {
        centers[i] != centers[j] and sizes[centers[i]] >= sizes[centers[j]]
      }
    }
}

// Whether the town is `before` with this one service's shop, demand and unserved demand added.
spec fn adds_service(
  town: Town,
  before: Town,
  center: Int,
  market: Market,
  settlements: [Settlement],
) -> Bool {
  town == Town { ..before, shops: town.shops, demand: town.demand, unserved: town.unserved }
    and market.demand.get(center) is some(units)
    and town.demand == before.demand + [Demand { service: market.service.name, units }]
    and before.shops.is_prefix_of(town.shops)
    and before.unserved.is_prefix_of(town.unserved)
    and are_shops(town.shops[before.shops.size..], center, [market], settlements)
    and are_shortages(town.unserved[before.unserved.size..], center, [market])
}

// The units of a settlement's demand for a service that are in some shop's catchment, or unserved.
pub spec fn units_accounted(towns: [Town], name: Str, service: Str) -> Int {
  towns.sum(town => {
    units_spent(town, name, service)
      + if town.name == name { units_unserved(town, service) } else { 0 }
  })
}

spec fn units_spent(town: Town, name: Str, service: Str) -> Int {
  town.shops.sum(shop => if shop.service == service { units_from(shop.catchment, name) } else { 0 })
}

spec fn units_unserved(town: Town, service: Str) -> Int {
  town.unserved.sum(shortage => if shortage.service == service { shortage.units } else { 0 })
}
