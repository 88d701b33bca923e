// Builds a report's towns from the latest round: their ranks, shops and catchment areas.

part proofs/towns, terms/towns

import ./checks { are_distinct }
import ./inputs { Rules, Settlement }
import ./land { Land }
import ./market { Market, units_spent_at }
import ./report { Custom, Demand, Shop, Shortage, Tier, Town }
import ./shares { Visit, units_to }
import ./proofs/sums { sum_in_any_order }

// Every settlement, in the order of `largest_first`.
pub fn describe_towns(
  land: Land,
  sizes: [Size],
  markets: [Market],
  largest_first: [Size],
) -> List<Town> {
  proved require sizes.size == land.settlements.size and is_largest_first(largest_first, sizes)
  proved require every market in markets { market.demand.size == sizes.size }

  claim result.size == sizes.size
  claim every at, town in result { describes(town, largest_first[at], land, sizes, markets) }
  claim every at, town in result {
    has_market_town(town, largest_first[at], land, sizes, markets)
  }

  claim have_catchments(result)

  var towns = List.filled_by(sizes.size, center => Town {
    name: land.settlements[center].name,
    size: sizes[center],
    rank: rank_of(sizes[center], sizes, largest_first),
    tier: tier_of(sizes[center], land.rules),
    shops: [],
    unserved: [],
    market_town: none,
    catchment: [],
    moved: if land.rules.has_movers() { sizes[center] - land.settlements[center].size } else { 0 },
    demand: [],
  })

  for at, market in markets {
    invariant every center, town in towns { describes(town, center, land, sizes, markets[..at]) }

    add_service(edit towns, market, land.settlements)
  }

  for origin in 0..towns.size {
    invariant every center, town in towns { describes(town, center, land, sizes, markets) }
    invariant every done in 0..origin { has_market_town(towns[done], done, land, sizes, markets) }
    invariant every later in origin..towns.size { towns[later].market_town is none }
    invariant have_catchments(towns)

    center = market_town_of(origin, sizes, markets) else continue
    towns[origin].market_town = land.settlements[center].name
    towns[center].catchment.push(land.settlements[origin].name)
  }

  largest_first.map(center => towns[center])
}

fn tier_of(size: Size, rules: Rules) -> Tier {
  claim (result is :city) == (size >= rules.city_size)
  claim (result is :village) == (size < min(rules.town_size, rules.city_size))

  if size >= rules.city_size { :city } else if size >= rules.town_size { :town } else { :village }
}

fn rank_of(size: Size, sizes: [Size], largest_first: [Size]) -> Size {
  proved require is_largest_first(largest_first, sizes)
  claim result == 1 + sizes.count(other => other > size)

  larger = largest_first.partition_point(center => sizes[center] > size)
  spec ones = sizes.map(other => if other > size { 1 } else { 0 })
  proof sum_in_any_order(ones, largest_first)

  prove every n in 0..=largest_first.size {
    largest_first[..n].sum(center => ones.get(center) else 0) == min(n, larger)
  }

  larger + 1
}

fn add_service(edit towns: [Town], market: Market, settlements: [Settlement]) {
  proved require towns.size == settlements.size and market.demand.size == settlements.size
  proved require are_distinct(settlements.map(each => each.name))
  claim towns.size == old towns.size
  claim every center, town in towns {
    adds_service(town, (old towns)[center], center, market, settlements)
  }

  service = market.service.name
  for center, catchment in take catchments_of(market, settlements) {
    towns[center].demand.push(Demand { service, units: market.demand[center] })
    unserved = market.spending[center].unserved
    if unserved > 0 {
      towns[center].unserved.push(Shortage { service, units: unserved })
    }

    if not market.is_open[center] { continue }

    trade = market.trade[center]
    towns[center].shops.push(Shop {
      service,
      trade,
      short_rounds: market.short_rounds[center],
      catchment,
    })
  }
}

// For each center, the units that each settlement brought it.
fn catchments_of(market: Market, settlements: [Settlement]) -> List<List<Custom>> {
  proved require market.demand.size == settlements.size
    and are_distinct(settlements.map(each => each.name))
  claim result.size == settlements.size
  claim every center, catchment in result {
    catchment.sum(custom => custom.units) == market.trade[center]
  }

  claim every center, catchment in result {
    every origin, spending in market.spending {
      units_from(catchment, settlements[origin].name) == units_to(spending.visits, center)
    }
  }

  var catchments = List.filled(settlements.size, List<Custom>())
  for origin, spending in market.spending {
    invariant every center, catchment in catchments {
      catchment.sum(custom => custom.units) == units_spent_at(market.spending[..origin], center)
    }

    invariant every center, catchment in catchments {
      every other, each in market.spending {
        units_from(catchment, settlements[other].name)
          == if other < origin { units_to(each.visits, center) } else { 0 }
      }
    }

    for at, visit in spending.visits {
      invariant every center, catchment in catchments {
        catchment.sum(custom => custom.units)
          == units_spent_at(market.spending[..origin], center)
            + units_to(spending.visits[..at], center)
      }

      invariant every center, catchment in catchments {
        every other, each in market.spending {
          units_from(catchment, settlements[other].name)
            == if other < origin {
              units_to(each.visits, center)
            } else if other == origin {
              units_to(spending.visits[..at], center)
            } else {
              0
            }
        }
      }

      catchments[visit.center].push(Custom { from: settlements[origin].name, units: visit.units })
    }
  }

  catchments
}

// A tie goes to the larger center, and then to the one that was given first.
fn market_town_of(origin: Size, sizes: [Size], markets: [Market]) -> Size? {
  proved require origin < sizes.size
  claim if result is some(center) {
    is_most_visited(center, origin, sizes, markets)
  } else {
    visits_none_larger(origin, sizes, markets)
  }

  var units_by_center = Map<Size, Int>()
  for service, market in markets {
    invariant every center, _ in units_by_center {
      center < sizes.size and sizes[center] > sizes[origin]
    }

    invariant every center, size in sizes {
      size <= sizes[origin]
        or (units_by_center.get(center) else 0) == units_between(origin, center, markets[..service])
    }

    visits = market.spending[origin].visits
    for at, visit in visits {
      invariant every center, _ in units_by_center {
        center < sizes.size and sizes[center] > sizes[origin]
      }

      invariant every center, size in sizes {
        size <= sizes[origin]
          or (units_by_center.get(center) else 0)
            == units_between(origin, center, markets[..service]) + units_to(visits[..at], center)
      }

      if sizes[visit.center] > sizes[origin] {
        units_by_center.get_or_insert(visit.center, 0) += visit.units
      }
    }
  }

  entries = units_by_center.entry_list()
  entries.max_by(entry => (entry.value, sizes[entry.key], -entry.key))?.key
}
