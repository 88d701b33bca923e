// Says what a region keeps true, and how a round may change its sizes.

part of markettowns

spec fn Region.services(self) -> [Service] { @markets.map(market => market.service) }

spec fn Region.has_inputs(
  self,
  settlements: [Settlement],
  services: [Service],
  rules: Rules,
) -> Bool {
  identical(@land.settlements, settlements)
    and identical(@services(), services)
    and identical(@land.rules, rules)
}

// Whether the market's demand is what each settlement wants of its service, at these sizes.
spec fn has_present_demand(market: Market, land: Land, sizes: [Size]) -> Bool {
  market.demand.size == land.settlements.size
    and sizes.size == land.settlements.size
    and every at, settlement in land.settlements {
      market.demand[at] == settlement.wants(sizes[at], market.service.name, land.rules)
    }
}

// Customers only visit open shops that roads lead to within the service's range, and only go
// unserved if there are none.
spec fn is_served_by_road(market: Market, land: Land) -> Bool {
  every origin, spending in market.spending {
    (every visit in spending.visits { can_shop(market, land, origin, visit.center) })
      and (spending.unserved == 0
        or every center in 0..market.is_open.size { not can_shop(market, land, origin, center) })
  }
}

spec fn can_shop(market: Market, land: Land, origin: Int, center: Int) -> Bool {
  market.is_open.get(center) == true and land.is_in_reach(origin, center, market.service.range)
}

// Whether each size is nearer to its target, unless it's there already, and doesn't pass it. That's
// the size that its trade supports, or its largest size if that's smaller.
spec fn Region.may_grow_to(self, sizes: [Size]) -> Bool {
  sizes.size == @sizes.size and every center, size in @sizes {
    trade = @markets.sum(market => market.trade.get(center) else 0)
    supported = @land.settlements[center].size + trade * @land.rules.people_per_100_trade / 100
    target = min(supported, @land.settlements[center].largest_size else supported)
    next = sizes[center]
    size < next <= target or target <= next < size or size == next == target
  }
}

spec fn Region.may_move_to(self, sizes: [Size]) -> Bool {
  sizes.size == @sizes.size and every center, size in @sizes {
    sizes[center] <= size or @markets.sum(market => market.trade.get(center) else 0) > 0
  }
}
