// Shows that the shops which a market's customers visit are those that roads lead to.

part of markettowns

proof fn served_by_road(
  market: Market,
  before: Market,
  land: Land,
  sizes: [Size],
  attraction: [F64],
) {
  require has_present_demand(market, land, sizes), covers(land.travel.range, market.service.range)
  require market.follows(before, land.travel, attraction)
  claim is_served_by_road(market, land)

  prove every origin in 0..market.demand.size {
    every center in 0..market.demand.size {
      (land.travel.trip(origin, center, market.service.range) is not none)
        == land.is_in_reach(origin, center, market.service.range)
    }
  } by {
    // This is where a trip that was listed becomes a route by road.
    land.trips_are_routes(origin, center, market.service.range)
  }
}
