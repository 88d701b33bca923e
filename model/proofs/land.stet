// Shows that a trip is listed just when there's a route by road.

part of land

pub proof fn Land.trips_are_routes(self, origin: Int, center: Int, range: Size?) {
  require covers(@travel.range, range), 0 <= center < @settlements.size
  claim (@travel.trip(origin, center, range) is not none) == @is_in_reach(origin, center, range)
}
