// Lemmas that tie a Competition's index to the trips that it was made from.

part of competition

// Only one list is in order and offers just the open shops that are in reach.
proof fn same_choices(
  conditions: Conditions,
  origin: Int,
  is_open: [Bool],
  choices: [Choice],
  count: Int,
) {
  require 0 <= count <= is_open.size, is_open.size == conditions.demand.size
  require conditions.have_true_pulls(origin, choices), are_ordered_by_center(choices)
  require every center: Size {
    offers(choices, center)
      == (center < count and is_open[center] and conditions.connects(origin, center))
  }

  decreases count
  claim identical(conditions.choices(origin, is_open, count), choices)

  if count == 0 { return }
  if offers(choices, count - 1) {
    last = choices[choices.size - 1]
    prove offers(choices, last.center)
    same_choices(conditions, origin, is_open, choices[..choices.size - 1], count - 1)
  } else {
    same_choices(conditions, origin, is_open, choices, count - 1)
  }
}

// A center's trade all comes by its trips.
proof fn trade_by_trips(conditions: Conditions, center: Size, is_open: [Bool], trips: [Trip]) {
  require travel.are_trips_cheapest_first(trips, conditions.demand.size)
  require every origin: Int {
    has_trip_from(trips, origin) == conditions.connects(origin, center)
  }

  claim conditions.trade(center, is_open)
    == trips.sum(trip => conditions.units(trip.origin, center, is_open))

  count = conditions.demand.size
  units = range_list(0, count).map(origin => conditions.units(origin, center, is_open))
  prove every origin in 0..count { has_trip_from(trips, origin) or units[origin] == 0 } by {
    choices_are_in_reach(conditions, origin, is_open, count)
  }

  sum_in_any_order(units, trips.map(trip => trip.origin))
}

proof fn choices_are_in_reach(conditions: Conditions, origin: Int, is_open: [Bool], count: Int) {
  claim every choice in conditions.choices(origin, is_open, count) {
    conditions.connects(origin, choice.center)
  }
}
