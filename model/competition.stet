// The shops that compete for one service's customers in one round, and what each settlement can
// choose from. It says where demand goes, and what a new shop could expect.

part proofs/competition, terms/competition

import ./inputs { Amount }
import ./shares { Choice, Spending, units_to }
import ./proofs/sums { sum_in_any_order }
import ./travel { Travel, Trip, has_trip_from }

// What stays fixed during the round. Both lists have an item for each settlement.
pub data Conditions { travel: read Travel, range: Size?, demand: [Amount], attraction: [F64] }
  where demand.size == travel.trips.size, attraction.size == demand.size

fn Conditions.trips_to(self, center: Size) -> [Trip] { @travel.trips_to(center, @range) }

fn Conditions.choice(self, center: Size, trip: Trip) -> Choice {
  Choice { center, pull: @attraction[center] * trip.ease }
}

// Each settlement's choices are in order of center, so ties don't depend on who opened first.
pub type Competition {
  pub readonly conditions: Conditions,
  pub readonly is_open: List<Bool>,
  choices: List<List<Choice>>,
}
  claim @choices.size == @is_open.size and @is_open.size == @conditions.demand.size
  // A settlement's choices are exactly the open shops that it can reach.
  claim every origin, choices in @choices {
    every center: Size {
      offers(choices, center)
        == (center < @is_open.size and @is_open[center] and @conditions.connects(origin, center))
    }
  }
  claim every origin, choices in @choices { @conditions.have_true_pulls(origin, choices) }
  claim every choices in @choices { are_ordered_by_center(choices) }

pub fn Competition.new(conditions: Conditions, is_open: [Bool]) -> Competition {
  require is_open.size == conditions.demand.size

  claim result.is_open == is_open and identical(result.conditions, conditions)

  var competition = Competition {
    conditions,
    is_open: List.filled(is_open.size, false),
    choices: List.filled(is_open.size, List<Choice>()),
  }

  for center in 0..is_open.size {
    if is_open[center] { competition.open(center) }
  }

  competition
}

// Where a settlement's demand goes, given the shops that are open now.
pub fn Competition.spending(self, origin: Size) -> Spending {
  require origin < @is_open.size

  claim result.total() == @conditions.demand[origin]
  claim @conditions.is_well_spent(origin, result, @is_open)
  claim identical(@conditions.spending(origin, @is_open), some(result))

  proof same_choices(@conditions, origin, @is_open, @choices[origin], @is_open.size)
  shares.divide(@conditions.demand[origin], @choices[origin])
}

// The trade that a shop at this center would get if it opened, and nothing else changed.
pub fn Competition.expected_trade(self, center: Size) -> Size {
  require not @is_open[center]

  spec with_shop = @is_open.with_item_at(center, true)

  claim result == @conditions.trade(center, with_shop)

  trips = @conditions.trips_to(center)
  var trade = 0
  for trip in trips { trade += @expected_units(center, trip) }

  proof trade_by_trips(@conditions, center, with_shop, trips)
  trade
}

// The units that one trip would bring to such a shop.
fn Competition.expected_units(self, center: Size, trip: Trip) -> Int {
  proved require center < @is_open.size and not @is_open[center]
  proved require identical(
    @conditions.travel.trip(trip.origin, center, @conditions.range),
    some(trip),
  )

  spec with_shop = @is_open.with_item_at(center, true)

  claim result == @conditions.units(trip.origin, center, with_shop)

  var choices = copy @choices[trip.origin]
  add_in_order(edit choices, @conditions.choice(center, trip))
  proof same_choices(@conditions, trip.origin, with_shop, choices, @is_open.size)
  visits = shares.divide(@conditions.demand[trip.origin], choices).visits
  visits.sum(visit => if visit.center == center { Int(visit.units) } else { 0 })
}

// A quick upper bound on `expected_trade`.
pub fn Competition.most_trade(self, center: Size) -> Int {
  @conditions.trips_to(center).sum(trip => {
    pull = @conditions.choice(center, trip).pull
    shares.most_units(@conditions.demand[trip.origin], @choices[trip.origin], pull)
  })
}

// Opens a shop if its expected trade meets the threshold, and then returns that trade.
pub fn Competition.try_open(edit self, center: Size, threshold: Size) -> Size? {
  spec trade = (old @conditions).trade(center, (old @is_open).with_item_at(center, true))

  claim not (old @is_open)[center]
  claim if result is some(expected) { expected == trade >= threshold } else { trade < threshold }
  claim @is_open == (old @is_open).with_item_at(center, result is not none)
  claim identical(@conditions, old @conditions)

  expected = @expected_trade(center)
  if expected < threshold { return none }
  @open(center)
  expected
}

pub fn Competition.close(edit self, center: Size) {
  claim @is_open == (old @is_open).with_item_at(center, false)
  claim identical(@conditions, old @conditions)

  @is_open[center] = false
  trips = @conditions.trips_to(center)
  for at, trip in trips {
    invariant every origin, choices in @choices {
      every other: Size {
        offers(choices, other)
          == (offers((old @choices)[origin], other)
            and not (other == center and has_trip_from(trips[..at], origin)))
      }
    }

    remove_center(edit @choices[trip.origin], center)
  }
}

fn Competition.open(edit self, center: Size) {
  require not @is_open[center]

  claim @is_open == (old @is_open).with_item_at(center, true)
  claim identical(@conditions, old @conditions)

  @is_open[center] = true
  trips = @conditions.trips_to(center)
  for at, trip in trips {
    invariant every origin, choices in @choices {
      every other: Size {
        offers(choices, other)
          == (offers((old @choices)[origin], other)
            or (other == center and has_trip_from(trips[..at], origin)))
      }
    }

    add_in_order(edit @choices[trip.origin], @conditions.choice(center, trip))
  }
}

fn add_in_order(edit choices: List<Choice>, choice: Choice) {
  claim every center: Size {
    offers(choices, center) == (center == choice.center or offers(old choices, center))
  }

  claim every each in choices {
    identical(each, choice) or any other in old choices { identical(each, other) }
  }

  claim if are_ordered_by_center(old choices) and not offers(old choices, choice.center) {
    are_ordered_by_center(choices)
  }

  choices.insert(choices.partition_point(other => other.center < choice.center), choice)
}

fn remove_center(edit choices: List<Choice>, center: Size) {
  claim every other: Size {
    offers(choices, other) == (other != center and offers(old choices, other))
  }

  claim every each in choices {
    any other in old choices { identical(each, other) }
  }

  claim if are_ordered_by_center(old choices) { are_ordered_by_center(choices) }

  choices.retain(choice => choice.center != center)
}
