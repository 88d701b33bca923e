// The shops that compete for one service's customers in one round, and what each settlement can
// choose from. It says where demand goes, and what a new shop could expect.

import ./shares { Choice, Spending }
import ./travel { Travel, Trip }

// What stays fixed during the round. Both lists have an item for each settlement.
pub data Conditions { travel: read Travel, range: Size?, demand: [Size], attraction: [F64] }

fn Conditions.trips_to(self, center: Size) -> [Trip] { @travel.trips_to(center, @range) }

// Whether customers from `origin` can get to `center` within the service's range.
pub spec fn Conditions.connects(self, origin: Int, center: Size) -> Bool {
  starts_at(@trips_to(center), origin)
}

spec fn starts_at(trips: [Trip], origin: Int) -> Bool {
  any trip in trips { trip.origin == origin }
}

// Customers only visit open shops that they can reach, and only go unserved if there are none.
pub spec fn Conditions.is_well_spent(
  self,
  origin: Int,
  spending: Spending,
  is_open: [Bool],
) -> Bool {
  (every visit in spending.visits {
    visit.center < is_open.size and is_open[visit.center] and @connects(origin, visit.center)
  })
    and (spending.unserved == 0
      or every center in 0..is_open.size { not (is_open[center] and @connects(origin, center)) })
}

fn Conditions.choice(self, center: Size, trip: Trip) -> Choice {
  Choice { center, pull: @attraction[center] * trip.ease }
}

// Each settlement's choices are in order of center, so ties don't depend on who opened first.
pub type Competition {
  pub readonly conditions: Conditions,
  pub readonly is_open: List<Bool>,
  choices: List<List<Choice>>,
}
  claim @choices.size == @is_open.size
  // A settlement's choices are exactly the open shops that it can reach.
  claim every origin, choices in @choices {
    every center: Size {
      offers(choices, center)
        == (center < @is_open.size and @is_open[center] and @conditions.connects(origin, center))
    }
  }

spec fn offers(choices: [Choice], center: Int) -> Bool {
  any choice in choices { choice.center == center }
}

pub fn Competition.new(conditions: Conditions, is_open: [Bool]) -> Competition {
  claim result.is_open == is_open and identical(result.conditions, conditions)

  var competition = Competition {
    conditions,
    is_open: List.filled(is_open.size, false),
    choices: List.filled(is_open.size, List<Choice>()),
  }

  for center in 0..is_open.size {
    if is_open[center] { competition.open(center) }
  }

  competition
}

// Where a settlement's demand goes, given the shops that are open now.
pub fn Competition.spending(self, origin: Size) -> Spending {
  claim result.total() == @conditions.demand[origin]
  claim @conditions.is_well_spent(origin, result, @is_open)

  shares.divide(@conditions.demand[origin], @choices[origin])
}

// The trade that a shop at this center would get if it opened, and nothing else changed.
pub fn Competition.expected_trade(self, center: Size) -> Size {
  require not @is_open[center]

  var trade = 0
  for trip in @conditions.trips_to(center) {
    var choices = copy @choices[trip.origin]
    add_in_order(edit choices, @conditions.choice(center, trip))
    for visit in shares.divide(@conditions.demand[trip.origin], choices).visits {
      if visit.center == center { trade += visit.units }
    }
  }

  trade
}

// A quick upper bound on `expected_trade`.
pub fn Competition.most_trade(self, center: Size) -> Int {
  @conditions.trips_to(center).sum(trip => {
    pull = @conditions.choice(center, trip).pull
    shares.most_units(@conditions.demand[trip.origin], @choices[trip.origin], pull)
  })
}

// Opens a shop if its expected trade meets the threshold, and then returns that trade.
pub fn Competition.try_open(edit self, center: Size, threshold: Size) -> Size? {
  claim (result is not none) == ((old self).expected_trade(center) >= threshold)
  claim if result is some(trade) { trade == (old self).expected_trade(center) }
  claim @is_open == (old @is_open).with_item_at(center, result is not none)
  claim identical(@conditions, old @conditions)

  expected = @expected_trade(center)
  if expected < threshold { return none }
  @open(center)
  expected
}

pub fn Competition.close(edit self, center: Size) {
  claim @is_open == (old @is_open).with_item_at(center, false)
  claim identical(@conditions, old @conditions)

  @is_open[center] = false
  trips = @conditions.trips_to(center)
  for at, trip in trips {
    invariant every origin, choices in @choices {
      every other: Size {
        offers(choices, other)
          == (offers((old @choices)[origin], other)
            and not (other == center and starts_at(trips[..at], origin)))
      }
    }

    remove_center(edit @choices[trip.origin], center)
  }
}

fn Competition.open(edit self, center: Size) {
  claim @is_open == (old @is_open).with_item_at(center, true)
  claim identical(@conditions, old @conditions)

  @is_open[center] = true
  trips = @conditions.trips_to(center)
  for at, trip in trips {
    invariant every origin, choices in @choices {
      every other: Size {
        offers(choices, other)
          == (offers((old @choices)[origin], other)
            or (other == center and starts_at(trips[..at], origin)))
      }
    }

    add_in_order(edit @choices[trip.origin], @conditions.choice(center, trip))
  }
}

fn add_in_order(edit choices: List<Choice>, choice: Choice) {
  claim every center: Size {
    offers(choices, center) == (center == choice.center or offers(old choices, center))
  }

  choices.insert(choices.partition_point(other => other.center < choice.center), choice)
}

fn remove_center(edit choices: List<Choice>, center: Size) {
  claim every other: Size {
    offers(choices, other) == (other != center and offers(old choices, other))
  }

  choices.retain(choice => choice.center != center)
}
